# Reviews
The second review's bugs 1 to 4, and both of the third's, have been fixed. The second's bug 5 is time in the caller's reader, which the limit doesn't count. The gaps stay, and README.md gives them as limits.

## 2027-01-09: independent review
I read the spec, the claims and the guards, and ran the built package on real diffs of logs, snapshots, sparse and repeating files, on hand-made chains of nested copies, and on 200,000 random diffs and forged patches. No run gave wrong bytes or kept a deleted byte, and no guard failed.

### Bugs, both fixed
1. **Records that are copied from one another made folding swell.** A patch makes 10,000 records of 4 KB, each a copy of the one before with a byte changed, and the next reverses them. The spec asks for a compact patch, but 105 KB of patches folded to 34 MB, in 27 s and 1.2 GB. Keeping only the last of 40,000 records took 75 s. Reversed records that lay inside one copy were built even if later patches threw them away: 250 MB for a result of one piece. These now take under 0.2 s each, and the first folds to 76 KB.
2. **Tidying could triple a patch.** A patch of 4,090 bytes takes a line from the end of a 1 GB source, and copies it from its own output to 1,000 places. Folding it alone should leave it no larger, but gave 12,086 bytes.

### Gaps for the owner to decide
I tried each of these, and each is an open question in NOTES.md.
- `apply` with no `max_size` runs out of memory on a forged patch of 90 bytes.
- A folded patch can be larger than its chain. Shuffling those 10,000 records folds 125 KB to 536 KB. Real diffs of 3,000 snapshots, reversed, fold 238 KB to 355 KB.
- A byte that's inserted into a repeating pattern and deleted again can leave four copies where one would do.
- A patch that doesn't make the version that it names still folds. If later patches overwrite the wrong bytes, the folded patch applies and gives the right last version, though the chain would be refused.
- A deleted run's value can change where the result's pieces are cut.

## 2027-01-09: second review, after updates, ranges and resuming were added
I checked `fold`, `diff`, `apply`, `update`, `resume` and ranges against a separate model on 2,500 random chains, with random block sizes, cuts and damaged partial files. I timed them on diffs of logs, tables, snapshots and executables of up to 3 GB. I ran demo/resume_file with twelve kills in a row, damage between runs, three runs at once, files changed during a run, pipes, links and odd permissions. The package never gave wrong bytes, and no guard failed.

### Bugs, worst first
Bugs 1, 3 and 4 are in README's resuming example, which callers will copy. In them, `old` holds "a cat", and `patch` turns that into "cat...hahaha".

1. **The resuming example destroys another file if the partial file's name leads to it.**
   - Input: `echo precious > notes; ln -s notes new.partial; resume_file old patch new`.
   - Right: `notes` is left alone, since nobody named it. The run either refuses or uses a partial file of its own.
   - Seen: exit 0, `notes` holds "cat...hahaha", and `new` is a link to it. If the link is to `new`, it exits 0 with `new` a link to itself, and both versions of that file are gone.
   - It can lose the source too. After `ln old new.partial`, or with `resume_file new.partial patch new`, the source is left with 0 bytes, and the message is "the patch is for another version of the file". A refused update should leave its source as it was.
2. **An update by an ordinary patch takes 12 times as long as `apply`, and more memory than the whole file.**
   - Input: `diff` from an empty file to the 915 MB error log that this prints. The patch has 15 MB and 1.5 million pieces. Give it to demo/update_file, or to `update` in blocks of 1 MiB.
     ```python
     import random
     R = random.Random(1)
     line = lambda: '\tat com.%s.%s(File.java:%d)\n' % (R.randbytes(5).hex(), R.randbytes(6).hex(), R.randrange(999))
     traces = [''.join(line() for _ in range(R.randrange(60, 200))) for _ in range(3000)]
     for i in range(150000): print('%d ERROR request %d failed\n%s' % (i, R.randrange(10**6), R.choice(traces)), end='')
     ```
   - Right: NOTES.md allows twice `apply`'s time. And `update` is for files that don't fit in memory, so it should need less memory than `apply`, which takes 0.8 s and 919 MB.
   - Seen: 9.8 s and 1,580 MB. With 500,000 entries (3 GB) it's 27 s and 3,666 MB, against 2.8 s and 3,006 MB. With 50,000 it's 1.7 s against 0.3 s.
3. **The resuming example can make a private file readable by everyone.**
   - Input: with `old` at mode 644, run `resume_file old patch old` twice. The second run is refused, and leaves an empty `old.partial`. Then `chmod 600 old`, and update it in place by the next patch.
   - Right: `old` still has mode 600.
   - Seen: exit 0, and it has mode 644. In the same way, an executable lost its x bits, and a `new.partial` of mode 666 that belonged to another user made root's private `new` that user's, with mode 666.
4. **The resuming example stays stuck after it has met a read-only file.**
   - Input: `new` has mode 444, and the run is held to file modes, as it is for anyone but root (I used `FakeDisk`). It fails. Then `chmod 644 new`, and run it again.
   - Right: the second run succeeds, since nothing of the user's is in its way.
   - Seen: it fails again with `"new.partial": access is denied`, on the file that the first run made.
5. **An update with many short source copies takes about 3 times as long as `apply`, if the source is on disk.**
   - Input: `diff` of a 59 MB CSV file of a million rows, with the last number of each row changed. Update in blocks of 1 MiB, with README's reader, a cached file and a writer that does nothing.
   - Right: at most twice `apply`'s time, by NOTES.md. That takes 0.08 s, including reading the file.
   - Seen: 0.24 s, and a million reads. A 65 MB access log that doubles takes 0.54 s against 0.18 s, and gcc's cc1 to its lto1 takes 0.13 s against 0.05 s. With a source in memory, all three are within the rule.

### Gaps for the owner to decide
- A `Ranges` that's kept, as README advises, can suddenly take gigabytes. On a 21 MB diff that makes a 130 MB access log, 80,000 random reads of 4 KB took 129 MB and under 2 ms each. Before the 100,000th, one took 12 s, and memory went to 4.3 GB. README warns of the trees, but gives only deep nesting as a reason for them.
- An update's memory can jump in the same way as its target grows. Take 262,000 pieces that make 64 MB, and then one copy that repeats all of that. In blocks of 512 bytes, one repeat takes 13 MB, and 40 take 195 MB.
- If another program overwrites bytes of the partial file while the example is appending, it puts the wrong file in place and exits 0. README says to let nothing change the file, but not that this goes unnoticed.
- If `new` is a symbolic link, update_file updates the file that it leads to. resume_file replaces the link, leaves that file at the old version, and exits 0.
- A patch that doesn't make the version that it names has the example cut a good partial file, in my run to nothing, before it's refused. Only progress is lost.

The gaps that the owner has settled are as NOTES.md says: `apply` with no limit runs out of memory on a forged petabyte, and a range gives no error for the wrong file.

## 2027-01-09: third review, of what the second left out
I folded chains of 40 real diffs of rotated logs, re-sorted JSON, snapshots and an SQLite database, some of them a patch at a time too. I compared 90,000 ranges of random chains of up to 2^56 bytes with a separate model, with readers that fail and readers that call the package. I diffed and resumed a 4.6 GB file, built README's four whole examples in a new project, and ran the package's tests as JavaScript. I gave the two file examples odd names, signals, a full disk, and one fault after another. The package never gave wrong bytes, and no guard failed.

### Bugs, worst first
Both are in README's resuming example. The second review's five are still open.

1. **After a failed sync, running the example again reports success for a file that isn't on the disk.** If the update is in place, both versions are lost.
   - Input, on `FakeDisk`: `old` has 3 MiB of random bytes, and `patch` puts "v2" before them. Call `resume_file("old", "patch", "old")` three times.
     1. With `Fs.free_bytes = 5 << 19`, it fails for a full disk, and leaves 2 MiB in `old.partial`.
     2. With room again and `Fs.failing_syncs = 1`, it fails with the disk's error.
     3. With no fault, it succeeds. Then cut the power, by `Fs.restart(0)`.
   - Right: `old` is the target. The ticket says that an update ends with the same file however many times it's stopped, and README says that the example finishes after a failing disk. `update_file` gives the target after the same steps.
   - Seen: the first 2 MiB of `old` are zeros, and no other copy is left. It needs no power cut: with `new` as the output, `Fs.drop_cache()` shows the same zeros. Without step 2, the file is right.
   - The built program takes the same steps. I killed it after 327 MB, and had strace fail the next run's `fsync`. The third run kept those 327 MB and exited 0. That fault was faked, so I saw the zeros only on `FakeDisk`.
2. **Two runs at once can make a private file readable by everyone.** Unlike the second review's bug 3, this needs no leftover partial file. The window is short, so I held it open with strace.
   - Input: `old` and `patch` are as in the second review, and `new` has mode 600. The second run starts just before the first renames its file.
     ```sh
     strace -e inject=renameat:delay_enter=500000 resume_file old patch new & sleep 0.2
     strace -P new.partial -e inject=newfstatat:delay_enter=700000 resume_file old patch new
     ```
   - Right: `new` keeps mode 600, as it does after one run. README says that two runs at once do no harm.
   - Seen: the second run exits 0, and `new` has mode 644.

### Gaps for the owner to decide
- **Folding two real diffs can take far more memory than rebuilding the versions would.** Take the `diff` from an empty file to the 213 MB log that this prints, and the one from that to its lines reversed (`tac`). They total 10 MB, and folding them takes 13 s and 3.4 GB. Applying the second and making a fresh `diff` takes about 1 s and 450 MB, and gives 4.7 MB against the folded 10.5 MB. Sorting the lines costs as much. The first range of 100 bytes from the first patch takes 1.3 GB. That's README's 1 to 2 KB for each piece, but it advises limits only for strangers' patches.
  ```python
  import random
  R = random.Random(1)
  state = {'k%03d' % i: R.randrange(1000) for i in range(60)}
  for _ in range(400000):
      state[R.choice(list(state))] = R.randrange(1000)
      print(' '.join('%s=%d' % x for x in state.items()))
  ```
- **`diff` can lose its place for good in a file of few different values.** Take a 20 MB CSV file of 100,000 rows, each of 100 random 0s and 1s. Deleting row 10 gives a patch of 89 bytes. Deleting row 50,000 gives 1.8 MB in 584,000 pieces, where `zstd --patch-from` gives 2 KB, and all of the new file gzips to 2.1 MB. The patch is right, and no rule bounds its size.
- **The example empties a good partial file when it's given a patch for another source,** if that patch's target is shorter than the file. It then refuses the patch. I lost 697 MB of progress to a patch from "a dog" to "a pig".
- If `new` doesn't exist yet, both examples give it the default mode, and not `old`'s. A private executable of mode 700 came out as 644.
