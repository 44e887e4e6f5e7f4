# Notes

## Open questions
- May the resuming example use a partial file that the same user's run left, if it doesn't belong to that user or to the new file's owner? That happens if root was updating someone's file, which is then removed or given away. It also happens on a disk that gives files to another user, if there's no new file yet. Rule 18 says yes, but nothing tells such a file from a stranger's, which has to be refused. So today it's refused, until someone removes it.

## Rules that must always hold
1. A folded patch gives exactly the bytes that applying the chain would give.
2. Patches whose versions don't follow one another are refused.
3. Bytes that were added and later deleted never appear in the folded patch.
4. Adjoining copies are always joined.
5. Folding never rebuilds a version. Its memory depends on the patches and the pieces produced, however large the versions are.
6. A damaged patch, or the wrong file, is refused. It never gives wrong bytes. The one exception is a range, which believes the version that its caller states, and can't be checked against the target's digest.
7. A streamed update succeeds exactly when applying in memory would, given a working reader and writer. It writes the same bytes, at any block size from 1 up. So does a resumed one whose partial file is the start of the target, counting that file's bytes as written.
8. A refused update never delivers the whole of a nonempty target. The last block is held back until the whole target has matched the version that the patch names.
9. A range is exactly that part of the target, and reads no source byte that doesn't end up in it.
10. No read goes outside the source or the partial file, and none by an update or for a version is longer than a block. Once a reader or the writer has failed, or a read was short, none of them is called again.
11. An update's memory depends on the patch and the block size, however large the versions are and however far back a copy reaches. A range's time and memory depend on the patch and the range's size, and not on its offset.
12. The package opens no files.
13. An update that's stopped at any byte and resumed, however many times, ends with the same file as one that ran straight through.
14. Resuming never writes a byte that's already there.
15. A partial file that isn't the start of what the patch makes is refused before any write, even if it has the target's size.
16. The resuming example changes no file but the new one and its own partial file, and never widens who can read the new one.
17. When the resuming example reports success, the target is on the disk, unless a sync failed and no later run can know of it.
18. Nothing that a failed run of the resuming example leaves stops the same user's next.

## Other rules
- A version is identified by its size and SHA-256, so two patches follow one another when the first makes exactly the bytes that the second needs.
- Folding believes a patch that names a target that it doesn't make. Applying the folded patch still checks the first version and the last, but not those in between.
- Two copies adjoin when they're neighbors of the same kind, and the second starts to read where the first stopped. Copies that could be one piece in some other way may stay apart. If a byte is inserted into a repeating pattern and later deleted, the pattern's one copy can come out as four.
- A folded patch may be larger than its chain, as when a patch shuffles records that were each copied from the one before. A server can compare the sizes, and send the smaller.
- Neither `apply` nor an update has a limit by default, since any number would refuse someone's real file. So without `max_size`, a forged patch of 90 bytes ends `apply`'s program by asking for a petabyte, and has an update write until its writer fails.
- A deleted run's bytes never appear, but whether it had the same value as a run beside it can change where the result's pieces are cut.
- Folding a single patch returns it tidied.
- Deleted bytes are gone by where they came from, and not by their value. If the last version still has a copy of them, or adds the same bytes again, they're in the folded patch.
- A source copy stays however short it is, since folding doesn't know its bytes. So a folded patch can be larger than a fresh `diff` of the first and last versions.
- A piece of size 0 adds nothing, though it's still refused if it points outside the source or the output.
- `decode` accepts pieces that another writer left unjoined, and joins them. So encoding the result may not give the same bytes.
- An update refuses a block size of 0, then a target over the limit, and then a source of the wrong size, all before any read. It refuses a source with the wrong bytes before any write.
- Resuming refuses a partial file that's longer than the target after a target over the limit, before a wrong source, and before any read. It refuses one with the wrong bytes after a wrong source and before a wrong target, and gives the offset of the first. The limit is on the whole target, and the source and the target are checked even if nothing is left to write.
- A partial file is compared with what the patch makes now. So a good one can be called wrong if the source changes midway, or the patch doesn't make the version that it names.
- A resumed update's blocks count from the end of the partial file, which isn't read after the first write.
- A range refuses a version other than the patch's source, and then a range that goes past the target's end, both before any read. An empty range at the very end is fine.
- Reading a version refuses a block size of 0, even for an empty file.
- A reader is never asked for 0 bytes, and may be asked for the same bytes more than once. One that reports more bytes than it was asked for counts as a short read too.
- With blocks of 1 MiB, an update by an ordinary patch takes at most twice as long as `apply`, not counting the time in the caller's reader and writer. An update of a long log, such as those in REVIEWS.md, also takes less memory.
- The resuming example starts again if its partial file is more open than the new file, since someone may already have it open. It also does if the partial file's owner isn't the one that the result should have, or if there's no new file and the partial one lacks the default mode and group.
- Like the plain example, the resuming one refuses a new file that this user may not write, or whose group matters and can't be kept. Unlike it, it needs a mode that lets the owner read and write, unless root runs it. It also fails if the new file is made more private during the run, and the next run starts again.
