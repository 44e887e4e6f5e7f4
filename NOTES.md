# Notes

## Rules that must always hold
1. A folded patch gives exactly the bytes that applying the chain would give.
2. Patches whose versions don't follow one another are refused.
3. Bytes that were added and later deleted never appear in the folded patch. That goes by where they came from, and not by their value: if the last version still has a copy of them, or adds the same bytes again, they're in the folded patch.
4. Adjoining copies are always joined.
5. Folding never rebuilds a version. Its memory depends on the patches and the pieces produced, however large the versions are.
6. A damaged patch, or the wrong file, is refused. It never gives wrong bytes. The one exception is a range, which believes the version that its caller states, and can't be checked against the target's digest.
7. Given working readers and a working writer, an update succeeds exactly when applying in memory would, and writes the same bytes, at any block size from 1 up. If it's stopped at any byte and resumed, however many times, it ends with the same file, and never writes a byte that's already there.
8. A partial file that isn't the start of what the patch makes is refused before any write, even if it has the target's size.
9. A refused update never delivers the whole of a nonempty target. The last block is held back until the whole target has matched the version that the patch names.
10. A range is exactly that part of the target, and reads no source byte that doesn't end up in it.
11. No read goes outside the source or the partial file, and none by an update or for a version is longer than a block. Once a reader or the writer has failed, or a read was short, none of them is called again.
12. An update's memory depends on the patch and the block size, however large the versions are and however far back a copy reaches. A range's time and memory depend on the patch and the range's size, and not on its offset.
13. The package opens no files.
14. The resuming example changes no file but the new one and its own partial file, and never widens who can read the new one.
15. When the resuming example reports success, the target is on the disk, unless a sync failed and no later run can know of it.
16. Nothing that a failed run of the resuming example leaves stops the same user's next. The one exception is a partial file that belongs to neither that user nor the new file's owner. Nothing tells it from a stranger's, so it's refused, even if that user's run left it.

## Other rules
- Folding a single patch returns it tidied.
- Copies that don't adjoin may stay apart, even if they could be one piece in some other way. If a byte is inserted into a repeating pattern and later deleted, the pattern's one copy can come out as four.
- A folded patch may be larger than its chain, as when a patch shuffles records that were each copied from the one before. A server can compare the sizes, and send the smaller. It may also be larger than a fresh `diff` of the first and last versions, since folding doesn't know a source copy's bytes, and so keeps it however short it is.
- A piece of size 0 adds nothing, though it's still refused if it points outside the source or the output.
- `decode` joins pieces that another writer left unjoined, so encoding the result may not give the same bytes.
- A reader is never asked for 0 bytes, and may be asked for the same bytes more than once. One that reports more bytes than it was asked for counts as a short read.
- A partial file is compared with what the patch makes now. So a good one can be called wrong if the source changes midway, or the patch doesn't make the version that it names.
- If the running user can't give a partial file the new file's group, the resuming example may leave it the group that it has. It does so only if that's the new file's group already, or the new file gives its group the same rights as everyone else.
- With blocks of 1 MiB, an update by an ordinary patch takes at most twice as long as `apply`, not counting the time in the caller's reader and writer. An update of a long log, such as those that test/logs.py makes, also takes less memory.
