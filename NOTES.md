# Notes

## Open questions
- **What identifies a version?** The spec doesn't say. Here it's the version's size and SHA-256, so two patches follow one another when the first makes exactly the bytes that the second needs.
- **What if a patch names a target that it doesn't make?** Folding never sees a version, so it has to believe each patch. Applying the folded patch still checks the first version and the last, but not those in between.
- **Which copies adjoin?** Here they're two neighbors of the same kind, of which the second starts to read where the first stopped. Copies that could be one piece in some other way may stay apart. If a byte is inserted into a repeating pattern and later deleted, the pattern's one copy can come out as four. Joining those would take more rules in tidying.
- **May a folded patch be larger than its chain?** Here it may, as when a patch shuffles records that were each copied from the one before. A server can compare the sizes, and send the smaller.
- **Should `apply` have a limit by default?** It has none, since any number would refuse someone's real file. So without `max_size`, a forged patch of 90 bytes ends the program by asking for a petabyte.
- **Must a deleted run leave no trace at all?** Its bytes never appear, but whether it had the same value as a run beside it can change where the result's pieces are cut.

## Rules that must always hold
1. A folded patch gives exactly the bytes that applying the chain would give.
2. Patches whose versions don't follow one another are refused.
3. Bytes that were added and later deleted never appear in the folded patch.
4. Adjoining copies are always joined.
5. Folding never rebuilds a version. Its memory depends on the patches and the pieces produced, however large the versions are.
6. A damaged patch, or the wrong file, is refused. It never gives wrong bytes.

## Other rules
- Folding a single patch returns it tidied.
- Deleted bytes are gone by where they came from, and not by their value. If the last version still has a copy of them, or adds the same bytes again, they're in the folded patch.
- A source copy stays however short it is, since folding doesn't know its bytes. So a folded patch can be larger than a fresh `diff` of the first and last versions.
- A piece of size 0 adds nothing, though it's still refused if it points outside the source or the output.
- `decode` accepts pieces that another writer left unjoined, and joins them. So encoding the result may not give the same bytes.
