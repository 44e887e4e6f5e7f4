# Notes

## Open questions
- **What identifies a version?** The spec doesn't say. Here it's the version's size and SHA-256, so two patches follow one another when the first makes exactly the bytes that the second needs.
- **What if a patch names a target that it doesn't make?** Folding never sees a version, so it has to believe each patch. Applying the folded patch still checks the first version and the last, but not those in between.
- **How compact must the result be on its worst inputs?** If an earlier patch makes n records, each an edited copy of the one before, and a later patch reverses them, the result has about n²/4 pieces where 3n would do (`swelling_pair` in src/samples.tests). Folding doesn't build those pieces if later patches throw them away. But if the last version needs them, they take memory even when they can all be joined in the end, as when every byte turns out to be the same. Rule 5 then only holds with the square of the patches' size. Avoiding that takes another design, such as a balanced tree of each version's pieces, which would slow ordinary chains.

## Rules that must always hold
1. A folded patch gives exactly the bytes that applying the chain would give.
2. Patches whose versions don't follow one another are refused.
3. Bytes that were added and later deleted never appear in the folded patch.
4. Adjoining copies are always joined.
5. Folding never rebuilds a version. Its memory depends on the patches and the pieces produced, however large the versions are.
6. A damaged patch, or the wrong file, is refused. It never gives wrong bytes.

## Other rules
- Folding a single patch returns it tidied.
- Deleted bytes are gone by where they came from, and not by their value. If the last version still has a copy of them, or adds the same bytes again, they're in the folded patch.
- A source copy stays however short it is, since folding doesn't know its bytes. So a folded patch can be larger than a fresh `diff` of the first and last versions.
- A piece of size 0 adds nothing, though it's still refused if it points outside the source or the output.
- `decode` accepts pieces that another writer left unjoined, and joins them. So encoding the result may not give the same bytes.
