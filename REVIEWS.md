# Reviews

## 2027-01-09: independent review
I read the spec, the claims and the guards, and ran the built package on real diffs of logs, snapshots, sparse and repeating files, on hand-made chains of nested copies, and on 200,000 random diffs and forged patches. No run gave wrong bytes or kept a deleted byte, and no guard failed.

### Bugs, both fixed
1. **Records that are copied from one another made folding swell.** A patch makes 10,000 records of 4 KB, each a copy of the one before with a byte changed, and the next reverses them. The spec asks for a compact patch, but 105 KB of patches folded to 34 MB, in 27 s and 1.2 GB. Keeping only the last of 40,000 records took 75 s. Reversed records that lay inside one copy were built even if later patches threw them away: 250 MB for a result of one piece. These now take under 0.2 s each, and the first folds to 76 KB.
2. **Tidying could triple a patch.** A patch of 4,090 bytes takes a line from the end of a 1 GB source, and copies it from its own output to 1,000 places. Folding it alone should leave it no larger, but gave 12,086 bytes.

### Gaps for the owner to decide
I tried each of these, and each is an open question in NOTES.md.
- `apply` with no `max_size` runs out of memory on a forged patch of 90 bytes.
- A folded patch can be larger than its chain. Shuffling those 10,000 records folds 125 KB to 536 KB. Real diffs of 3,000 snapshots, reversed, fold 238 KB to 355 KB.
- A byte that's inserted into a repeating pattern and deleted again can leave four copies where one would do.
- A patch that doesn't make the version that it names still folds. If later patches overwrite the wrong bytes, the folded patch applies and gives the right last version, though the chain would be refused.
- A deleted run's value can change where the result's pieces are cut.
