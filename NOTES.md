# Notes

## Open questions about the spec
- **What may a weight depend on?** Taken to be the move alone, which is what lets whole rows of a vector be worked on at once. A Hamiltonian also depends on the electrons that don't move, so a caller can ask to weigh those too, as hops that stay where they are.
- **How wide is a symmetry label?** Taken to be 8 bits. The largest point group that XOR describes, D2h, needs 3.
- **Does an electron pass those of the other spin?** Taken to be no: all the up slots come before all the down slots, as in most chemistry programs. One that interleaves the spins gives some arrangements the opposite sign.
- **Must every item be as precise as with a stored matrix?** Taken to be no, in the one case under Other rules. With 5 electrons in 7 orbitals, a weight of 1e12 for a hop beside a stay turns that hop's own weight of 0.3 into 0.30005. To avoid that, each word's singles would have to be weighed and applied apart from the tiles, which is more work for every nearly full spin.
- **Should a weight that isn't finite be refused?** Taken to be no, since making an operator would then be a call that can fail. An infinite weight, or one near 1e308, can give NaN in items that its move doesn't lead to.
- **Does speed still come before memory when scratch space is as large as a vector?** Taken to be yes. With 7 and 2 electrons in 24 orbitals, moving the rows in place would save 1.1 GB of 2.6 GB, and take 1.6 times as long. `listing_limit` makes that choice.

## Rules that must always hold
1. A move never changes how many electrons there are of either spin.
2. A move's sign flips once for each occupied slot that it passes. A move followed by its reverse gets back to the start, with a positive sign.
3. Indexing and unindexing are exact inverses, and the indexes have no gaps.
4. Every move of one or two electrons is generated exactly once, unless it changes the symmetry label. Only then is it left out.
5. Applying weighted moves to a vector gives what multiplying by their matrix would, up to rounding.
6. That matrix is never stored, and the inner loops never allocate.

## Other rules
- A space's arrangements are ordered by the label of the up word, then by that word as a number, and then by the down word.
- A space whose label no arrangement has is empty, and isn't an error.
- The two hops of a double must both be possible at the start, and can't share a slot. So an electron can't go to the slot that the other is leaving.
- Each double is generated and weighed in one form. The up hop is first. If both have one spin, the first has the lower `from`, and unless one is a stay, the lower `to` as well.
- A move and its reverse are weighed separately, so an operator needn't be symmetric. A move that changes the label is never weighed.
- `apply` gives the same bits on any number of cores.
- Weights and amplitudes aren't checked for being finite. One that isn't may spoil other items of the output than it would with a stored matrix, since some products with 0 are worked out and some are skipped. Some sums are up to 63 times too large until they're divided, so they overflow that much sooner.
- Rounding in `apply` is relative to an item's own terms, with one exception. If a spin fills over two thirds of the orbitals, an enormous weight for a hop beside a stay of that spin also costs that hop precision where the stay's orbital is empty.
