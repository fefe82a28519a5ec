# Notes

## Rules that must always hold
1. A move never changes how many electrons there are of either spin.
2. A move's sign flips once for each occupied slot that it passes. A move followed by its reverse gets back to the start, with a positive sign.
3. A move of hops that has no stay gives the same answer by its spin-orbital numbers, with its first hop as i to a, and any second as j to b. Making a move from numbers never allocates or panics, whatever the integers are.
4. Indexing and unindexing are exact inverses, and the indexes have no gaps.
5. Every move of one or two electrons is generated exactly once, unless it changes the symmetry label. Only then is it left out.
6. Applying weighted moves to a vector gives what multiplying by their matrix would, up to rounding that's relative to each item's own terms, however full a spin is. So a finite weight changes an item by no more than that rounding, unless its move leads there.
7. No matrix over the arrangements is stored, and the inner loops never allocate.
8. Within one space, for any weights, a bra's dot product with the operator applied to a ket is the sum of weight times density over the moves that the operator weighs, up to rounding.
9. Symmetry never changes an answer. The same states in unlabeled orbitals, with 0 for the other arrangements, have the same densities and spin, up to rounding.
10. `apply`, the densities and the spin give the same bits on any number of cores.

## Other rules
- A space whose label no arrangement has is empty, and isn't an error. It has no spin, and a vector that's paired with it must still have its own space's size.
- Each double is generated and weighed in one form. The up hop is first. If both hops have one spin, the first has the lower `from`, and unless one is a stay, the lower `to` as well.
- A move and its reverse are weighed separately, so an operator needn't be symmetric. Making one can't fail.
- If a spin fills over two thirds of the orbitals, a hop's stays of that spin are ordinary unless, in some arrangement, the weights of those that have no electron add up to over 8 times the rest of them and the hop's own, in size. The largest of them are then applied in a slower way.
- In `apply`, speed comes before memory, even when the scratch space is as large as a vector. `listing_limit` makes that choice.
- An amplitude that isn't finite can give NaN for the spin, and for the densities of the moves that start or end at it. Other densities aren't affected.
- For the spin, finite amplitudes may be as large or as small as a float allows.
