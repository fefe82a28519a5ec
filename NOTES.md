# Notes

## Rules that must always hold
1. A move never changes how many electrons there are of either spin.
2. A move's sign flips once for each occupied slot that it passes. A move followed by its reverse gets back to the start, with a positive sign.
3. Indexing and unindexing are exact inverses, and the indexes have no gaps.
4. Every move of one or two electrons is generated exactly once, unless it changes the symmetry label. Only then is it left out.
5. Applying weighted moves to a vector gives what multiplying by their matrix would, up to rounding.
6. No matrix over the arrangements is stored, and the inner loops never allocate.
7. Within one space, for any weights, a bra's dot product with the operator applied to a ket is the sum of weight times density over the moves that the operator weighs, up to rounding.
8. Symmetry never changes an answer. The same states in unlabeled orbitals, with 0 for the other arrangements, have the same densities and spin, up to rounding.
9. `apply`, the densities and the spin give the same bits on any number of cores.
10. A move of hops that has no stay gives the same answer by its spin-orbital numbers, with its first hop as i to a, and any second as j to b.
11. Making a move from numbers never allocates, and never panics, whatever the integers are.
12. Rounding in `apply` is relative to an item's own terms, however full a spin is. So a finite weight changes an item by no more than that item's own rounding, unless its move leads there.
13. An operator that weighs every move with ordinary numbers is no slower and no larger for the care that sparse or very large weights get.

## Other rules
- A weight depends on the move alone. A Hamiltonian also depends on the electrons that don't move, so a caller can ask to weigh those too, as hops that stay where they are.
- A symmetry label has 8 bits.
- An electron doesn't pass those of the other spin: all the up slots come before all the down slots. A program that interleaves the spins gives some arrangements the opposite sign.
- Spin-orbital number 2p is the up slot of orbital p, and 2p + 1 is its down slot. "i to a" has the sign of c†(a) c(i), and "i, j to a, b" that of c†(a) c†(b) c(j) c(i), in the package's order of slots and not that of the numbers. Neither pair need be sorted, and i needn't have a's spin.
- Numbers have no answer if a slot to be emptied is empty at the start, a slot to be filled is occupied at the start, a number appears twice or is outside 0 to 127, or a spin's electron count would change. So a stay has no answer, and nor does a spin flip.
- A space's arrangements are ordered by the label of the up word, then by that word as a number, and then by the down word.
- A space whose label no arrangement has is empty, and isn't an error.
- The two hops of a double must both be possible at the start, and can't share a slot. So an electron can't go to the slot that the other is leaving.
- Each double is generated and weighed in one form. The up hop is first. If both have one spin, the first has the lower `from`, and unless one is a stay, the lower `to` as well.
- A move and its reverse are weighed separately, so an operator needn't be symmetric. A move that changes the label is never weighed.
- Weights and amplitudes aren't checked for being finite, so making an operator can't fail. One that's infinite or NaN can give NaN in items of the output that its move doesn't lead to, since some products with 0 are worked out and some are skipped.
- If all weights and amplitudes are finite, an item is right whenever the sizes of its own moves' weights add up to a finite number, and so do the sizes of its terms. Other items may overflow. Weights and terms that are smaller than 1e-300 may lose digits.
- If a spin fills over two thirds of the orbitals, a hop's stays of that spin are ordinary unless, in some arrangement, the weights of those that have no electron add up to over 8 times the rest of them and the hop's own, in size. The largest of them are then applied in a slower way.
- With 12 electrons of one spin in 24 unlabeled orbitals, or 14 in 28, weighing any 27 doubles beside the hops between neighbors makes `apply` take at most three times as long as those hops alone.
- In `apply`, speed comes before memory, even when the scratch space is as large as a vector. `listing_limit` makes that choice.
- A move's density is a sum over the ket's arrangements from which it leads into the bra's space: the ket's amplitude at the start, times the sign, times the bra's amplitude at the end. Neither vector is normalized.
- A density is exactly 0 if its move can never be made, names an orbital outside the space or doesn't turn the ket's label into the bra's, or if either space is empty.
- A bra and a ket must have the same orbitals, orbital labels and electron counts, and each must have its space's size, even if the other is empty. Anything else is a failure.
- An amplitude that isn't finite can give NaN for the spin, and for the densities of the moves that start or end at it. Other densities aren't affected.
- S² is divided by the vector's squared length. A vector of the wrong size, or with no amplitude other than 0, is a failure, so an empty space has no spin. Finite amplitudes may be as large or as small as a float allows.
- With 7 and 7 electrons in 14 unlabeled orbitals, and 8 and 8 in 16 with 8 labels, all the densities take at most ten times as long as `apply`, and the singles or the spin at most three times. There, none takes as much extra memory as one vector. On no space is the work far slower than following each move by itself.
