# Notes

## Open questions about the spec
- **What may a weight depend on?** Taken to be the move alone, which is what lets whole rows of a vector be worked on at once. A Hamiltonian also depends on the electrons that don't move, so a caller can ask to weigh those too, as hops that stay where they are.
- **How wide is a symmetry label?** Taken to be 8 bits. The largest point group that XOR describes, D2h, needs 3.
- **Does an electron pass those of the other spin?** Taken to be no: all the up slots come before all the down slots, as in most chemistry programs. One that interleaves the spins gives some arrangements the opposite sign.

## Rules that must always hold
1. A move never changes how many electrons there are of either spin.
2. A move's sign flips once for each occupied slot that it passes. A move followed by its reverse gets back to the start, with a positive sign.
3. Indexing and unindexing are exact inverses, and the indexes have no gaps.
4. Every move of one or two electrons is generated exactly once, unless it changes the symmetry label. Only then is it left out.
5. Applying weighted moves to a vector gives what multiplying by their matrix would, up to rounding.
6. That matrix is never stored, and the inner loops never allocate.
