# Reviews

## 2027-01-08, at 94ba0af

**No bug was found.**

### What was tried
All of it ran in optimized builds of a separate program that imports the package.

- `apply`, the densities and the spin were compared with a new model that creates and removes one electron at a time, on about 7,200 drawn spaces. Those had 0 to 64 orbitals, up to 256 labels and up to 5 million arrangements. They included empty spaces, empty, full and nearly full spins, one spin with far more words than the other, and bras with another label. Weights were whole numbers, and dense, sparse, one-way or Hubbard-like. About 750 spaces ran without AVX-512. Each space had up to 200 items of the output and 6 choices of orbitals checked, and if the bra shared it, the sum of weight times density too. All agreed exactly, and the spin to 1e-9.
- `after_excitation` agreed with that model on 30 million drawn singles and doubles, including repeated, negative and extreme numbers. 1.2 million had an answer.
- Operators, densities and spin were timed on one core on 14 labeled spaces with a full or nearly full spin. Each was faster than following each move by itself.
- Also as documented: README.md's three examples, spaces on either side of what an Int can count, the spin of amplitudes from 5e-324 to the largest float, and densities with one infinite amplitude.

### Gaps for the owner to decide
README.md or NOTES.md names the first four.

1. **A large weight can silently erase a small one.** Take 5 up electrons in 7 orbitals, and start from {0, 1, 2, 3, 4}. Give the hop from 0 to 5 the weight 0.3, and that hop beside a stay in orbital 6 the weight W. Orbital 6 is empty, so the item that the hop leads to should be 0.3 whatever W is. `apply` gives 0.30000000005 for W = 1e6, 0.30005 for 1e12, and 0 for 1e16. Ordinary integrals are far too small for this to matter, but a penalty term might not be.
2. **One overflowing weight spoils unrelated items.** Take 3 and 3 electrons in 6 orbitals, and an input that's 1 at index 0 and otherwise 0. Give every move the weight 1, except 1e308 for the up double from 0 and 1 to 3 and 4. Every item of the right answer is finite. `apply` gives one infinity and 39 NaNs among its 400 items, and doesn't fail. With 1e300, all are finite.
3. **A spin flip looks like a blocked move.** From up {0, 1} and down {0, 1}, "0 to 5" has no answer. That follows SPEC.md, but the ticket doesn't list the case. A caller whose excitations include spin flips loses those terms with no warning. This is the open question in NOTES.md.
4. **Scratch space can double the memory.** With 7 up and 2 down electrons in 24 unlabeled orbitals, the two vectors take 1.5 GB, and making and applying an operator peaked at 2.4 GB. With 2 up and 7 down, it peaked at 3.2 GB.
5. **"An orbital outside the space" has a density of 0 only if it's from 0 to 63.** `densities.one(p, 0)` panics in the caller when p is 64, since that isn't an `Orbital`. README.md doesn't mention this limit beside that rule.
