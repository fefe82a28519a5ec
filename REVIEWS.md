# Reviews

## 2027-01-08, at 94ba0af

**No bug was found.**

### What was tried
All of it ran in optimized builds of a separate program that imports the package.

- `apply`, the densities and the spin were compared with a new model that creates and removes one electron at a time, on about 7,200 drawn spaces. Those had 0 to 64 orbitals, up to 256 labels and up to 5 million arrangements. They included empty spaces, empty, full and nearly full spins, one spin with far more words than the other, and bras with another label. Weights were whole numbers, and dense, sparse, one-way or Hubbard-like. About 750 spaces ran without AVX-512. Each space had up to 200 items of the output and 6 choices of orbitals checked, and if the bra shared it, the sum of weight times density too. All agreed exactly, and the spin to 1e-9.
- `after_excitation` agreed with that model on 30 million drawn singles and doubles, including repeated, negative and extreme numbers. 1.2 million had an answer.
- Operators, densities and spin were timed on one core on 14 labeled spaces with a full or nearly full spin. Each was faster than following each move by itself.
- Also as documented: README.md's three examples, spaces on either side of what an Int can count, the spin of amplitudes from 5e-324 to the largest float, and densities with one infinite amplitude.

### Gaps for the owner to decide
README.md or NOTES.md names the first four.

1. **A large weight can silently erase a small one.** Take 5 up electrons in 7 orbitals, and start from {0, 1, 2, 3, 4}. Give the hop from 0 to 5 the weight 0.3, and that hop beside a stay in orbital 6 the weight W. Orbital 6 is empty, so the item that the hop leads to should be 0.3 whatever W is. `apply` gives 0.30000000005 for W = 1e6, 0.30005 for 1e12, and 0 for 1e16. Ordinary integrals are far too small for this to matter, but a penalty term might not be.
2. **One overflowing weight spoils unrelated items.** Take 3 and 3 electrons in 6 orbitals, and an input that's 1 at index 0 and otherwise 0. Give every move the weight 1, except 1e308 for the up double from 0 and 1 to 3 and 4. Every item of the right answer is finite. `apply` gives one infinity and 39 NaNs among its 400 items, and doesn't fail. With 1e300, all are finite.
3. **A spin flip looks like a blocked move.** From up {0, 1} and down {0, 1}, "0 to 5" has no answer. That follows SPEC.md, but the ticket doesn't list the case. A caller whose excitations include spin flips loses those terms with no warning. This is the open question in NOTES.md.
4. **Scratch space can double the memory.** With 7 up and 2 down electrons in 24 unlabeled orbitals, the two vectors take 1.5 GB, and making and applying an operator peaked at 2.4 GB. With 2 up and 7 down, it peaked at 3.2 GB.
5. **"An orbital outside the space" has a density of 0 only if it's from 0 to 63.** `densities.one(p, 0)` panics in the caller when p is 64, since that isn't an `Orbital`. README.md doesn't mention this limit beside that rule.

## 2027-01-08, at cd2bb2f

**One bug was found, and it's only in speed.** No answer was wrong.

### The bug
1. **With electrons of one spin, a few weighted doubles take as long as all of them: minutes where seconds would do.**
   - Input: 14 up and 0 down electrons in 28 unlabeled orbitals (40 million arrangements), and a vector of ones. With `Operator.with_stays`, give the weight 1 to the 27 doubles that are a stay in p and a stay in p + 1, and 0 to every other move. That's the repulsion between neighbors in a chain of spinless fermions, a standard model.
   - Right: seconds, since the operator is diagonal. A loop over `space.each` gives the same vector in 3 s on one core.
   - Seen: one `apply` takes 131 s on four cores in a release, and an eigensolver needs many. A weight for every move takes about as long, 136 s. The chain's singles alone, which hop between neighbors, take 8 s. With those and the repulsion it's 115 s, against 14 s for a plain loop on one core.
   - This breaks no limit in README.md, whose comparison follows every move, even one with no weight.

### What was tried
This review looked where the first didn't. It used separate programs that got the package by `stet add`, and one of those was also tested and released.

- Rounding in `apply`, on 336 drawn spaces of up to 4 million arrangements. Weights and amplitudes were fractions, with sizes as far apart as 1e-90 and 1e90, and often whole kinds of move had no weight. Up to 300 items of each output were compared with a compensated sum, and the worst was off by 6.1 × `F64.epsilon()` × the sum of its terms' sizes. The moves in the first review's gap 1 had no weight.
- On those spaces, an output full of NaN was wholly overwritten, and no weight was asked for twice, in another form or for a change of label. The bits on 4 cores matched those on one of 1, 2, 5, 16 or 64.
- On 195 of them, the bits of `one`, `two` and the spin matched too. Nor did any change when eight tasks, or eight parallel jobs, shared an operator and a space.
- The same check of rounding passed on five spaces of 19 to 295 million arrangements.
- Known answers: determinants of randomly rotated orbitals, on 11 spaces with 1 to 64 orbitals. Every `one` and `two` matched Wick's theorem, S² matched its formula, and `apply` gave the known eigenvalue, all to 1e-13.
- Times and memory on 16 large spaces, most with uneven, many or high labels. The limits on the densities' time in NOTES.md held on four cores, and with uneven labels. On 58 drawn pairs of spaces, four cores were never much slower than one.

### More gaps for the owner to decide
1. **Many or uneven labels can take more memory than README.md suggests.** Take 4 and 4 electrons in 64 orbitals, of which four have the labels 1, 2, 4 and 8 and the rest 0, and the space's label 15. A vector is 290 MB, and making and applying an operator took 760 MB beside the two vectors. Of README.md's three causes, only the 200 MB of weights fits this space.
2. **Tiny amplitudes can be 25 to 100 times as slow.** Take 6 and 6 electrons in 12 unlabeled orbitals, with every weight 0.3. If all the amplitudes but one are 1e-160, `Densities.new` takes 4.8 s in place of 0.2 s. If they're 1e-310, `apply` takes 3.7 s in place of 0.04 s. At 1e-100 neither is slower. That probably depends on the processor, and ordinary states don't have so many tiny amplitudes.
