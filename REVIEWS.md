# Reviews

## 2027-01-09, at 27d4bfc
**No bug found.**

### What I tried
All of it was from separate projects that add the package, as a user would.
- **Answers.** About a million random changes, including `add_all`, against a model of my own that follows links one by one, with the questions asked after each. They ran on 1 to 60,000 keys, with loops refused and tracked, many weights of 0, weights near 10^18, and the largest and smallest jumps and budgets. Keys were Ints, optionals (including none), odd Texts, records, variants, lists, Bools and `()`. A plain build and a release both agreed with the model.
- **Time.** A million keys of 15 patterns, such as multiples of 2^32, pairs, and long Texts that differ only in the middle. Taking in one link took under 2 µs for each, and the whole million under 3 s. Nothing slowed down at the sizes where a table grows, for a batch that joins 500,000 chains (in order, backward, shuffled, twice, or refused as one huge loop), for a container that takes in itself, or for one that had shrunk from a million keys to two.
- **Memory.** Two million keys took no more after eight million random changes than after two million. Weights took about 17 bytes a key on a long chain.
- **Callers.** The README's examples print what they say. Failures read well with empty, long and control-character keys. A caller with Text keys can prove that every change and question ends, and panics only as the README says.

I didn't try the limit of 2^32 - 1 keys, which needs more memory than I had.

### For the owner to decide
These follow from README.md or NOTES.md, so they aren't bugs, but a user could trip on them.
1. **One bad link keeps a whole batch out of `add_all`.** This is the open question in NOTES.md. The refusal names only one link, so a batch with many clashes takes as many tries, or a return to linking one by one.
2. **A link without a weight clashes in `add_all`, though not in `link`.** With A 5 B here, `link(A, B)` does nothing. But a batch made by `link(A, B)` and `link(X, Y)` is refused with "the link from A to B already weighs 5", and X to Y isn't added. So once a link has been given a weight, the unweighted batch that it came in can't be taken in again.
3. **Moving a key and moving it back can lose weight without a word.** In A 5 B 7 C, splicing C after A and then after B gives A, B, C again, with a total of 5 in place of 12.
4. **Getting memory back takes a lot more memory first.** A weighted chain of two million Int keys took 109 MB, and the README's `add_all` into a new container peaked at 314 MB.
