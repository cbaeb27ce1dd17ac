# Reviews

## 2027-01-09, at 27d4bfc
**No bug found.**

### What I tried
All of it was from separate projects that add the package, as a user would.
- **Answers.** About a million random changes, including `add_all`, against a model of my own that follows links one by one, with the questions asked after each. They ran on 1 to 60,000 keys, with loops refused and tracked, many weights of 0, weights near 10^18, and the largest and smallest jumps and budgets. Keys were Ints, optionals (including none), odd Texts, records, variants, lists, Bools and `()`. A plain build and a release both agreed with the model.
- **Time.** A million keys of 15 patterns, such as multiples of 2^32, pairs, and long Texts that differ only in the middle. Taking in one link took under 2 µs for each, and the whole million under 3 s. Nothing slowed down at the sizes where a table grows, for a batch that joins 500,000 chains (in order, backward, shuffled, twice, or refused as one huge loop), for a container that takes in itself, or for one that had shrunk from a million keys to two.
- **Memory.** Two million keys took no more after eight million random changes than after two million. Weights took about 17 bytes a key on a long chain.
- **Callers.** The README's examples print what they say. Failures read well with empty, long and control-character keys. A caller with Text keys can prove that every change and question ends, and panics only as the README says.

I didn't try the limit of 2^32 - 1 keys, which needs more memory than I had.

### For the owner to decide
These follow from README.md or NOTES.md, so they aren't bugs, but a user could trip on them.
1. **One bad link keeps a whole batch out of `add_all`.** This is the open question in NOTES.md. The refusal names only one link, so a batch with many clashes takes as many tries, or a return to linking one by one.
2. **A link without a weight clashes in `add_all`, though not in `link`.** With A 5 B here, `link(A, B)` does nothing. But a batch made by `link(A, B)` and `link(X, Y)` is refused with "the link from A to B already weighs 5", and X to Y isn't added. So once a link has been given a weight, the unweighted batch that it came in can't be taken in again.
3. **Moving a key and moving it back can lose weight without a word.** In A 5 B 7 C, splicing C after A and then after B gives A, B, C again, with a total of 5 in place of 12.
4. **Getting memory back takes a lot more memory first.** A weighted chain of two million Int keys took 109 MB, and the README's `add_all` into a new container peaked at 314 MB.

## 2027-01-09, at e5ebb30
**No bug found.**

### What I tried
I looked where the review above didn't, mostly from separate projects that add the package.
- **Other targets.** About 400,000 random changes on 2 to 40,000 keys, against a new model of my own, in a native build, in Wasm and in JavaScript. All three agreed with it, with keys and weights above 2^53 too. Links, cuts, splices, `add_all` and `reach` stayed quick on 200,000 keys in each, though JavaScript was ten to twenty times slower than native.
- **Other keys.** The same model agreed for u8, i8, i128, Char, Decimal, Moment, Duration, distinct and ranged types, arrays of 1,001 bytes, Box, Frozen and recursive variants.
- **Copies and sharing.** Undoing by a copy, and carrying on after the README's way of getting memory back, were among those random changes. I also tried a container that's a `const`, and changing a copy of it; several cores reading one container; and 1,000 tasks that add overlapping batches to a shared one, which refused just the two that would close a loop.
- **Long lives and large sizes.** A loop of 300 million keys (12 GiB) gave the right distances and jumps as it was cut and closed again 200,000 times. A window that slid over ten million keys stayed small, and five million moves to the front of a chain took no more memory than one million.
- **The gaps that the README names.** 80 million refused calls with new keys took no more memory. A stack of 64 KiB was enough to change a weighted loop of 30 million keys. Weights took 8 to 18 bytes a key in a container of two million, with chains from 2 keys long to one that has them all.
- **Shipping.** `stet release` passes on the package, and `stet prove deps` in a caller. A caller with record keys releases under `must only panic explicitly`, with the README's `claim never panics`. Each took about three minutes.

I didn't reach `too_many_keys` or `out_of_room`, which need more memory than I had.

### For the owner to decide
None of these breaks a rule. The four points above are still open.
1. **A mistyped anchor takes a run out of its chain without a word.** In A 5 B 7 C 3 D, `splice_after("d", "B", "C")` succeeds, and gives A 8 D and d 0 B 7 C. That follows from keys not being declared. No call asks directly whether a key has a link, so a careful caller has to test both `next` and `previous`.
2. **With some keys, a refusal can't be printed.** With byte lists as keys, such as hashes, or a record that isn't `data`, a clash that reaches `main` prints just "error: LinkError". The compiler warns of it, and the failure still holds the link, but the README doesn't say that its messages need keys that can be shown.
3. **One function can't pass on refusals from containers with two types of key.** A function that calls `link` on both a `Chains<Text>` and a `Chains<Int>` doesn't compile until it catches one of them. That's a rule of Stet's.
4. **Many small containers cost far more than one large one.** A container with one chain of 33 Int keys took about 6 KB, against 1.7 KB for that chain among others in one container. The README gives figures only for large ones.
5. **A failure's text can cut a long key in the middle of a character.** A key of 999 `x`s and then "é" is shown as ending in `x\xc3...`. The failure itself holds the whole key.
