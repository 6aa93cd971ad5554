# Reviews

## 2027-01-07, of 4b260a1
**No bug was found.**

### What was tried
All of it was from programs that add the package as a user would.
- About 260 million updates against a plain array, with `get` checked after each and the range queries now and then. Trees had room for 3 to 1,000,000 keys, and grew and shrank in rising, falling, strided, random and best-first order. They had many ties, keys that match without being equal, and every kind of bound. There was no wrong answer and no panic.
- Optional, `()`, u8, Bool, Text and List keys or scores; NaN, infinities and -0.0; 64 KB payloads; the largest and smallest counts; a copied tree; and updates by a key or payload lent by the tree. Changing the tree inside a loop over its own answer doesn't compile.
- Times for 16 orders of keys and scores, at 10,000 and 2,000,000 entries. No order was slow. A sliding window of 20 million samples stayed within 14 MB.
- README.md's example, run and released, and slow/callers.sh with three more sets of types.

### For the owner to decide
These are documented, so they aren't counted as bugs, but each could hurt a user.
1. **A user's own `<` or `>` on floats gives wrong answers without warning once a NaN gets in.** With `a > b` for scores, add 0:NaN, 1:1.5 and 2:900. `beating(all, 100)` lists nothing, and `best` gives the NaN. With `a < b` for keys, add 1.0 and 2.0, and `put` at NaN: it replaces the entry at 2.0. README.md says to use `ascending` or `descending`, but whoever compares one float field of a record is likely to write this.
2. **Paging to the end takes quadratic time.** In pages of 100, with scattered scores, 100,000 entries took 7 s and 200,000 took 36 s. One walk of the 200,000 took 35 ms. The ticket allowed this cost, but a walk can't be kept while the tree changes.
3. **With `ascending`, all pairs that have a NaN are one key.** After `put((NaN, 1), …)` and `put((NaN, 2), …)` there's one entry, and `remove((NaN, 99))` takes it. So the `(time, id)` key that README.md suggests doesn't keep samples apart if a float time is NaN. The owner has already settled this as built.
4. **An entry that's moved between pages can be seen twice, or never.** Keys 10, 20, 30 and 40 tie, and the first page is 10, 20. Move 10 to 35 and 40 to 5. The rest is 30, 35, so one entry came twice and one never came. The ticket asked for this.
