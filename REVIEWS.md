# Reviews

## 2027-01-07, of 4b260a1
**No bug was found.**

### What was tried
All of it was from programs that add the package as a user would.
- About 260 million updates against a plain array, with `get` checked after each and the range queries now and then. Trees had room for 3 to 1,000,000 keys, and grew and shrank in rising, falling, strided, random and best-first order. They had many ties, keys that match without being equal, and every kind of bound. There was no wrong answer and no panic.
- Optional, `()`, u8, Bool, Text and List keys or scores; NaN, infinities and -0.0; 64 KB payloads; the largest and smallest counts; a copied tree; and updates by a key or payload lent by the tree. Changing the tree inside a loop over its own answer doesn't compile.
- Times for 16 orders of keys and scores, at 10,000 and 2,000,000 entries. No order was slow. A sliding window of 20 million samples stayed within 14 MB.
- README.md's example, run and released, and slow/callers.sh with three more sets of types.

### For the owner to decide
These are documented, so they aren't counted as bugs, but each could hurt a user.
1. **A user's own `<` or `>` on floats gives wrong answers without warning once a NaN gets in.** With `a > b` for scores, add 0:NaN, 1:1.5 and 2:900. `beating(all, 100)` lists nothing, and `best` gives the NaN. With `a < b` for keys, add 1.0 and 2.0, and `put` at NaN: it replaces the entry at 2.0. README.md says to use `ascending` or `descending`, but whoever compares one float field of a record is likely to write this.
2. **Paging to the end takes quadratic time.** In pages of 100, with scattered scores, 100,000 entries took 7 s and 200,000 took 36 s. One walk of the 200,000 took 35 ms. The ticket allowed this cost, but a walk can't be kept while the tree changes.
3. **With `ascending`, all pairs that have a NaN are one key.** After `put((NaN, 1), …)` and `put((NaN, 2), …)` there's one entry, and `remove((NaN, 99))` takes it. So the `(time, id)` key that README.md suggests doesn't keep samples apart if a float time is NaN. The owner has already settled this as built.
4. **An entry that's moved between pages can be seen twice, or never.** Keys 10, 20, 30 and 40 tie, and the first page is 10, 20. Move 10 to 35 and 40 to 5. The rest is 30, 35, so one entry came twice and one never came. The ticket asked for this.

## 2027-01-07, a second review, of 6d93a6f
**No bug was found.** One figure in README.md doesn't always hold, and it's item 5 below.

### What was tried
This looked where the first review didn't, again from programs that add the package.
- JavaScript and Wasm builds, with 4 million updates each against a plain array, and 90 million natively. Each checked `best`, `beating`, walks and pages in trees of up to 60,000 entries. Keys and scores were records, long Texts, ranged Ints, i128, u64, F32, Char, Moment, Duration and the ends of Int. Payloads were variants, nested optionals, `Box` and `Frozen`.
- Payloads with a cleanup. Each of 8,000 was cleaned up exactly once, through replacements, refusals, removals and the tree's end, and none by a move. A `must finish` payload doesn't compile.
- 100,000 `best_few` calls on one tree from several cores, which gave the same answers as one core.
- Resuming a walk by a second `for` or by `first_where`, which might have repeated entries. Neither compiles.
- README.md's limits on comparisons that are only tested, over 360,000 mixed steps in trees with room for 4 to 1,500 keys. No call went over one.
- Times with one thing made large: 50 KB keys, scores or payloads, and a comparison that holds a table of 5 million items. Nothing was slow. `ascending` reads all of a list of floats each time, so with keys of 1,000 floats `get` took 26 µs, against 3 µs with `<`.
- Peak memory at a million entries, after sorted and random adds, a sliding window, thinning, and 20 million moves.

### For the owner to decide
Items 1 to 4 above are still open. These are new.

5. **A tree that's been thinned takes far more memory than README.md says.** It gives "10 to 13 bytes an entry beyond the entries themselves", with no condition. Take a monitor that keeps one old sample in three: for each i below 3,000,000, `put` key i with a random score below 1,000, and then `remove(i - 1000)` if i is at least 1,000 and isn't a multiple of 3. That leaves a million entries. With Int keys, scores and payloads, the peak was 84 MB, or 60 extra bytes an entry. With 256-byte entries it was 777 MB for 256 MB of data. Keeping one in two or one in four took about 32 extra bytes with Ints, and 20 million random moves took 29. Trees of Ints that were only added to, or used as a sliding window, stayed within the figure. It isn't counted as a bug, since the answers don't depend on it and the spec sets no limit on memory, but someone who sizes a machine by it could run out.
6. **Correcting a clock for a run of samples can stop halfway.** With keys 10, 20 and 30, move each 10 later, in rising order. The first two fail with `DuplicateKey` and the third succeeds, which leaves 10, 20 and 40, though the corrected keys wouldn't have clashed. This follows from NOTES.md's open question, and it's the ticket's own use. Nothing is lost, but README.md doesn't say to move the last one first. Removing the entry that's in the way, as NOTES.md suggests, would lose a sample here.
7. **A common slip in comparing pairs hides entries without warning.** With `a.0 < b.0 or a.1 < b.1` for keys, add (1, 9):10, (2, 3):20 and (3, 1):30. All three are accepted, but `has((1, 9))` is false, while `remove((1, 9))` finds it. README.md says that a faulty comparison can give wrong answers, and only `<=` is caught. It's item 1's gap, with no float needed.
