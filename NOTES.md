# Notes

## Open questions about the spec
- **Does a score that equals the threshold "beat" it?** Here it doesn't. To include it, pass the next worse score.
- **May two entries share a key?** The spec leaves it to the builder. Here they may not: `add` refuses the second, and `put` replaces the first and hands it back. Samples that can share a time need a key such as `(time, id)`.
- **Should a pair with a NaN in it be ordered by its other parts?** `ascending` and `descending` put all such values last and tie them, as Stet's own sort does. So a score of `(9, NaN)` loses to `(1, 0.5)`, and a `put` at the key `(2, NaN)` replaces the entry at `(1, NaN)`. Generic code can't look at the parts, so the alternative is to refuse such values.
- **Does an update's "logarithmic time" have to hold for sizes beyond any memory?** Here it's taken not to. The rare update that splits or merges nodes on every level does work that grows with the square of the tree's height. The height is usually 4 at a million entries, and at most 7. For any tree that fits in memory that work is within a fixed multiple of log n (README.md, How it works). Neither that multiple nor an update's limit on comparisons is proved, and a tree much taller than those tested might exceed them. In trees shaped to cause such an update, it made 10 comparisons for each binary digit of the size at 2 levels, and 15 at 7 levels, where the lowest limit is 38. The alternative is a red-black tree, which has no such update, but whose narrow nodes cost more cache misses in every call.

## Rules that must always hold
1. The best entry in a range is the one that I'd find by scanning every entry.
2. A threshold query gives me each entry in the range that beats the threshold, once, and nothing else.
3. Of entries whose scores tie, the one with the first key wins, whatever order they were added in.
4. An update touches only the entry that I named. Nothing else is lost, changed or brought back.
5. If I add a new entry and then remove it, every answer is as it was.
6. No order of keys or scores makes it slow. Each update and each search for the best takes logarithmic time, and a threshold query takes that plus the size of its output.

## Other rules that a user would notice
- Two keys are the same if neither comes before the other, even if they aren't `==`. `put` then keeps the new key.
- A range's bounds, and the "first" key of a tie, follow the tree's own key order. With `descending` keys, a range starts at its larger key.
- A refused `add` drops the score and the payload that it was given. Ask `has` first if a payload can't be made again.
- A copy of a removed key may stay in the tree as a signpost. There are never more signposts than entries.
