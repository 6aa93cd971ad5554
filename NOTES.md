# Notes

## Open questions about the spec
- **Is two to five times a threshold query "about as much" for an early page (rule 13)?** It's taken to be. That's the cost when the entries before the place are few and scattered, since a page opens the leaf under each of them and a threshold query needn't. Leaving those leaves for later would take `next` over its limit on comparisons. Paging to the end costs the same as the threshold queries.

## Rules that must always hold
1. The best entry in a range is the one that I'd find by scanning every entry.
2. A threshold query gives me each entry in the range that beats the threshold, once, and nothing else.
3. Of entries whose scores tie, the one with the first key wins, whatever order they were added in.
4. An update touches only the entry that I named. Nothing else is lost, changed or brought back.
5. If I add a new entry and then remove it, every answer is as it was.
6. No order of keys or scores makes it slow. Each update and each search for the best takes logarithmic time, and a threshold query takes that plus the size of its output.
7. A list or a walk of a range's best entries gives exactly what I'd get by scanning the range, filtering, sorting by score and then key, and keeping the first so many, however the tree was built.
8. Paging to the end gives me each qualifying entry once, provided that it stayed untouched, whatever else was added, removed, rescored or moved between pages.
9. No order of keys or scores makes the first few entries of a wide range slow to get. Starting takes logarithmic time, apart from a place's cost in rule 13, and so, at most, does each entry that's taken. Working memory grows with those entries and any before the place, and not with the range's size. A step may now and then also pay for that memory to grow, so long as that's constant for each entry on average.
10. A moved entry keeps its score and its payload.
11. Every query finds a moved entry at its new key, and only there.
12. A tree's memory follows the entries that it holds now, whatever was removed or moved before. README.md gives the figure.
13. A page costs about as much as its own entries, and a threshold query for those before its place. That goes for lists and walks alike, even if scores tie.
14. No check refuses a comparison that I could sort by.
15. A move onto another entry's key fails with `DuplicateKey`, as an add does, and changes nothing.

## Other rules that a user would notice
- A score that ties with a threshold doesn't beat it.
- Keys are unique: `add` refuses a second entry, and `put` replaces the first and hands it back.
- `ascending` and `descending` put a pair with a NaN in it last, tied with any other such pair.
- An update's logarithmic time need only hold for trees that fit in memory. README.md gives that limit.
- A list of the best so many has all that qualify if there are fewer, and none if the count is zero or negative. A huge count costs no more than the entries that qualify.
- A walk may be dropped at any point, and one that has ended stays ended. Walks don't disturb each other, or the tree.
- A place keeps only the entries that come strictly after it, by score and then by key. It needn't be an entry's, or lie in the range. The entries that a place or a threshold leaves out don't use up the count.
- An entry that's rescored or moved between pages comes where its new score or key puts it, so it may be seen twice or not at all.
- A move from a key that no entry has moves nothing and changes nothing. That isn't a failure, even if the new key is taken.
- Two keys are the same if neither comes before the other, even if they aren't `==`. `put` then keeps the new key. So does a move from one to the other, which counts as moved.
- A range's bounds, and the "first" key of a tie, follow the tree's own key order. With `descending` keys, a range starts at its larger key.
- A refused `add` drops the score and the payload that it was given. Ask `has` first if a payload can't be made again.
- A copy of a key that was removed, or moved from, may stay in the tree as a signpost. There are never more signposts than entries.
