# Notes

## Open questions about the spec
There are none.

## Rules that must always hold
1. Every query gives exactly what I'd get by scanning the entries and filtering, with nothing missed, repeated or made up. The best entry, a list and a walk go by score and then by key, however the tree was built.
2. An update touches only the entry that I named, and nothing else is lost, changed or brought back. A moved entry keeps its score and its payload, and is found only at its new key. An add or a move onto another entry's key fails with `DuplicateKey`, and changes nothing.
3. If I add a new entry and then remove it, every answer is as it was.
4. Paging to the end gives me each qualifying entry once, provided that it stayed untouched, whatever else was added, removed, rescored or moved between pages.
5. No order of keys or scores makes it slow. An update, a search for the best, the start of a list or a walk, and each entry that's taken from one all take logarithmic time at most. A threshold query takes that plus the size of its output. A page also pays about as much as a threshold query for the entries before its place, even if scores tie.
6. Memory follows what's in use. A tree's follows the entries that it holds now, whatever was removed or moved before. A list's or a walk's follows the entries taken and any before its place, and not the range's size. A step may now and then pay for that to grow, so long as that's constant for each entry on average.
7. No check refuses a comparison that I could sort by.

## Other rules that a user would notice
- A `put` whose key counts as the same as an entry's keeps the new key, so putting -0.0 over 0.0 leaves -0.0.
- A refused `add` drops the score and the payload that it was given. Ask `has` first if a payload can't be made again.
- A copy of a key that was removed, or moved from, may stay in the tree as a signpost.
- A huge count costs `best_few` no more than the entries that qualify.
- An update's logarithmic time need only hold for trees that fit in memory.
