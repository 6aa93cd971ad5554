# prioritytree
This package is a priority search tree for Stet programs. It holds entries that each have a key, a score and a payload, of types that you choose. While entries come and go, it quickly finds the best score in any range of keys, or every entry there that beats a threshold. A monitor could use it to find the worst latencies in a window of time, and a map to pick the towns worth labelling along a route.

## Getting started
Go to your project's folder, or to a new one with a copy of this package's package.stet. Run `stet add DIR local/prioritytree`, where DIR is this package's folder. Then save this program as towns.stet, and run `stet run towns.stet`. It prints the names in its comments.

```stet
import local/prioritytree { KeyRange, PriorityTree, ascending, descending }

fn main() {
  // The keys are kilometres, in ascending order. The scores are populations, and the largest is
  // the best. The payloads are names.
  var towns = PriorityTree<Int, Int, Text>.new(ascending, descending)
  towns.add(12, 3_000, "Ashby")
  towns.add(31, 48_000, "Brill")
  towns.add(47, 9_500, "Colne")
  towns.add(80, 120_000, "Dunmore")

  // This range has the keys from 10 to 50, including both.
  in_view = KeyRange.closed(10, 50)
  if towns.best(in_view) is some(town) { Console.print(town.payload) }  // Brill

  // A walk hands out a range's entries, best first.
  for town in towns.walk(in_view) { Console.print(town.payload) }  // Brill, Colne, Ashby

  _ = towns.remove(31)
  for town in towns.beating(in_view, 5_000) { Console.print(town.payload) }  // Colne
}
```

demo/main.stet is a longer example, which monitors latencies. **Never compare floats by a plain `<` or `>`** (see Floats).

## What's proved
These rules hold if you could sort by both of your comparisons. They say what a call does when it returns.

- `get` and `has` find an entry exactly when one has the key, and `is_empty` is true exactly when there are none.
- `best` returns the range's best entry, or none if it has no entries. If scores tie, the first key wins.
- `beating` lists each entry in the range that beats the threshold, once, and nothing else. A tie doesn't beat it.
- A walk hands out each entry that you asked for, once, best first. Then it stays ended. `best_few` lists the first `count` of those, or all if there are fewer.
- Paging to the end gives you each entry that you asked for once, provided that it stayed untouched, whatever happened to the others between pages.
- The order in which a tree was built changes no answer, apart from the order of `beating`'s list.
- `add`, `put`, `remove` and `move` change only the entry that they name, and `size` follows. `add` fails exactly when the key is taken, and then changes nothing. `move` keeps the three rules under Moving.
- Adding a new entry and removing it brings back every answer. So does moving an entry to a free key and back.
- The check for faulty comparisons never refuses one that you could sort by.
- The tree stays balanced, so `get` and `best` keep to their limits on comparisons under Costs. Its spare copies of keys never outnumber its entries.

The proofs use stand-in types, which the code can't tell from yours. If you rely on these rules in a proof of your own, Stet proves them again for your types. The claims are in prioritytree.stet and proved.stet, which also proves in plain Int times and latencies that a monitor misses no spike and reports no false one.

## What's only tested
- The calls return, without a panic. Tests check the whole structure of trees of up to five levels, and the answers of trees with a million entries.
- The other limits and the times under Costs, and all that's said of memory, are counted or measured.
- `ascending` and `descending` work on types other than Int, as do the comparisons under Floats.
- Keys can be Text, and scores and payloads needn't be copyable. A payload's cleanup runs once.
- Faulty comparisons are caught as far as Comparisons says.

## Calls
| Call | What it does |
|-|-|
| `new(key_order, score_order)` | Makes an empty tree. |
| `add(key, score, payload)` | Adds an entry, or fails with `DuplicateKey`. |
| `put(key, score, payload)` | Adds an entry, and returns any that it replaced. |
| `remove(key)` | Takes an entry out and returns it, if there is one. |
| `move(key, new_key)` | Gives an entry a new key. |
| `get(key)`, `has(key)` | Looks an entry up. |
| `best(range)` | Returns the range's best entry. |
| `beating(range, threshold)` | Lists, unsorted, the range's entries that score better than the threshold. |
| `best_few(range, count)` | Lists the range's best `count` entries, best first. A count below 1 gives none. |
| `walk(range)` | Returns a `Walk`, for a `for` loop or `next()`. It can be dropped at any point, and any number can be under way. |
| `size`, `is_empty()` | Counts the entries. |

A range is `KeyRange.closed(a, b)`, `KeyRange.half_open(a, b)`, `KeyRange.all()`, or any two bounds, as in `KeyRange { low: :exclusive(a), high: :unbounded }`. It follows the tree's own order, so with `descending` keys it starts at its larger key. One that ends before it starts is empty.

Keys are unique, and two count as the same if neither comes before the other. If yours can repeat, use a pair such as `(time, id)`.

Queries lend you their entries, so finish with an answer or a walk before you change the tree. Scores and payloads are never copied, but an update may shift a few dozen entries in memory, so put a very large payload in a `Box`.

### Paging
`best_few` and `walk` take two more arguments, alone or together. `threshold: score` keeps only the entries that beat it. `after: Place { score, key }` keeps only those that come strictly after that place, by score and then by key. Entries that are left out don't use up the count.

For the next page, pass the last score and key that you saw. The place needn't be an entry's or lie in the range, so the tree may have changed since. An entry that was rescored or moved comes where it now belongs, and may be seen twice or not at all. A `Place` borrows its score and key, so unless they're plain values such as numbers, make it from your own copies.

### Moving
1. If no entry has the key, `move` returns false and changes nothing, even if the new key is taken.
2. If another entry has the new key, it fails with `DuplicateKey` and changes nothing.
3. Otherwise it returns true. The entry keeps its score and payload, and has the new key as you gave it, even if the two keys count as the same.

So a run of entries has to be moved in the right order. **To move them later, start with the last. To move them earlier, start with the first.** To move 10, 20 and 30 each 10 later, move 30, then 20, then 10. An entry outside the run can still be in the way, and a failure doesn't undo earlier moves, so ask `has` first if one might be.

## Comparisons
`key_order(a, b)` says whether a comes before b, and `score_order(a, b)` whether a is better. Pass `ascending`, `descending` or a named function of your own. It has to be a strict order that you could sort by, like `<`. **A faulty one can hide entries and give wrong answers.**

One rule is checked: **two values can't each come ahead of the other.** `add`, `put` and `move` try the entry's key and score against themselves and against a few others, and panic if the rule is broken. That always catches `<=`, and a clash between a tree's first two entries, such as `a.0 < b.0 or a.1 < b.1` makes of `(1, 9)` and `(2, 3)`. A later clash can get through, and so can a comparison that goes round in a circle, or ties a value with two others that don't tie. `move` also panics rather than lose its entry, if a key that had seemed free turns out to be taken.

### Floats
**With a plain `<` or `>`, one NaN can silence your alarms.** Compare the scores NaN, 1.5 and 900 by `>`, and the best may be the NaN, and nothing may beat 100. No check can catch that, since the NaN looks like a tie. A NaN key would match any other.

For a float by itself, pass `ascending` or `descending`, which put NaN last. Don't pass them for a pair or a record that has a float in it. They treat the whole value as a NaN if any part is, so `(NaN, 1)` and `(NaN, 2)` would be one key. Call them on each part instead:

```stet
import local/prioritytree { KeyRange, PriorityTree, ascending, descending }

data Request { latency: F64, path: Text }

// Compares records by one float part.
fn is_slower(a: Request, b: Request) -> Bool { descending(a.latency, b.latency) }

// Compares pairs by their first parts, and by their second only if the first tie.
fn is_earlier(a: (F64, Int), b: (F64, Int)) -> Bool {
  ascending(a.0, b.0) or (not ascending(b.0, a.0) and ascending(a.1, b.1))
}

fn main() {
  nan = 0.0 / 0.0
  var requests = PriorityTree<Int, Request, ()>.new(ascending, is_slower)
  for id, latency in [nan, 1.5, 900.0] { requests.add(id, Request { latency, path: "/home" }, ()) }
  if requests.best(KeyRange.all()) is some(worst) { Console.print("{worst.key}") }  // 2

  limit = Request { latency: 100.0, path: "" }
  for slow in requests.beating(KeyRange.all(), limit) { Console.print("{slow.key}") }  // 2

  // The keys are a time and an id.
  var samples = PriorityTree<(F64, Int), Int, ()>.new(is_earlier, descending)
  _ = samples.put((nan, 1), 10, ())
  _ = samples.put((nan, 2), 20, ())
  _ = samples.remove((nan, 99))
  Console.print("{samples.size}")  // 2
}
```

## Costs
Each call takes logarithmic time, plus the cost of the entries that it gives you. These are the most comparisons that it makes, if the tree's size has b binary digits (1 if it's empty).

| Call | Comparisons | Time with a million entries |
|-|-|-|
| `get` | 6b | |
| `best` | 20b | up to 0.7 µs |
| `beating` | 16b, and 2 for each entry | |
| `best_few`, `walk` | 20b, and 12b for each entry | about 0.5 µs for the best 3 |
| `add` | 46b, or 6b if it's refused | up to 1 µs |
| `put` | 78b | up to 1 µs |
| `remove` | 38b | up to 1 µs |
| `move` | 90b | 0.3 to 1.6 µs |

An update takes under 0.1 µs if keys arrive in order and leave oldest first, with scores that don't trend. A removal that merges nodes on every level shifts an entry up or down a level at most 3b times. A tree panics if it outgrows 16 levels, which would take 2^50 entries.

**Later pages cost more.** Each entry in the range that doesn't come after the place costs up to 12 comparisons. Passing over those takes about as long as `beating` would to list them, even if scores tie, or two to five times as long if they're scattered and under a tenth of the range. Reading 200,000 entries in pages of 100 takes about 1.5 s, and twice as many take four times as long. To go far through a tree that isn't changing, keep one walk.

### Memory
**Allow one and a half times the entries' own size, plus 10 bytes for each,** whatever was removed or moved before. For a million entries, that's 46 MB if each takes 24 bytes, and 394 MB if each takes 256. A tree that's only added to takes less. The figure is measured in native builds with Int keys, and has these conditions:
- Count about a hundred entries more than the tree has, since its first and last nodes keep spare capacity.
- Add whatever your keys, scores and payloads own elsewhere, such as a Text's bytes.
- If your keys are larger than an Int, add their copies. There's about one for every twenty entries, or up to one for every five in a tree that's been thinned.
- It's what the tree holds. The allocator may keep memory that the tree has freed, so size a machine by the most entries that you'll have at once.

The working memory of `best_few` or a walk grows with the entries taken and those before any place, and not with the range or the count.

## Working on the package
It's McCreight's tree, a search tree by key and a heap by score at once, in the shape of a B-tree. Start reading at tree/branch.stet.

| Folder | What it holds | How to run it |
|-|-|-|
| tree/ | The tree's insides, their tests, and the lemmas in tree/proofs/ | `stet prove`, `stet test` |
| tests/ | Tests in Stet that use the package as a user would | `stet test` |
| test/ | Shell scripts, which run the benchmarks and this page's programs | `stet test --scripts` |
| bench/ | Programs that time large trees and check their answers | `sh bench/run.sh scale` |
| slow/ | A check that a user's own proofs go through, for several types | `sh slow/callers.sh` |
| proofs/ | Proofs that took a long search, which `stet prove` saves | |
