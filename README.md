# prioritytree
A priority search tree for Stet programs. Each entry has a key, a score and a payload, of types that you choose. It finds the best score in any range of keys, or everything there that beats a threshold, or a range's entries best first, while entries come and go.

Add it to your project, where DIR is this folder:

    stet add DIR local/prioritytree

This program picks the towns worth labelling along a route:

```stet
import local/prioritytree { KeyRange, PriorityTree, ascending, descending }

fn main() {
  // The keys are kilometres, the scores are populations, and the payloads are names.
  var towns = PriorityTree<Int, Int, Text>.new(ascending, descending)
  towns.add(12, 3_000, "Ashby")
  towns.add(31, 48_000, "Brill")
  towns.add(47, 9_500, "Colne")
  towns.add(80, 120_000, "Dunmore")

  in_view = KeyRange.closed(10, 50)
  if towns.best(in_view) is some(town) { Console.print(town.payload) }  // Brill

  // Label the biggest first, skip any that would overlap, and stop when the view is full.
  var labelled = List<Int>()
  for town in towns.walk(KeyRange.closed(0, 100)) {
    if labelled.any(km => (km - town.key).abs() < 18) { continue }
    Console.print(town.payload)  // Dunmore, Brill, Ashby
    labelled.push(town.key)
    if labelled.size == 3 { break }
  }

  _ = towns.remove(31)
  for town in towns.beating(in_view, 5_000) { Console.print(town.payload) }  // Colne

  // The route is measured again. This would fail if another town were at kilometre 14.
  if not towns.move(12, 14) { Console.print("No town is at kilometre 12.") }
  if towns.get(14) is some(town) { Console.print(town.payload) }  // Ashby
}
```

demo/main.stet is a longer one, which finds the worst latencies in a window of time, a page at a time.

## Calls
| Call | What it does | Worst time |
|-|-|-|
| `new(key_order, score_order)` | Makes an empty tree. | constant |
| `add(key, score, payload)` | Adds an entry, or fails with `DuplicateKey` if the key is taken. | log n |
| `put(key, score, payload)` | Adds an entry, and returns any that it replaced. | log n |
| `remove(key)` | Takes an entry out and returns it, if there is one. | log n |
| `move(key, new_key)` | Gives an entry a new key, and returns whether there was one to move. Fails with `DuplicateKey` if another entry has the new key. | log n |
| `get(key)`, `has(key)` | Looks an entry up. | log n |
| `best(range)` | Returns the entry with the best score in the range, if there is one. | log n |
| `beating(range, threshold)` | Lists, unsorted, the entries in the range that score better than the threshold. | log n + output |
| `best_few(range, count)` | Lists the best `count` entries in the range, best first, or all if there are fewer. A count below 1 gives none. | log n, and log n for each entry |
| `walk(range)` | Returns a `Walk`, which hands out the range's entries best first, to a `for` loop or by `next()`. | log n, and log n for each entry |
| `size`, `is_empty()` | Counts the entries. | constant |

- **Comparisons.** `key_order(a, b)` says whether a comes before b, and `score_order(a, b)` whether a is better. Pass `ascending`, `descending` or a named function of your own. It has to be a strict order that you could sort by, like `<`. Only some faults are caught (see Faulty comparisons). **Never compare floats by a plain `<` or `>`** (see Floats).
- **Ties.** Of entries whose scores tie, the one whose key comes first is the best. A score that ties with a threshold doesn't beat it.
- **Narrowing.** `best_few` and `walk` take two more arguments, alone or together. `threshold: score` keeps only the entries that beat it. `after: Place { score, key }` keeps only those that come strictly after that place, by score and then by key. The place needn't be an entry's, or lie in the range. Entries that are left out don't use up the count.
- **Paging.** For the next page, pass the last score and key that you saw as the place. The tree may have changed since, and an entry that was rescored or moved comes where its new score or key puts it. A `Place` borrows its score and key, so if they're not plain values such as numbers, make it from copies of your own. **Entries in the range that come before the place cost about as much as `beating` would take to list them,** even if scores tie, so later pages cost more. Reading 200,000 entries in pages of 100 takes about 1.5 s, and twice as many take four times as long. To go far through a tree that isn't changing, keep one walk.
- **Walks** can be dropped at any point, and stay ended once they've ended. Any number can be under way at once, beside other queries, but the tree can't change until the last use of each. A list's or a walk's working memory grows with the entries taken and those before any place, and not with the range or the count. It's one list, so now and then a step also pays for that to grow.
- **Keys are unique.** If yours can repeat, use a pair such as `(time, id)`, as the demo does. If the time is a float, compare the pairs as Floats shows.
- **Moving** keeps an entry's score and payload, and frees its old key. A move that returns false or fails changes nothing. If no entry has the first key, it returns false, whether or not the new key is taken. If the two keys are the same by the tree's comparison, it counts as moved, and the entry carries the key as you newly gave it, as in `move("ASHBY", "Ashby")` where keys ignore case.
- **Moving a run** of entries takes the right order, since a move onto another entry's key fails even if that one is about to move too. **To move them later, start with the last. To move them earlier, start with the first.** So to move 10, 20 and 30 each 10 later, move 30, then 20, then 10. Later and last go by the tree's own order of keys. An entry outside the run can still be in the way, and a failure doesn't undo the moves before it, so ask `has` first if one might be.
- **Ranges** are `KeyRange.closed(a, b)`, `KeyRange.half_open(a, b)`, `KeyRange.all()`, or any two bounds, as in `KeyRange { low: :exclusive(a), high: :unbounded }`. One that ends before it starts is empty.
- **Copies.** The tree keeps each key once, and a copy of some (see Memory). Scores and payloads are never copied, and queries lend their entries, so finish with an answer before you change the tree. An update may shift a few dozen entries in memory, so put a very large payload in a `Box`.

With a million entries, an update takes up to 1 µs, or under 0.1 µs if keys arrive in order and leave oldest first with scores that don't trend. A `move` is two updates and a lookup, and takes 0.3 to 1.6 µs. `best` takes up to 0.7 µs. The best 3 of 500,000 take about 0.5 µs, and so at most does each entry of a long walk. Passing over the entries before a place takes about as long as `beating` if they're a tenth of the range or more. If they're fewer and scattered, it takes two to five times as long. bench/scale.stet, bench/load.stet and bench/paging.stet print most of these times.

## Faulty comparisons
One rule is checked, for keys and scores alike: **two values can't each come ahead of the other.** `add`, `put` and `move` try the entry's key and score against themselves, and against a few others that they meet on their way into the tree. If the rule is broken, they panic and say so.

- That catches `<=` at the first entry.
- It always catches a clash between a tree's first two entries. For example, `a.0 < b.0 or a.1 < b.1` puts each of `(1, 9)` and `(2, 3)` ahead of the other.
- After that, it only tries a few pairs for each entry, so a rare clash can get through.
- It can't catch a comparison that goes round in a circle, or has a value that ties with two others that don't tie. A plain `<` or `>` has one if a float is NaN.

A fault that gets through can hide entries and give wrong answers.

## Floats
**With a plain `<` or `>`, one NaN can silence your alarms.** Compare the scores NaN, 1.5 and 900 by `>`, and the best may be the NaN, and nothing may beat 100. No check can catch that, since the NaN looks like a tie. A NaN key would match any other.

For a float by itself, pass `ascending` or `descending`, which put NaN last. Don't pass them for a pair or a record that has a float in it. They treat the whole value as a NaN if any part is, so `(NaN, 1)` and `(NaN, 2)` would be one key. Call them on each part instead:

```stet
import local/prioritytree { KeyRange, PriorityTree, ascending, descending }

data Request { latency: F64, path: Text }

// Compares records by one float part.
fn is_slower(a: Request, b: Request) -> Bool { descending(a.latency, b.latency) }

// Compares pairs by their first parts, and by their second only if the first tie.
fn is_earlier(a: (F64, Int), b: (F64, Int)) -> Bool {
  ascending(a.0, b.0) or (not ascending(b.0, a.0) and ascending(a.1, b.1))
}

fn main() {
  nan = 0.0 / 0.0
  var requests = PriorityTree<Int, Request, ()>.new(ascending, is_slower)
  for id, latency in [nan, 1.5, 900.0] { requests.add(id, Request { latency, path: "/home" }, ()) }
  if requests.best(KeyRange.all()) is some(worst) { Console.print("{worst.key}") }  // 2

  limit = Request { latency: 100.0, path: "" }
  for slow in requests.beating(KeyRange.all(), limit) { Console.print("{slow.key}") }  // 2

  // The keys are a time and an id.
  var samples = PriorityTree<(F64, Int), Int, ()>.new(is_earlier, descending)
  _ = samples.put((nan, 1), 10, ())
  _ = samples.put((nan, 2), 20, ())
  _ = samples.remove((nan, 99))
  Console.print("{samples.size}")  // 2
}
```

## Memory
**Allow one and a half times the entries' own size, plus 10 bytes for each,** whatever was removed or moved before. For a million entries, that's 46 MB if each takes 24 bytes, and 394 MB if each takes 256. A monitor that keeps one old sample in three peaks at about 39 and 345 MB. A tree that's only added to takes less, from 29 to 35 and from 267 to 302 MB.

The figure is measured, in native builds with Int keys, and has these conditions:
- Count about a hundred entries more than the tree has, since its first and last nodes keep spare room.
- Add whatever your keys, scores and payloads own elsewhere, such as a Text's bytes.
- If your keys are larger than an Int, add their copies. There's about one for every twenty entries, or up to one for every five in a tree that's been thinned.
- It's what the tree holds. The allocator may keep memory that the tree has freed, so size a machine by the most entries that you'll have at once.

## What's proved
These rules hold if both comparisons are strict orders that you could sort by (strict weak orders). A plain `<` isn't one if a float can be NaN. The rules say what a call does when it returns. That it returns, without a panic, is only tested.

Below, one entry *wins* against another if it has the better score, or ties and has the first key. An entry *qualifies* if it's in the range, beats any threshold and comes after any place.

**Queries**
- `get` and `has` find an entry exactly when one has the key. `is_empty` is true exactly when there are no entries, and `KeyRange.all()` leaves none out.
- `best` returns the entry in the range that wins against every other one there. It returns none only if the range has no entries.
- `beating` lists each entry in the range that beats the threshold, once, and nothing else.
- `best_few` lists the best `count` entries that qualify, best first, or all of them if there are fewer. With no threshold or place, it starts with what `best` gives. With just a threshold and room to spare, it has the entries that `beating` lists.
- A walk hands out each entry that qualifies, once, in the same order as `best_few`. Then it ends, and stays ended.
- Paging to the end gives you each qualifying entry once, provided that it stayed untouched, whatever happened to the others between pages. No page is empty while such an entry is still to come, unless the count is below 1. An entry that's rescored or moved between pages may be seen twice, or not at all.
- The order in which a tree was built doesn't change the answers of `get`, `best`, `best_few` or `beating`, apart from the order of `beating`'s list.

**Updates**
- A new tree is empty. `add`, `put` and `remove` change only the entry that they name, and `size` goes up or down to match. `add` fails exactly when the key is taken, and then changes nothing.
- `move` returns false exactly when no entry has the key. Otherwise it fails exactly when another entry has the new key. In both cases nothing changes.
- A moved entry has the new key as you gave it, with the same score and payload. The other entries and the size are as they were. So every query finds it at its new key, and only there.
- Adding a new entry and then removing it brings back the same entries, and so the same answers. So does moving an entry to a free key and back.

**Costs**
- The tree stays balanced. If its size has b binary digits (1 if it's empty), `get` makes at most 6b comparisons, and `best` 20b. The work between comparisons isn't counted.
- The copies of keys that the tree keeps to divide its nodes never outnumber its entries.

**In plain numbers.** As a check on those rules, these are also proved for a monitor whose keys are Int times, `ascending`, and whose scores are Int latencies, `descending`.
- `beating` lists exactly the samples of a half-open window that are over the limit.
- The sample that `best` reports for a closed window did happen there. No sample there is worse, or as bad and earlier.
- A page of a half-open window has only samples that are over the limit, and milder than the last one seen or as bad and later. They come worst first, and none is skipped.
- A move loses no other sample, and makes none up. Asked about just the new time, `get` and `best` report the moved sample. Asked about just the time that it left, they report nothing.

prioritytree.stet and proved.stet have the claims, and tree/proofs/ has the lemmas. The proofs use stand-in types, which the code can't tell from yours: keys and scores that are 64-bit ids ranked in any order, and Int or `()` payloads. If you rely on these claims in a proof of your own, Stet proves them again for your types. `sh slow/callers.sh` does that for a program with floats, Text, tuples and optionals.

## What's only tested
- The other limits on comparisons. `remove` makes at most 38b, `add` 46b (6b if it's refused), `put` 78b and `move` 90b, however far the entry goes. `beating` makes at most 16b, and 2 more for each entry that it lists. Starting a walk makes at most 20b, and each `next` 12b. `best_few` makes at most 20b, and 12b more for each entry that it lists. With a place, both make 12 more at the start for each entry in the range that doesn't come after it. tests/cost.tests counts them in trees of up to 16,000 entries, and tree/branch.tests counts a sample of calls in trees of up to five levels whose nodes are about to split or merge.
- The memory that a tree holds, over drawn removals and moves in tests/memory.tests. bench/memory.stet checks the peak of a whole program with a million entries.
- That paging takes about as long as threshold queries, in bench/paging.stet.
- The working memory of `best_few` and `walk`, in tests/cost.tests.
- A removal that merges nodes on every level takes an entry up or down a level at most 3b times, in trees of up to five levels.
- The calls return, without a panic, and quickly. tree/branch.tests checks the whole structure after every step, in trees of up to five levels whose nodes are about to split or merge. bench/scale.stet runs a million entries in sorted, tied and shuffled orders, and bench/load.stet checks millions of answers against those of an earlier tree. `sh bench/run.sh load` runs one of those.
- `ascending` and `descending` on types other than Int, such as floats, and the comparisons that this page builds from them. test/readme.sh runs this page's programs.
- Text keys, and scores and payloads that can't be copied.

Three things are checked as it runs, and panic: that a comparison doesn't put a new key or score ahead of itself, or both ahead of and behind one of the few that it's tried against, that a faulty one doesn't make a move lose its entry to a key that had seemed free, and that the tree doesn't outgrow 16 levels, which would take 2^50 entries.

## How it works
It's McCreight's tree, which is a search tree by key and a heap by score at once, in the shape of a B-tree with nodes up to 32 wide. A branch holds the best remaining entry of each child, and each node ranks its entries by score in one vector of bytes, so a query reads little besides what it reports. tree/branch.stet is the place to start reading.

An update follows one path, and now and then splits or merges nodes on it. Each of those shifts entries along one more path, so the rare update that does it on all h levels makes about h²/2 shifts. A tree has at most 16 levels, and that's then about 3b at most. A merge may have to split a neighbor first, but that leaves its parent as wide as it was, so it's the last. `move` looks up the new key, and then removes the entry and adds it again.

A walk keeps a heap of candidates, each the best of some entries in one node and below it. It starts with a few from each level of the paths to the range's two ends, and taking one adds at most two more (tree/walk.stet). Given a place, it first opens every candidate that doesn't come after it, in no order, and only then makes a heap of what's left.
