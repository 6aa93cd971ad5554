// Tries values that can't be copied, that are borrowed from the tree or that have a cleanup.
import prioritytree { DuplicateKey, KeyRange, Place, PriorityTree, ascending, descending }

unique type Ticket { number: Int }

test "a payload needn't be copyable" {
  var tree = PriorityTree<Int, Int, Ticket>.new(ascending, descending)
  for number in 0..9 { tree.add(number, number, Ticket { number }) }
  expect tree.best(KeyRange.half_open(0, 5))?.payload.number == 4
  expect tree.remove(7)?.payload.number == 7
}

unique type Bid { cents: Int }

fn is_higher(a: Bid, b: Bid) -> Bool { a.cents > b.cents }

test "a score needn't be copyable, even as nodes split and merge" {
  var tree = PriorityTree<Int, Bid, Ticket>.new(ascending, is_higher)
  for number in 0..2000 {
    tree.add(number * 7 % 2000, Bid { cents: number }, Ticket { number })
  }

  expect tree.put(7, Bid { cents: 5000 }, Ticket { number: -1 })?.score.cents == 1
  expect tree.best(KeyRange.all())?.payload.number == -1
  expect tree.beating(KeyRange.all(), Bid { cents: 1998 }).map(bid => bid.key).sorted() == [7, 1993]
  for number in 2..2000 { expect tree.remove(number * 7 % 2000)?.score.cents == number }
  expect tree.size == 2
}

test "a threshold and a place can be scores that can't be copied, even the tree's own" {
  var tree = PriorityTree<Int, Bid, Ticket>.new(ascending, is_higher)
  for number in 0..100 {
    tree.add(number, Bid { cents: number / 2 }, Ticket { number })
  }

  (all, third) = (KeyRange<Int>.all(), try tree.get(96))
  expect tree.best_few(all, 9, threshold: third.score).map(bid => bid.key) == [98, 99]
  page = tree.best_few(all, 2, after: Place { score: third.score, key: third.key })
  expect page.map(bid => bid.payload.number) == [97, 94]

  var walk = tree.walk(all, Bid { cents: 48 }, Place { score: Bid { cents: 49 }, key: 98 })
  best = try walk.next()
  expect walk.next() is none and best.payload.number == 99
}

test "a moved entry keeps a score and a payload that can't be copied" {
  var tree = PriorityTree<Int, Bid, Ticket>.new(ascending, is_higher)
  for number in 0..2000 { tree.add(number, Bid { cents: number }, Ticket { number }) }
  expect tree.move(7, 8) fails DuplicateKey {}
  for number in 0..2000 { expect tree.move(number, -1 - number) }
  for number in 0..2000 {
    entry = try tree.get(-1 - number)
    expect entry.score.cents == number and entry.payload.number == number
  }

  expect tree.size == 2000
}

test "an entry can be moved by keys that are borrowed from the tree" {
  var tree = PriorityTree<Text, Int, Text>.new(ascending, descending)
  tree.add("Colne", 3, "Coln")
  town = try tree.best(KeyRange.all())
  (key, new_key) = (town.key, town.payload)
  expect tree.move(key, new_key) and tree.has("Coln") and not tree.has("Colne")
}

test "a copy of a tree changes without the original" {
  var original = PriorityTree<Int, Int, ()>.new(ascending, descending)
  for key in 0..2000 { original.add(key, key % 100, ()) }
  var changed = copy original
  for key in 0..1000 { expect changed.remove(key) is not none }
  _ = changed.put(1500, 500, ())

  expect changed.size == 1000 and changed.best(KeyRange.all())?.key == 1500
  expect original.size == 2000 and original.best(KeyRange.all())?.key == 99
  expect original.get(1500)?.score == 0
}

port Bin {
  discard(name: Char)
}

unique type Parcel { name: Char } cleanup Bin.discard(name)

fn discarded() -> List<Char> { Bin.discard.calls.map(call => call.args.name) }

test "each payload is cleaned up once, when nothing holds it any more" {
  var tree = PriorityTree<Int, Int, Parcel>.new(ascending, descending)
  tree.add(1, 0, Parcel { name: 'A' })
  expect tree.add(1, 0, Parcel { name: 'B' }) fails DuplicateKey {}
  expect discarded() == ['B']

  replaced = try tree.put(1, 0, Parcel { name: 'C' })
  expect replaced.payload.name == 'A' and discarded() == ['B']
  _ = take replaced
  expect discarded() == ['B', 'A']

  expect tree.move(1, 2) and discarded() == ['B', 'A']
  _ = take tree
  expect discarded() == ['B', 'A', 'C']
}
