// What several test files share: orders of keys, patterns of scores, and a small tree.
import prioritytree { Entry, PriorityTree, ascending, descending }
import random

// An order in which keys come or go.
pub type Sequence = rising | falling | outside_in | shuffled

// The keys from 0 up to `count`, in this order.
pub fn Sequence.keys(self, count: Size, edit rng: random.Rng) -> List<Int> {
  var keys = List.filled_by(count, i => i)
  match self {
    :rising => {}
    :falling => keys.reverse()
    :outside_in => keys.sort_by(key => min(key, count - 1 - key))
    :shuffled => rng.shuffle(edit keys)
  }

  keys
}

// A pattern of scores.
pub type Scores = tied | few | varied | rising | falling | zigzag

// The score at this position, which is a key or a step's number. Varied scores are below `spread`.
pub fn Scores.at(self, position: Int, spread: Int, edit rng: random.Rng) -> Int {
  match self {
    :tied => 0
    :few => rng.below(5)
    :varied => rng.below(spread)
    :rising => position
    :falling => -position
    :zigzag => position % 100
  }
}

pub fn keys<S: Owned, P: Owned>(entries: [read Entry<Int, S, P>]) -> List<Int> {
  entries.map(entry => entry.key)
}

pub type Towns = PriorityTree<Int, Int, Text>

// They're added out of order, so that a tie isn't won by the entry that came first.
pub fn towns() -> Towns {
  var tree = Towns.new(ascending, descending)
  tree.add(50, 90, "Elton")
  tree.add(30, 50, "Colne")
  tree.add(10, 50, "Ashby")
  tree.add(40, 70, "Dunmore")
  tree.add(20, 90, "Brill")
  tree
}
