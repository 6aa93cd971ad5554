// What the tests of the tree's insides share, besides tests/helpers.tests.
import ./order { Order }

pub fn lowest_wins() -> Order<Int, Int> { Order { keys: is_less, scores: is_less } }

fn is_less(a: Int, b: Int) -> Bool { a < b }
