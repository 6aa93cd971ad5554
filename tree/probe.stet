// The things that claims count in a node. None of this is compiled.
//
// An update claims what it does to every count at once. That says which entries the node then has,
// how many there are, and how full each of its leaves could get.
import ./order { Entry, Order, Span }

pub spec type Probe<K: Owned + Copy, S: Owned, P: Owned> =
  | entry(Entry<K, S, P>)
  | entries_in(Span<K>)
  | leaf_for(Span<K>)
  | leaves

// What an entry, if there is one, adds to the count.
pub spec fn Probe.hits(self, order: Order<K, S>, entry: Entry<K, S, P>?) -> Int {
  Int(entry is some(held) and @finds(order, held))
}

pub spec fn Probe.finds(self, order: Order<K, S>, entry: Entry<K, S, P>) -> Bool {
  match self {
    :entry(wanted) => identical(entry, wanted)
    :entries_in(span) => order.spans(span, entry.key)
    :leaf_for(_) | :leaves => false
  }
}

pub spec fn Probe.finds_leaf(self, span: Span<K>) -> Bool {
  self is :leaves or (self is :leaf_for(wanted) and identical(span, wanted))
}

// What the count gains when a leaf is cut into two with these spans.
pub spec fn Probe.gain_from_cut(self, left: Span<K>, right: Span<K>) -> Int {
  Int(@finds_leaf(left))
    + Int(@finds_leaf(right))
    - Int(@finds_leaf(Span { low: left.low, high: right.high }))
}

// All that it counts is inside this span.
pub spec fn Probe.is_inside(self, order: Order<K, S>, span: Span<K>) -> Bool {
  match self {
    :entry(entry) => order.spans(span, entry.key)
    :entries_in(own) => order.encloses(span, own)
    :leaf_for(own) => order.encloses(span, own) and order.is_proper(own)
    :leaves => false
  }
}

// No node with this span could have anything that it counts.
pub spec fn Probe.misses(self, order: Order<K, S>, span: Span<K>) -> Bool {
  match self {
    :entry(_) | :leaf_for(_) => not @is_inside(order, span)
    :entries_in(own) => order.precedes(own, span) or order.precedes(span, own)
    :leaves => false
  }
}

pub spec fn Probe.is_for_entries(self) -> Bool { self is :entry(_) | :entries_in(_) }
