// The laws of an order, in forms that the prover applies by itself.
part of order

pub proof fn keys_are_strict<K: Owned + Copy, S: Owned>(order: Order<K, S>, a: K, b: K) {
  about order.is_lawful(), order.keys(a, b)
  claim if order.is_lawful() { not (order.keys(a, b) and order.keys(b, a)) }
}

pub proof fn scores_are_strict<K: Owned + Copy, S: Owned>(order: Order<K, S>, a: S, b: S) {
  about order.is_lawful(), order.scores(a, b)
  claim if order.is_lawful() { not (order.scores(a, b) and order.scores(b, a)) }
}

pub proof fn keys_chain<K: Owned + Copy, S: Owned>(order: Order<K, S>, a: K, b: K, c: K) {
  about order.is_lawful(), order.keys(a, b), order.keys(b, c)
  claim if order.is_lawful() and order.keys(a, b) == order.keys(b, c) {
    order.keys(a, c) == order.keys(a, b)
  }
}

pub proof fn scores_chain<K: Owned + Copy, S: Owned>(order: Order<K, S>, a: S, b: S, c: S) {
  about order.is_lawful(), order.scores(a, b), order.scores(b, c)
  claim if order.is_lawful() and order.scores(a, b) == order.scores(b, c) {
    order.scores(a, c) == order.scores(a, b)
  }
}
