// Catches faulty comparisons, by one rule: two values can't each come ahead of the other. An entry
// that's on its way in is tried against itself, and against a few of the entries that it meets.
part of order

type Fault = ahead_of_itself | keys_clash | scores_clash

// These two catch the likeliest mistake, which is writing <= for <.
pub inline fn Order.panic_if_key_precedes_itself(self, key: K) {
  if @is_before(key, key) { @reject(:ahead_of_itself) }
}

pub inline fn Order.panic_if_score_beats_itself(self, score: S) {
  if @beats(score, score) { @reject(:ahead_of_itself) }
}

pub inline fn Order.is_before_or_panic(self, a: K, b: K) -> Bool {
  claim result == @keys(a, b) and not (result and @keys(b, a))

  @ask_both_ways(a, b, :keys_clash, (x, y) => @is_before(x, y))
}

pub inline fn Order.beats_or_panic(self, a: S, b: S) -> Bool {
  claim result == @scores(a, b) and not (result and @scores(b, a))

  @ask_both_ways(a, b, :scores_clash, (x, y) => @beats(x, y))
}

// Whether a is ahead of b. If it is, this asks the other way round too, and panics at a second yes.
// A no costs nothing extra, so even a refused `add` stays within its limit on comparisons.
inline fn Order.ask_both_ways<K: Owned + Copy, S: Owned, T>(
  self,
  a: T,
  b: T,
  fault: Fault,
  is_ahead: fn(T, T) -> Bool,
) -> Bool {
  if not is_ahead(a, b) { return false }
  if is_ahead(b, a) { @reject(fault) }
  true
}

inline fn Order.reject(self, fault: Fault) -> never {
  // A comparison that you could sort by is never refused.
  proved require not @is_lawful()

  match fault {
    :ahead_of_itself => panic("a comparison has to be strict: it put a value ahead of itself")
    :keys_clash =>
      panic("a comparison has to be strict: it put each of two keys ahead of the other")
    :scores_clash =>
      panic("a comparison has to be strict: it put each of two scores ahead of the other")
  }
}

// A move looks its new key up before it takes the entry out. A faulty comparison may then find that
// key taken after all, as a plain `<` does with NaN, and the entry would be lost without a word.
pub fn panic_over_contradicted_move() -> never {
  panic("the comparison of keys contradicted itself during a move")
}
