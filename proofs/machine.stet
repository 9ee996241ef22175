// What ties a reader to the description of its pulls.
part of machine

spec fn State.is_snapshot(self, snapshot: Snapshot, at: Address, thread: u32) -> Bool {
  snapshot.at == at
    and snapshot.thread == thread
    and snapshot.words == @words
    and @words.size <= largest_u32
}

// A pull depends on nothing but the words that it starts from.
pub proof fn same_words_pull_alike(machine: Machine, a: Int, b: Int) {
  require a >= 0, b >= 0, machine.words_after(a) == machine.words_after(b)
  claim machine.thread(a) == machine.thread(b)
  claim machine.words_after(a + 1) == machine.words_after(b + 1)

  (first, second) = (machine.steps_in(a), machine.steps_in(b))
  run.is_underway(machine.pull(a), min(first, second), max(first, second))
}

spec fn wrapped(number: Int) -> Int { number.floor_mod(1 << 64) }

spec fn weighted_sum(words: [u32]) -> Int {
  if words.is_empty() { return 0 }
  last = words.size - 1
  weighted_sum(words[..last]) + words[last] * weight(u32.wrap(last))
}

proof fn one_word_changes(words: [u32], register: u32, value: u32) {
  require register < words.size <= largest_u32
  claim weighted_sum(words.with_item_at(register, value))
    == weighted_sum(words) + (value - words[register]) * weight(register)
  decreases words.size

  if register < words.size - 1 { one_word_changes(words[..words.size - 1], register, value) }
}

// The weighted sum of the first words, worked back from the fingerprint. No write changes it, so
// two states of one machine that have the same words have the same fingerprint.
spec fn State.origin(self) -> Int {
  opaque

  wrapped(weighted_sum(@words) - @fingerprint)
}

proof fn origin_is_kept(before: State, after: State, register: u32, value: u32) {
  require register < before.words.size <= largest_u32
  require after.words == before.words.with_item_at(register, value)
  require after.fingerprint
    == before.fingerprint +% (u64(value) -% u64(before.words[register])) *% weight(register)
  claim after.origin() == before.origin()

  one_word_changes(before.words, register, value)
  wrapping_adds_up(before.fingerprint, value, before.words[register], weight(register))
}

proof fn wrapping_adds_up(sum: u64, new: u64, was: u64, factor: u64) {
  claim sum +% (new -% was) *% factor == wrapped(sum + (new - was) * factor)
}
