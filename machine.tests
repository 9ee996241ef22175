test "a fingerprint depends on the words, and not on how they came to be" (writes: [(u8, u32)]) {
  var winding = State { words: List.filled(256, u32(7)) }, direct = copy winding
  for (register, value) in writes { winding.write(register, value) }
  for register, value in winding.words { direct.write(u32(register), value) }
  expect direct.fingerprint == winding.fingerprint
}

test "states with one fingerprint and different words aren't the same" {
  reader = load(Program { code: [], values: [], first_words: [1] }).reader()
  expect not reader.has_state_of(Reader { ..reader, state: State { words: [2] } })
}
