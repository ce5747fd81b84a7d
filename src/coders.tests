import ./fixtures/coder_files { SavedStage, coder_json }

fn one_bit(wear: Int) -> SavedStage {
  SavedStage { wear, low_bit: 1, boundaries: [1, 2, 3], certainties: List.filled(4, 0) }
}

fn two_bits(wear: Int) -> SavedStage {
  SavedStage { wear, low_bit: 1, boundaries: [1, 2, 3, 4, 5, 6, 7], certainties: List.filled(8, 0) }
}

fn read_coder(page_bytes: Int, allowance: Int, stages: [SavedStage]) -> Coder? {
  json.try_decode<Coder>(coder_json(page_bytes, allowance, stages))
}

test "a coder has a table for each of its stages, and no others" {
  coder = read_coder(4, each(4, 32), [one_bit(5), one_bit(9)]) else panic("it's valid")
  expect coder.table_for(9)?.boundaries == [1, 2, 3]
  expect coder.table_for(each(0, 7, 10)) is none
}

test "a coder that breaks a rule isn't read" {
  expect read_coder(4, 3, [one_bit(5)]) is none
  expect read_coder(4, 33, [one_bit(5)]) is none
  expect read_coder(0, 0, [one_bit(5)]) is none
  expect read_coder(4, 5, []) is none
  expect read_coder(4, 5, [one_bit(5), one_bit(5)]) is none
  expect read_coder(4, 5, [one_bit(5), two_bits(9)]) is none
}
