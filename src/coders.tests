const small = `{"low_bit":1,"boundaries":[1,2,3],"certainties":[0,0,0,0]}`
const large = `{"low_bit":1,"boundaries":[1,2,3,4,5,6,7],"certainties":[0,0,0,0,0,0,0,0]}`

fn read_coder(page_bytes: Int, allowance: Int, stages: [(Int, Str)]) -> Coder? {
  listed = stages.map(((wear, table)) => "\{\"wear\":{wear},\"table\":{table}}").join(",")
  sizes = "\{\"page_bytes\":{page_bytes},\"allowance\":{allowance}}"
  json.try_decode<Coder>("\{\"sizes\":{sizes},\"stages\":[{listed}]}")
}

test "a coder has a table for each of its stages, and no others" {
  coder = read_coder(4, each(4, 32), [(5, small), (9, small)]) else panic("it's valid")
  expect coder.table_for(9)?.boundaries == [1, 2, 3]
  expect coder.table_for(each(0, 7, 10)) is none
}

test "a coder that breaks a rule isn't read" {
  expect read_coder(4, 3, [(5, small)]) is none
  expect read_coder(4, 33, [(5, small)]) is none
  expect read_coder(0, 0, [(5, small)]) is none
  expect read_coder(4, 5, []) is none
  expect read_coder(4, 5, [(5, small), (5, small)]) is none
  expect read_coder(4, 5, [(5, small), (9, large)]) is none
}
