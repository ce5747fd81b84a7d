test "a boundary is the first reading of its band" {
  table = Table(1, [10, 20, 30, 40, 50, 60, 70], [9, 7, 5, 1, 2, 4, 6, 8])
  firsts: List<u8> = [0, 10, 20, 30, 40, 50, 60, 70]
  lasts: List<u8> = [9, 19, 29, 39, 49, 59, 69, 255]
  for readings in [firsts, lasts] {
    expect readings.map(reading => table.guess(reading)) == [1, 1, 1, 1, 0, 0, 0, 0]
    expect readings.map(reading => table.confidence(reading)) == [3, 2, 1, 0, 0, 1, 2, 3]
    expect readings.map(reading => table.certainty(table.guess(reading), table.confidence(reading)))
      == table.certainties
  }
}

test "one bit of confidence, where low readings mean 0" {
  table = Table(0, [10, 11, 12], [4, 1, 2, 3])
  readings: List<u8> = [9, 10, 11, 12]
  expect readings.map(reading => table.guess(reading)) == [0, 0, 1, 1]
  expect readings.map(reading => table.confidence(reading)) == [1, 0, 0, 1]
  expect table.certainty(0, 1) == 4 and table.certainty(1, 0) == 2
}

fn read_table(boundaries: Str, certainties: Str) -> Table? {
  json.try_decode<Table>(
    "\{\"low_bit\":1,\"boundaries\":{boundaries},\"certainties\":{certainties}}"
  )
}

test "a table is written as numbers, and one that breaks a rule isn't read" {
  table = Table(1, [1, 2, 3], [4, 1, 2, 3])
  expect json.encode(table) == `{"low_bit":1,"boundaries":[1,2,3],"certainties":[4,1,2,3]}`
  expect read_table("[1,2,3]", "[4,1,2,3]") == table
  expect read_table(each("[1,2,2]", "[2,1,3]", "[1,2]", "[]", "[1,2,256]"), "[4,1,2,3]") is none
  expect read_table("[1,2,3]", each("[1,4,2,3]", "[4,1,3,2]", "[4,1,2]")) is none
}
