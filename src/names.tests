fn expect_numbered(list: [List<u8>]) {
  var numbered = Names(), plain = Map<List<u8>, Int>()
  for name in list {
    expect numbered.find(name, hash(name)) == plain.get(name)
    expect numbered.add(name, hash(name)) == plain.get_or_insert(name, plain.size)
  }

  expect numbered.count() == plain.size
  for name, number in plain { expect numbered.get(number) == name }
}

test "any names are numbered as a Map would number them" (list: List<List<u8>>) {
  expect_numbered(list + list)
}

test "names that differ in one byte, or only in size, are told apart and hash apart" {
  var list = List<List<u8>>()
  for size in 0..50 {
    zeros = List.filled(size, u8(0))
    list.push(zeros)
    for at in 0..size {
      list.push(List.filled_by(size, k => u8(k == at)))
      expect not is_same(zeros, list[list.size - 1])
    }
  }

  expect_numbered(list + list)
  expect Set.of(list.map(name => hash(name))).size == list.size
}
