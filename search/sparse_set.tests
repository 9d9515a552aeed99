fn set_of(numbers: [Size]) -> SparseSet {
  var set = SparseSet.new()
  for number in numbers { set.push(number) }
  set
}

fn in_order(bytes: [u8]) -> List<Size> { Set.of(bytes.map(byte => Size(byte))).keys().sorted() }

test "a set holds what was pushed, and nothing else" (bytes: List<u8>) {
  numbers = in_order(bytes)
  set = set_of(numbers)
  expect set.list() == numbers and set.count() == numbers.size
  for number in 0..320 { expect set.has(number) == numbers.has(number) }
}

test "a union holds the numbers of both sets" (a: List<u8>, b: List<u8>) {
  expect set_of(in_order(a)).union(set_of(in_order(b))) == set_of(in_order(a + b))
}

test "a large number takes no more room than a small one" {
  expect set_of([3, 1_000_000_000]).word_count() == 2
}
