expect between(none, none) == "n"
expect between("c", "g") == "e"
expect between("c", "d") == "cn"
expect between("czz", "d") == "czzn"
expect between("n", "nab") == "naan"
expect between(none, "b") == "an"
expect between("z", none) == "zn"

test "a key is small letters, and doesn't end in a" {
  expect OrderKey.of(each("", "a", "na", "N", "1n", "én")) is none
}

test "one gap never runs out" {
  var low: OrderKey = "c", high: OrderKey = "d"
  pattern = each([true, true], [false, false], [true, false])
  for drop in 0..500 {
    key = between(low, high)
    expect low < key < high
    expect key.size <= 2 + drop / 4
    if pattern[drop % 2] { low = key } else { high = key }
  }
}

expect [1, 3, 4, 200, 10_000].map(cards => short_size(cards)) == [2, 3, 4, 7, 11]
