fn even_keys(span: Span, count: Size) -> List<Text> {
  List.filled_by(count, rank => "{span.even_key(rank, count)}")
}

expect even_keys(Span.under(""), 1) == ["n"]
expect even_keys(Span.under(""), 4) == ["f", "k", "q", "v"]
expect even_keys(Span.under("za"), 2) == ["zaj", "zar"]

test "evenly spaced keys are distinct and short" {
  (count, letters) = each((12, 1), (13, 2), (337, 2), (338, 3), (10_000, 4))
  keys = even_keys(Span.under(""), count)
  expect keys.is_sorted() and Set.of(keys).size == count
  expect keys.map(key => key.size).max() == letters
}

test "keys stay in order inside a span, until it's split too small to hold them" {
  (rank, count) = each((0, 1), (0, 30), (11, 30), (29, 30))
  keeps_first_part = each(true, false)
  var span = Span.under(each("", "a", "zz"))
  while span.has_room_for(count) {
    texts = [span.start()] + even_keys(span, count) + [span.end()]
    expect texts.is_sorted() and Set.of(texts).size == count + 2

    (first, second) = span.split(rank, count)
    expect first.end() == texts[rank + 1] and second.start() == texts[rank + 1]
    span = if keeps_first_part { first } else { second }
  }
}

test "a step toward an end counts in letters, and carries as numbers do" {
  expect step_toward(:bottom, "w", 3) == "wab"
  expect step_toward(:bottom, "wzz", 3) == "x"
  expect step_toward(:top, "e", 3) == "dzz"
  expect step_toward(:top, "dab", 3) == "d"
}

test "a step from a long key drops its last letters" {
  expect step_toward(:bottom, "wabzzzn", 3) == "wac"
  expect step_toward(:top, "dzzaaan", 3) == "dzy"
}

test "the steps run out at each end" {
  expect step_toward(:bottom, "zzy", 3) == "zzz"
  expect step_toward(:bottom, each("zzz", "zzzn"), 3) is none
  expect step_toward(:top, "aac", 3) == "aab"
  expect step_toward(:top, each("aab", "aabn", "aaan"), 3) is none
}

test "the largest backlogs step in a point's last letter" {
  expect step_toward(:bottom, "zzzzy", end_key_size(1_000_000)) == "zzzzyaaaaaab"
}
