test "every kind of line is read" {
  script = parse("""
    #A comment
    card #12 web bug # Another
    card search web

    squad front web -done
    drag front #12 after search
    drag front #12 before search
    spread 3
    squad everyone
    drag everyone search top
    drag everyone search bottom
    """)
  expect script.cards
    == [Card { name: "#12", labels: ["web", "bug"] }, Card { name: "search", labels: ["web"] }]
  expect script.squads == [
    Squad { name: "front", filter: Filter { required: ["web"], excluded: ["done"] } },
    Squad { name: "everyone", filter: Filter {} },
  ]
  expect script.steps == [
    Step { line_number: 6, action: :drag(0, 0, :after(1)) },
    Step { line_number: 7, action: :drag(0, 0, :before(1)) },
    Step { line_number: 8, action: :spread(3) },
    Step { line_number: 10, action: :drag(1, 1, :top) },
    Step { line_number: 11, action: :drag(1, 1, :bottom) },
  ]
}

expect parse("") == Script {}
expect parse("\u{feff}card café\tweb\r\n").cards == [Card { name: "café", labels: ["web"] }]

const wrong_form = "expected card NAME, squad NAME, drag SQUAD CARD PLACE or spread COUNT"
const unknown_line = "{wrong_form}, or a change: create, delete, restore, label or filter"
const unknown_place = "expected top, bottom, before CARD or after CARD"

test "a mistake is reported with its line" {
  (line, message) = each(
    ("card", wrong_form),
    ("squad", wrong_form),
    ("drag front", wrong_form),
    ("move front a top", unknown_line),
    ("spread 1 2", wrong_form),
    ("card a", "there's already a card called a"),
    ("squad front", "there's already a squad called front"),
    ("card c -web", "a label can't be empty or begin with -"),
    ("squad back - web", "a label can't be empty or begin with -"),
    ("card \x1b[2J", "this has a control character"),
    ("drag back a top", "there's no squad called back"),
    ("drag front c top", "there's no card called c"),
    ("drag front b top", "squad front can't see b"),
    ("drag front a after b", "squad front can't see b"),
    ("drag front a before b", "squad front can't see b"),
    ("drag front a", unknown_place),
    ("drag front a top a", unknown_place),
    ("spread -1", "-1 isn't a count of keys"),
    ("spread 99999999999999999999", "99999999999999999999 isn't a count of keys"),
  )
  expect parse("card a web\ncard b\nsquad front web\n{line}") fails BadLine {
    line_number: 4,
    message,
  }
}

expect parse([0xff]) fails BadLine { line_number: 1, message: "this isn't UTF-8" }

expect parse("spread 1\ncard late") fails BadLine {
  line_number: 2,
  message: "cards have to come before any drag or spread",
}

expect parse("card a\rcard b\rsquad all\rdrag all b top\r") fails BadLine {
  line_number: 1,
  message: "lines have to end with LF or CR LF",
}

test "whatever character separates two lines, the second is never silently lost" {
  first = each("card a", "card a web", "squad all", "# Why", "card a # Why")
  separator = each("\n", "\r\n", "\r\r\n", "\r", "\x0b", "\x0c", "\u{85}", "\u{2028}", "\u{2029}")
  text = "{first}{separator}card last"
  if separator.ends_with("\n") {
    expect parse(text).cards.last()?.name == "last"
  } else {
    expect parse(text) fails BadLine { line_number: 1, .. }
  }
}

test "changes are read, and leave the declared cards and squads as they were" {
  script = parse("card a web\nsquad front web\nlabel a done -web\nfilter front -done\ndelete a")
  expect script.cards == [Card { name: "a", labels: ["web"] }]
  expect script.squads == [Squad { name: "front", filter: Filter { required: ["web"] } }]
  expect script.steps.map(step => step.action) == [
    :change(:label(0, [LabelEdit { label: "done" }, LabelEdit { label: "web", is_removal: true }])),
    :change(:filter(0, Filter { excluded: ["done"] })),
    :change(:delete(0)),
  ]
}

// After these nine lines, the squad sees only a.
const changed = """
  card a
  card b web
  card c web api
  card gone web
  squad front web
  label a web
  label b -web
  filter front web -api
  delete gone
  """

expect parse("{changed}\ndrag front a top").steps.size == 5

test "a line is judged by the cards, labels and filters as they then stand" {
  (line, message) = each(
    ("card late", "cards have to come before any change"),
    ("drag front b top", "squad front can't see b"),
    ("drag front a after c", "squad front can't see c"),
    ("drag front gone top", "gone has been deleted"),
    ("drag front a before gone", "gone has been deleted"),
    ("create front a top", "there's already a card called a"),
    ("create front gone top", "a deleted card was already called gone"),
    ("create front d top api", "squad front couldn't see d"),
    ("create front d top -api", "a label can't be empty or begin with -"),
    ("create front d after d", "there's no card called d"),
    ("create front d after b", "squad front can't see b"),
    ("create front d before gone", "gone has been deleted"),
    ("create front d before", unknown_place),
    ("create front d web", unknown_place),
    ("create front d", "expected create SQUAD NAME PLACE"),
    ("create back d top", "there's no squad called back"),
    ("label d web\ncreate front d top", "there's no card called d"),
    ("delete gone", "gone has been deleted"),
    ("delete d", "there's no card called d"),
    ("delete", "expected delete CARD"),
    ("delete a b", "expected delete CARD"),
    ("restore a", "a isn't deleted"),
    ("restore d", "there's no card called d"),
    ("restore", "expected restore CARD"),
    ("restore gone top", "expected restore CARD"),
    ("label gone web", "gone has been deleted"),
    ("label a # web", "expected label CARD and at least one label"),
    ("label a -", "a label can't be empty or begin with -"),
    ("label a --web", "a label can't be empty or begin with -"),
    ("filter", "expected filter SQUAD"),
    ("filter back\nsquad back", "there's no squad called back"),
    ("filter front -", "a label can't be empty or begin with -"),
  )
  expect parse("{changed}\n{line}") fails BadLine { line_number: 10, message }
}

test "created cards are numbered after the others, and their labels follow the place" {
  script = parse("card a\nsquad all\ncreate all b top after a\ncreate all c after b top")
  expect script.steps.map(step => step.action)
    == [:change(:create(0, :top, ["after", "a"])), :change(:create(0, :after(1), ["top"]))]
  expect script.cards.size == 1 and script.card_name(2) == "c"
}

test "a restored card is one like any other" {
  steps = parse("{changed}\nrestore gone\ndrag front a after gone\ndelete gone\nrestore gone").steps
  expect steps[4..].map(step => step.action)
    == [:change(:restore(3)), :drag(0, 0, :after(3)), :change(:delete(3)), :change(:restore(3))]
  expect parse("{changed}\nrestore gone\nrestore gone") fails BadLine { line_number: 11, .. }
}

// Every place where a label can stand.
const label_lines: List<Text> = [
  "card new web LABEL",
  "squad back LABEL",
  "squad back web -LABEL api",
  "create front new top LABEL",
  "create front new after a web LABEL",
  "label a LABEL",
  "label a -web -LABEL web",
  "filter front LABEL",
  "filter front web -LABEL",
]

fn parse_label(line: Str, label: Str) -> Script {
  parse("card a web\nsquad front web\n{line.replace("LABEL", label)}")
}

test "a label can't begin with #, but can have one later" {
  line = label_lines[each(0..label_lines.size)]
  expect parse_label(line, "c#") succeeds
  expect parse_label(line, each("#why", "#12", "##")) fails BadLine {
    line_number: 3,
    message: "a label can't begin with #, and a comment needs a space after its #",
  }
}

expect parse("squad all -# Why") fails BadLine { line_number: 1, .. }
expect parse("squad #1 c#\ncreate #1 #12 top\ndrag #1 #12 after #12").card_name(0) == "#12"
