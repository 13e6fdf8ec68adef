// The name and labels that each `card` line gave.
fn Script.named_cards(self) -> List<(Text, List<Text>)> {
  List.filled_by(@cards.size, card => (@card_name(card), @cards[card].labels))
}

test "every kind of line is read" {
  script = parse("""
    #A comment
    card #12 web bug # Another
    card search web

    squad front web -done
    drag front #12 after search
    drag front #12 before search
    spread 3
    squad everyone
    drag everyone search top
    drag everyone search bottom
    """)
  expect script.named_cards() == [("#12", ["web", "bug"]), ("search", ["web"])]
  expect script.squads == [
    Squad { name: "front", filter: Filter { required: ["web"], excluded: ["done"] } },
    Squad { name: "everyone", filter: Filter {} },
  ]
  expect script.steps == [
    Step { line_number: 6, action: :update(:drag(0, 0, :after(1))) },
    Step { line_number: 7, action: :update(:drag(0, 0, :before(1))) },
    Step { line_number: 8, action: :spread(3) },
    Step { line_number: 10, action: :update(:drag(1, 1, :top)) },
    Step { line_number: 11, action: :update(:drag(1, 1, :bottom)) },
  ]
}

expect parse("") fails Empty {}
expect parse("\u{feff}card café\tweb\r\n").named_cards() == [("café", ["web"])]

const wrong_form = "expected card NAME, squad NAME, drag SQUAD CARD PLACE or spread COUNT"
const unknown_line = "{wrong_form}, or a change: create, delete, restore, label or filter"
const unknown_place = "expected top, bottom, before CARD or after CARD"

test "a mistake is reported with its line" {
  (line, message) = each(
    ("card", wrong_form),
    ("squad", wrong_form),
    ("drag front", wrong_form),
    ("move front a top", unknown_line),
    ("spread 1 2", wrong_form),
    ("card a", "there's already a card called a"),
    ("squad front", "there's already a squad called front"),
    ("card c -web", "a label can't be empty or begin with -"),
    ("squad back - web", "a label can't be empty or begin with -"),
    ("card \x1b[2J", "this has a control character"),
    ("drag back a top", "there's no squad called back"),
    ("drag front c top", "there's no card called c"),
    ("drag front b top", "squad front can't see b"),
    ("drag front a after b", "squad front can't see b"),
    ("drag front a before b", "squad front can't see b"),
    ("drag front a", unknown_place),
    ("drag front a top a", unknown_place),
    ("spread -1", "-1 isn't a count of keys"),
    ("spread 99999999999999999999", "99999999999999999999 isn't a count of keys"),
  )
  expect parse("card a web\ncard b\nsquad front web\n{line}") fails BadLine {
    line_number: 4,
    message,
  }
}

expect parse([0xff]) fails BadLine { line_number: 1, message: "this isn't UTF-8" }

expect parse("spread 1\ncard late") fails BadLine {
  line_number: 2,
  message: "cards have to come before any drag or spread",
}

expect parse("card a\rcard b\rsquad all\rdrag all b top\r") fails BadLine {
  line_number: 1,
  message: "lines have to end with LF or CR LF",
}

test "whatever character separates two lines, the second is never silently lost" {
  first = each("card a", "card a web", "squad all", "# Why", "card a # Why")
  separator = each("\n", "\r\n", "\r\r\n", "\r", "\x0b", "\x0c", "\u{85}", "\u{2028}", "\u{2029}")
  text = "{first}{separator}card last"
  if separator.ends_with("\n") {
    expect parse(text).named_cards().last()?.0 == "last"
  } else {
    expect parse(text) fails BadLine { line_number: 1, .. }
  }
}

test "changes are read, and leave the declared cards and squads as they were" {
  script = parse("card a web\nsquad front web\nlabel a done -web\nfilter front -done\ndelete a")
  expect script.named_cards() == [("a", ["web"])]
  expect script.squads == [Squad { name: "front", filter: Filter { required: ["web"] } }]
  expect script.steps.map(step => step.action) == [
    :update(:label(0, [LabelEdit { label: "done" }, LabelEdit { label: "web", is_removal: true }])),
    :update(:filter(0, Filter { excluded: ["done"] })),
    :update(:delete(0)),
  ]
}

// After these nine lines, the squad sees only a.
const changed = """
  card a
  card b web
  card c web api
  card gone web
  squad front web
  label a web
  label b -web
  filter front web -api
  delete gone
  """

expect parse("{changed}\ndrag front a top").steps.size == 5

test "a line is judged by the cards, labels and filters as they then stand" {
  (line, message) = each(
    ("card late", "cards have to come before any change"),
    ("drag front b top", "squad front can't see b"),
    ("drag front a after c", "squad front can't see c"),
    ("drag front gone top", "gone has been deleted"),
    ("drag front a before gone", "gone has been deleted"),
    ("create front a top", "there's already a card called a"),
    ("create front gone top", "a deleted card was already called gone"),
    ("create front d top api", "squad front couldn't see d"),
    ("create front d top -api", "a label can't be empty or begin with -"),
    ("create front d after d", "there's no card called d"),
    ("create front d after b", "squad front can't see b"),
    ("create front d before gone", "gone has been deleted"),
    ("create front d before", unknown_place),
    ("create front d web", unknown_place),
    ("create front d", "expected create SQUAD NAME PLACE"),
    ("create back d top", "there's no squad called back"),
    ("label d web\ncreate front d top", "there's no card called d"),
    ("delete gone", "gone has been deleted"),
    ("delete d", "there's no card called d"),
    ("delete", "expected delete CARD"),
    ("delete a b", "expected delete CARD"),
    ("restore a", "a isn't deleted"),
    ("restore d", "there's no card called d"),
    ("restore", "expected restore CARD"),
    ("restore gone top", "expected restore CARD"),
    ("label gone web", "gone has been deleted"),
    ("label a # web", "expected label CARD and at least one label"),
    ("label a -", "a label can't be empty or begin with -"),
    ("label a --web", "a label can't be empty or begin with -"),
    ("filter", "expected filter SQUAD"),
    ("filter back\nsquad back", "there's no squad called back"),
    ("filter front -", "a label can't be empty or begin with -"),
  )
  expect parse("{changed}\n{line}") fails BadLine { line_number: 10, message }
}

test "created cards are numbered after the others, and their labels follow the place" {
  script = parse("card a\nsquad all\ncreate all b top after a\ncreate all c after b top")
  expect script.steps.map(step => step.action)
    == [:update(:create(0, :top, ["after", "a"])), :update(:create(0, :after(1), ["top"]))]
  expect script.cards.size == 1 and script.card_name(2) == "c"
}

test "a restored card is one like any other" {
  steps = parse("{changed}\nrestore gone\ndrag front a after gone\ndelete gone\nrestore gone").steps
  expect steps[4..].map(step => step.action) == [
    :update(:restore(3)),
    :update(:drag(0, 0, :after(3))),
    :update(:delete(3)),
    :update(:restore(3)),
  ]
  expect parse("{changed}\nrestore gone\nrestore gone") fails BadLine { line_number: 11, .. }
}

// Every place where a label can stand.
const label_lines: List<Text> = [
  "card new web LABEL",
  "squad back LABEL",
  "squad back web -LABEL api",
  "create front new top LABEL",
  "create front new after a web LABEL",
  "label a LABEL",
  "label a -web -LABEL web",
  "filter front LABEL",
  "filter front web -LABEL",
]

fn with_label(line: Str, label: Str) -> Text {
  "card a web\nsquad front web\n{line.replace("LABEL", label)}"
}

test "a label can't begin with #, but can have one later" {
  line = label_lines[each(0..label_lines.size)]
  expect parse(with_label(line, "c#")) succeeds
  expect parse(with_label(line, each("#why", "#12", "##"))) fails BadLine {
    line_number: 3,
    message: "a label can't begin with #, and a comment needs a space after its #",
  }
}

expect parse("squad all -# Why") fails BadLine { line_number: 1, .. }
expect parse("squad #1 c#\ncreate #1 #12 top\ndrag #1 #12 after #12").card_name(0) == "#12"

const dashes = "\u{2010}\u{2011}\u{2012}\u{2013}\u{2014}\u{2015}\u{2212}"

const odd_spaces = "\u{a0}\u{1680}\u{2000}\u{2001}\u{2002}\u{2003}\u{2004}\u{2005}\u{2006}\u{2007}"
  + "\u{2008}\u{2009}\u{200a}\u{200b}\u{202f}\u{205f}\u{2060}\u{3000}\u{feff}"

// The line that a script is refused at, if the message has this character's code.
fn line_that_names(char: Char, text: Str) -> Size? {
  _ = parse(text) catch BadLine { line_number, message } {
    return if message.contains("U+{Int(char).hex(4).upper_ascii()}") { line_number } else { none }
  }

  none
}

test "wherever a label stands, a dash can't begin it, but can come later" {
  line = label_lines[each(0..label_lines.size)]
  for dash in dashes.chars {
    expect line_that_names(dash, with_label(line, "{dash}done")) == 3
    expect line_that_names(dash, with_label(line, "{dash}")) == 3
    expect parse(with_label(line, "q1{dash}q2")) succeeds
  }
}

// Every kind of line, and of comment. A | shows where a comment's text begins.
const commented: List<Text> = [
  "card a web",
  "",
  " #|Why",
  "squad front web -done # |Why",
  "create front b after a api",
  "drag front b top",
  "spread 1",
  "delete a",
  "restore a",
  "label a -web api",
  "filter front api",
]

test "an odd space is refused at any spot outside a comment, and changes nothing inside one" {
  row = each(0..commented.size)
  lines = commented.map(line => line.replace("|", ""))
  for space in odd_spaces.chars {
    for at in 0..=lines[row].size {
      var pasted = copy lines
      pasted[row].insert(at, "{space}")
      text = pasted.join("\n")
      is_in_comment = commented[row].find('|') is some(start) and start <= at
      if is_in_comment or text.starts_with("\u{feff}") {
        expect parse(text) == parse(lines.join("\n"))
      } else {
        expect line_that_names(space, text) == row + 1
      }
    }
  }
}

test "no character that Unicode calls a space joins two labels, and other text is kept whole" {
  for code in 0x80..0x20000 {
    char = Char.of(u32(code)) else continue
    for label in ["web{char}done", "{char}done"] {
      labels = parse("card a {label}").cards[0].labels catch _ { [] }
      is_refused = char.is_space()
        or char.is_unsafe_to_print()
        or odd_spaces.contains("{char}")
        or (dashes.contains("{char}") and label == "{char}done")
      expect labels == if is_refused { [] } else { [label] }
    }
  }
}

test "the joiners that Persian and emoji need are kept, and so is a dash that begins a name" {
  name = each("a\u{200c}b", "\u{1f469}\u{200d}\u{1f4bb}", "\u{2212}1")
  script = parse("card {name} x{name}\nsquad {name}\ndrag {name} {name} top")
  expect script.named_cards() == [(name, ["x{name}"])]
}
