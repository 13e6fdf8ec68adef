// Reads a script, which has a backlog's cards, its squads and what they do. README.md has the
// format.
import ./backlog { CardId, Filter, LabelEdit, Place }
import ./catalog { Catalog }

pub data Card { labels: List<Text> }
pub data Squad { name: Text, filter: Filter }

pub type Action = update(Update) | spread(allowance: Size)

// What both backlogs get: a drag or a change. A squad is given by its index in `Script.squads`.
pub type Update =
  | drag(squad: Size, card: CardId, place: Place)
  | create(squad: Size, place: Place, listed: List<Text>)  // The card gets the next number.
  | delete(card: CardId)
  | restore(card: CardId)
  | label(card: CardId, edits: List<LabelEdit>)
  | filter(squad: Size, filter: Filter)

pub fn Action.is_change(self) -> Bool { self is :update(update) and update is not :drag(_, _, _) }

pub data Step { line_number: Size, action: Action }

// Only `parse` makes one, so each drag names cards that its squad can see.
pub type Script {
  card_names: List<Text> = [],  // Every card's, whether a `card` or a `create` line made it.
  pub readonly cards: List<Card> = [],  // Just those from `card` lines.
  pub readonly squads: List<Squad> = [],
  pub readonly steps: List<Step> = [],
}

pub fn Script.card_name(self, card: CardId) -> Text {
  @card_names.get(card) else "unknown card {card}"
}

pub data BadLine { line_number: Size, message: Text }
pub data Empty {}

// Whether a word can only be a label, and isn't the start of a comment or of an exclusion.
spec fn is_label(word: Str) -> Bool {
  word.decode_char(0) is some((first, _))
    and first is not '#' | '-' | '\u{2010}'..='\u{2015}' | '\u{2212}'
}

spec fn are_labels(words: [Text]) -> Bool {
  every word in words { is_label(word) }
}

spec fn Action.has_only_labels(self) -> Bool {
  match self {
    :spread(_) | :update(:drag(_, _, _) | :delete(_) | :restore(_)) => true
    :update(:create(_, _, listed)) => are_labels(listed)
    :update(:label(_, edits)) => every change in edits { is_label(change.label) }
    :update(:filter(_, filter)) => are_labels(filter.required) and are_labels(filter.excluded)
  }
}

spec fn Script.has_only_labels(self) -> Bool {
  (every card in @cards { are_labels(card.labels) })
    and (every squad in @squads {
      are_labels(squad.filter.required) and are_labels(squad.filter.excluded)
    })
    and every step in @steps { step.action.has_only_labels() }
}

pub fn parse(input: [u8]) -> Script {
  // Nothing else is played as a label, on any kind of line.
  claim if succeeds { result.has_only_labels() }

  var parser = Parser {}
  for line in (input.strip_prefix("\u{feff}") else input).split('\n') { parser.read_line(line) }
  script = take parser.script
  if script.cards.is_empty() and script.squads.is_empty() and script.steps.is_empty() {
    fail Empty {}
  }

  script
}

type Parser {
  script: Script = Script {},
  catalog: Catalog = Catalog(),  // The cards, labels and filters as they stand at this line.
  card_ids: Map<Text, CardId> = Map(),
  squad_indexes: Map<Text, Size> = Map(),
  line_number: Size = 0,
}
  claim @script.has_only_labels()

fn Parser.error(self, message: Str) -> BadLine { BadLine { line_number: @line_number, message } }

// Each kind of line has its own reader, which gets the words after the first, and checks them.
fn Parser.read_line(edit self, line: [u8]) {
  @line_number += 1
  words = @words_of(line)
  kind = words.first() else return
  match kind {
    "card" => @read_card(words[1..])
    "squad" => @read_squad(words[1..])
    "drag" => @read_drag(words[1..])
    "spread" => @read_spread(words[1..])
    "create" => @read_create(words[1..])
    "delete" => @read_delete(words[1..])
    "restore" => @read_restore(words[1..])
    "label" => @read_label(words[1..])
    "filter" => @read_filter(words[1..])
    else => fail @error("{main_usage}, or a change: create, delete, restore, label or filter")
  }
}

// These four lines are all that a script without changes needs, so a wrong one is shown all four.
// A wrong change is shown only its own form.
const main_usage = "expected card NAME, squad NAME, drag SQUAD CARD PLACE or spread COUNT"

fn Parser.read_card(edit self, words: [Text]) {
  [name, ..] = words else fail @error(main_usage)

  // The message names the first step, since that's the line that the card has to move above.
  if @script.steps.first() is some(first) {
    earlier = if first.action.is_change() { "change" } else { "drag or spread" }
    fail @error("cards have to come before any {earlier}")
  }

  @check_unused(name)
  labels = words[1..].map(word => @plain_label(word))
  card = @catalog.add_card(labels)
  @name_card(card, name)
  @script.cards.push(Card { labels })
}

fn Parser.read_squad(edit self, words: [Text]) {
  [name, ..] = words else fail @error(main_usage)
  if @squad_indexes.has(name) { fail @error("there's already a squad called {name}") }
  filter = @filter_of(words[1..])
  @squad_indexes[name] = @script.squads.size
  @catalog.add_squad(filter)
  @script.squads.push(Squad { name, filter })
}

fn Parser.read_drag(edit self, words: [Text]) {
  [squad_name, name, ..] = words else fail @error(main_usage)
  squad = @squad_named(squad_name)
  card = @card_seen_by(squad, name)
  place = @place_of(squad, words[2..])
  @add_step(:update(:drag(squad, card, place)))
}

fn Parser.read_spread(edit self, words: [Text]) {
  [count] = words else fail @error(main_usage)
  if count.to_int() is some(number) and Size.of(number) is some(allowance) {
    @add_step(:spread(allowance))
  } else {
    fail @error("{count} isn't a count of keys")
  }
}

fn Parser.read_create(edit self, words: [Text]) {
  [squad_name, name, side, ..] = words else fail @error("expected create SQUAD NAME PLACE")
  squad = @squad_named(squad_name)
  @check_unused(name)
  place_words = words[2..].first_items(if side is "before" | "after" { 2 } else { 1 })
  place = @place_of(squad, place_words)
  listed = words[2 + place_words.size..].map(word => @plain_label(word))

  card = @catalog.create(squad, listed)
  if not @catalog.shown[squad].has(card) { fail @error("squad {squad_name} couldn't see {name}") }
  @name_card(card, name)
  @add_step(:update(:create(squad, place, listed)))
}

fn Parser.read_delete(edit self, words: [Text]) {
  [name] = words else fail @error("expected delete CARD")
  card = @card_named(name)
  @catalog.delete(card)
  @add_step(:update(:delete(card)))
}

fn Parser.read_restore(edit self, words: [Text]) {
  [name] = words else fail @error("expected restore CARD")
  card = @card_or_deleted(name)
  if @catalog.has(card) { fail @error("{name} isn't deleted") }
  @catalog.restore(card)
  @add_step(:update(:restore(card)))
}

fn Parser.read_label(edit self, words: [Text]) {
  [name, _, ..] = words else fail @error("expected label CARD and at least one label")
  card = @card_named(name)
  edits = words[1..].map(word => @signed_label(word))
  @catalog.relabel(card, edits)
  @add_step(:update(:label(card, edits)))
}

fn Parser.read_filter(edit self, words: [Text]) {
  [name, ..] = words else fail @error("expected filter SQUAD")
  (squad, filter) = (@squad_named(name), @filter_of(words[1..]))
  @catalog.set_filter(squad, filter)
  @add_step(:update(:filter(squad, filter)))
}

fn Parser.add_step(edit self, action: Action) {
  proved require action.has_only_labels()

  @script.steps.push(Step { line_number: @line_number, action })
}

// A comment is a line that begins with #, or the rest of a line after a # that stands alone. So a
// card can be called #12.
fn Parser.words_of(self, line: [u8]) -> List<Text> {
  text = line.utf8() else fail @error("this isn't UTF-8")
  if text.trim().char_list().any(is_line_end) { fail @error("lines have to end with LF or CR LF") }

  var words = List<Text>()
  for word in text.words() {
    if word == "#" or (words.is_empty() and word.starts_with("#")) { break }
    for char in word.chars {
      if is_odd_space(char) {
        fail @error("this has {code_of(char)}, which isn't a plain space")
      }

      if char.is_unsafe_to_print() { fail @error("this has a control character") }
    }

    words.push(word)
  }

  words
}

// An editor may show a new line after one of these, which would be lost in labels or a comment.
fn is_line_end(char: Char) -> Bool { char is '\n'..='\r' | '\u{85}' | '\u{2028}' | '\u{2029}' }

// These look like a space, or like nothing, but would be part of a word. U+200C and U+200D aren't
// among them, since Persian and emoji need those.
fn is_odd_space(char: Char) -> Bool {
  char is '\u{a0}' | '\u{1680}' | '\u{2000}'..='\u{200b}' | '\u{202f}' | '\u{205f}'
    or char is '\u{2060}' | '\u{3000}' | '\u{feff}'
}

// These look like the - that excludes or removes a label.
fn is_odd_dash(char: Char) -> Bool { char is '\u{2010}'..='\u{2015}' | '\u{2212}' }

fn code_of(char: Char) -> Text { "U+{Int(char).hex(4).upper_ascii()}" }

fn Parser.plain_label(self, word: Str) -> Text {
  claim if succeeds { is_label(result) }

  if word.is_empty() or word.starts_with("-") {
    fail @error("a label can't be empty or begin with -")
  }

  if word.starts_with("#") {
    fail @error("a label can't begin with #, and a comment needs a space after its #")
  }

  if word.decode_char(0) is some((first, _)) and is_odd_dash(first) {
    fail @error("a label can't begin with the dash {code_of(first)}, which isn't a plain -")
  }

  word
}

// A - before a label removes it from a card, or excludes it from a board.
fn Parser.signed_label(self, word: Str) -> LabelEdit {
  claim if succeeds { is_label(result.label) }

  LabelEdit { label: @plain_label(word.trim_prefix("-")), is_removal: word.starts_with("-") }
}

fn Parser.filter_of(self, words: [Text]) -> Filter {
  var filter = Filter {}
  for word in words {
    LabelEdit { label, is_removal } = @signed_label(word)
    if is_removal { filter.excluded.push(label) } else { filter.required.push(label) }
  }

  filter
}

fn Parser.place_of(self, squad: Size, words: [Text]) -> Place {
  match words {
    ["top"] => :top
    ["bottom"] => :bottom
    ["before", anchor] => :before(@card_seen_by(squad, anchor))
    ["after", anchor] => :after(@card_seen_by(squad, anchor))
    else => fail @error("expected top, bottom, before CARD or after CARD")
  }
}

fn Parser.name_card(edit self, card: CardId, name: Str) {
  @card_ids[name] = card
  @script.card_names.push(name)
}

// A deleted card's name stays taken.
fn Parser.check_unused(self, name: Str) {
  card = @card_ids.get(name) else return
  if @catalog.has(card) { fail @error("there's already a card called {name}") }
  fail @error("a deleted card was already called {name}")
}

fn Parser.squad_named(self, name: Str) -> Size {
  @squad_indexes.get(name) else fail @error("there's no squad called {name}")
}

fn Parser.card_or_deleted(self, name: Str) -> CardId {
  @card_ids.get(name) else fail @error("there's no card called {name}")
}

fn Parser.card_named(self, name: Str) -> CardId {
  card = @card_or_deleted(name)
  if not @catalog.has(card) { fail @error("{name} has been deleted") }
  card
}

fn Parser.card_seen_by(self, squad: Size, name: Str) -> CardId {
  card = @card_named(name)
  if not @catalog.shown[squad].has(card) {
    fail @error("squad {@script.squads[squad].name} can't see {name}")
  }

  card
}
