// How music is written in the protocol. A bar of a score is one line, with its signs first and then
// each instrument's notes:
//
//     mark=A key=Eb meter=3/4 | c4 d4 e4 | | g2.
//
// A line of a part is either a bar with notes, or a multirest with its count:
//
//     PLAY mark=A | c4 d4 e4
//     REST 24 meter=2/2
//
// A part that's downloaded with cues also has bars of another instrument's notes:
//
//     CUE flute mark=B | g2.
import unicode
import ./cues { Line }
import ./errata { Erratum, Span }
import ./movement { Errata, Part }
import ./parts { Entry, RestLength }
import ./refusal { Refusal }
import ./score { Bar, Score, Signs, Word, max_word_size }

pub const max_bars = 5_000
pub const max_instruments = 128

// ## Reading

// What's wrong with a line, before it's known which line that is.
data Problem { message: Text }

pub fn parse_word(text: Str) -> Word {
  Word.of(text)
    else fail Refusal.syntax("a name is 1 to {max_word_size} printable bytes, with no |")
}

pub fn parse_score(names: [Text], lines: [List<u8>]) -> Score {
  claim if succeeds {
    result.instruments == names
      and not names.is_empty()
      and result.bars.size == lines.size
      and every i, bar in result.bars { is_reading_of(bar, lines[i]) }
  }

  claim if succeeds {
    every bar in result.bars { has_no_line_break(bar) }
  }

  if not 1 <= names.size <= max_instruments {
    fail Refusal.syntax("a movement has 1 to {max_instruments} instruments")
  }

  if not 1 <= lines.size <= max_bars { fail Refusal.syntax("a movement has 1 to {max_bars} bars") }

  var instruments = List<Word>()
  for name in names {
    instrument = parse_word(name)
    if instruments.has(instrument) { fail Refusal.syntax("{instrument} is listed twice") }
    instruments.push(instrument)
  }

  var bars = List<Bar>()
  for i, line in lines {
    bars.push(parse_line(line, i + 1, text => parse_bar(text, instruments.size)))
  }

  Score { instruments, bars }
}

// Whether `parse_score` would read this line as this bar.
pub fn reads_as(line: [u8], bar: Bar) -> Bool {
  claim if result { is_reading_of(bar, line) }

  parsed = parse_bar(printable_text(line), bar.notes.size) catch _ { return false }
  parsed == bar
}

pub fn parse_part_line(line: [u8], number: Size) -> Entry { parse_line(line, number, parse_entry) }

fn parse_line<T: Owned>(line: [u8], number: Size, parse: fn(Str) -> T fails Problem) -> T {
  parse(printable_text(line)) catch problem {
    fail Refusal.syntax("line {number}: {problem.message}")
  }
}

// What one client sends is shown to others, so it mustn't be able to control their terminals.
fn printable_text(line: [u8]) -> Str {
  claim if succeeds { result == line and not result.has('\n') }

  text = line.utf8() else fail Problem { message: "it isn't UTF-8" }
  if text.chars.any(c => c.is_unsafe_to_print()) {
    fail Problem { message: "it has a tab or another control character" }
  }

  proof score.printable_is_unbroken(text)
  text
}

fn parse_bar(line: Str, instrument_count: Size) -> Bar {
  claim if succeeds { is_reading_of(result, line) }
  claim if succeeds and not line.has('\n') { has_no_line_break(result) }

  // They're counted first, since a list of any number of cells could be far larger than the line.
  if line.count("|") != instrument_count {
    fail Problem { message: "a bar needs one | for each instrument" }
  }

  cells = line.split('|').list()
  Bar { signs: parse_signs(cells[0].words()), notes: cells[1..].map(parse_notes) }
}

fn parse_entry(line: Str) -> Entry {
  (head, cell) = line.cut('|')
  var words = head.words()
  kind = words.next()
  if kind == "PLAY" and cell is some(notes) {
    Entry { signs: parse_signs(words), music: :play(parse_notes(notes)) }
  } else if kind == "REST" and cell is none and words.next() is some(count) {
    bars = parse_count(count)
      else fail Problem { message: "a rest needs a count of 1 or more bars" }
    Entry { signs: parse_signs(words), music: :rest(bars) }
  } else {
    fail Problem { message: "expected PLAY signs | notes, or REST count signs" }
  }
}

fn parse_count(text: Str) -> RestLength? { RestLength.of(try text.parse_digits(10)) }

fn parse_notes(cell: Str) -> Text {
  claim are_notes_of(result, cell)
  claim if result.has('\n') { cell.has('\n') }

  unicode.trim(cell)
}

// It makes no list of the words, as there may be any number.
fn parse_signs(words: WordParts) -> Signs {
  spec all = words.remaining()
  claim if succeeds { are_signs_of(result, all) }

  var signs = Signs {}
  for word in copy words {
    invariant _rest.remaining().size <= all.size
    invariant _rest.remaining() == all[all.size - _rest.remaining().size..]
    invariant are_signs_of(signs, all[..all.size - _rest.remaining().size])

    match word.cut('=') {
      ("mark", some(value)) => set_sign(edit signs.mark, value)
      ("key", some(value)) => set_sign(edit signs.key, value)
      ("meter", some(value)) => set_sign(edit signs.meter, value)
      else => fail Problem { message: "a sign starts with mark=, key= or meter=" }
    }
  }

  signs
}

fn set_sign(edit sign: Word?, value: Str) {
  if sign is not none {
    fail Problem { message: "a bar has at most one sign of each kind" }
  }

  sign = Word.of(value)
    else fail Problem { message: "a sign's value is 1 to {max_word_size} bytes" }
}

// ## Writing

pub fn write_bar(bar: Bar) -> Text {
  var words = sign_words(bar.signs)
  for notes in bar.notes {
    words.push("|")
    if notes != "" { words.push(notes) }
  }

  words.join(" ")
}

pub fn write_part(part: [Entry]) -> Text {
  claim result == text_of_part(part)

  part.map(entry => "{write_entry(entry)}\n").join("")
}

pub fn write_entry(entry: Entry) -> Text {
  claim result == line_of(entry)

  signs = write_signs(entry.signs)
  match entry.music {
    :play(notes) => "PLAY{signs} | {notes}"
    :rest(bars) => "REST {bars}{signs}"
  }
}

// `other` is the instrument that the cues are taken from.
pub fn write_line(line: Line, other: Word) -> Text {
  claim result == text_of_line(line, other)

  match line.music {
    :play(notes) => write_entry(Entry { signs: line.signs, music: :play(notes) })
    :rest(bars) => write_entry(Entry { signs: line.signs, music: :rest(bars) })
    :cue(notes) => "CUE {other}{write_signs(line.signs)} | {notes}"
  }
}

pub fn write_erratum(erratum: Erratum) -> Text {
  claim result == text_of_erratum(erratum)

  match erratum.change {
    :added => "{erratum.instrument} added"
    :removed => "{erratum.instrument} removed"
    :bars(spans) => "{erratum.instrument}{spans.map(span => " {write_span(span)}").join("")}"
  }
}

fn write_span(span: Span) -> Text {
  claim result == text_of_span(span)

  if span.first == span.last { "{span.first}" } else { "{span.first}-{span.last}" }
}

fn write_signs(signs: Signs) -> Text {
  claim result == text_of_signs(signs)

  sign_words(signs).map(sign => " {sign}").join("")
}

fn sign_words(signs: Signs) -> List<Text> {
  claim result == words_of(signs)

  var words = List<Text>()
  if signs.mark is some(mark) { words.push("mark={mark}") }
  if signs.key is some(key) { words.push("key={key}") }
  if signs.meter is some(meter) { words.push("meter={meter}") }
  words
}

// ## What the librarian wrote

// The bar has the signs before the line's first |, and each instrument has its own cell's notes.
pub spec fn is_reading_of(bar: Bar, line: [u8]) -> Bool {
  cells = line.parts('|')
  cells.size == bar.notes.size + 1
    and are_signs_of(bar.signs, cells[0].word_list())
    and every player, notes in bar.notes { are_notes_of(notes, cells[player + 1]) }
}

// No sign is lost, made up, or taken for another kind.
spec fn are_signs_of(signs: Signs, words: [[u8]]) -> Bool {
  (every word in words { words_of(signs).has(word) })
    and every word in words_of(signs) { words.has(word) }
}

spec fn are_notes_of(notes: [u8], cell: [u8]) -> Bool {
  cell.size <= Size.max_items() and is_utf8(cell) and notes == unicode.trim(cell)
}

spec fn has_no_line_break(bar: Bar) -> Bool {
  every notes in bar.notes { not notes.has('\n') }
}

// ## What a player reads

// Each part from `first` on that was asked for, once, in the score's order and under its
// instrument.
pub spec fn text_of_parts(owners: [Word], parts: [Part], instrument: Str?, first: Int) -> [u8] {
  decreases owners.size - first

  owner = owners.get(first) else return ""
  part = parts.get(first) else return ""
  later = text_of_parts(owners, parts, instrument, first + 1)
  if instrument is some(wanted) and wanted != owner { return later }
  "PART " + owner + "\n" + text_of_part(part.value) + later
}

pub spec fn text_of_part(part: [Entry]) -> [u8] { part.flat_map(entry => line_of(entry) + "\n") }

spec fn line_of(entry: Entry) -> [u8] {
  signs = text_of_signs(entry.signs)
  match entry.music {
    :play(notes) => "PLAY" + signs + " | " + notes
    :rest(bars) => "REST " + decimal(bars) + signs
  }
}

pub spec fn text_of_cued_part(lines: [Line], other: Word) -> [u8] {
  lines.flat_map(line => text_of_line(line, other) + "\n")
}

spec fn text_of_line(line: Line, other: Word) -> [u8] {
  signs = text_of_signs(line.signs)
  match line.music {
    :play(notes) => "PLAY" + signs + " | " + notes
    :rest(bars) => "REST " + decimal(bars) + signs
    :cue(notes) => "CUE " + other + signs + " | " + notes
  }
}

spec fn text_of_signs(signs: Signs) -> [u8] {
  spaced("mark=", signs.mark) + spaced("key=", signs.key) + spaced("meter=", signs.meter)
}

spec fn spaced(label: [u8], sign: Word?) -> [u8] {
  if sign is some(value) { " " + label + value } else { "" }
}

spec fn words_of(signs: Signs) -> [[u8]] {
  labeled("mark=", signs.mark) + labeled("key=", signs.key) + labeled("meter=", signs.meter)
}

spec fn labeled(label: [u8], sign: Word?) -> [[u8]] {
  if sign is some(value) { [label + value] } else { [] }
}

// The lines of CHANGES, from this revision on.
pub spec fn text_of_history(history: [Errata], revision: Int) -> [u8] {
  decreases history.size + 2 - revision

  if not 2 <= revision <= history.size + 1 { return "" }
  text_of_errata(history[revision - 2].value, revision) + text_of_history(history, revision + 1)
}

pub spec fn text_of_errata(errata: [Erratum], revision: Size) -> [u8] {
  errata.flat_map(erratum => decimal(revision) + " " + text_of_erratum(erratum) + "\n")
}

spec fn text_of_erratum(erratum: Erratum) -> [u8] {
  erratum.instrument + match erratum.change {
    :added => " added"
    :removed => " removed"
    :bars(spans) => spans.flat_map(span => " " + text_of_span(span))
  }
}

spec fn text_of_span(span: Span) -> [u8] {
  decimal(span.first) + if span.last == span.first { "" } else { "-" + decimal(span.last) }
}

// No note or sign can forge a line, or end a download early: each entry is one line of its own.
pub proof fn each_entry_is_one_line(part: [Entry], loaded: Score, player: Size) {
  require parts.is_part(part, loaded, player), every bar in loaded.bars { has_no_line_break(bar) }

  claim text_of_part(part).parts('\n') == part.map(entry => line_of(entry)) + [""]
  claim every entry in part { line_of(entry) != "END" }

  splits_into_lines(part)
}

proof fn splits_into_lines(part: [Entry]) {
  require every entry in part {
    if entry.music is :play(notes) { not notes.has('\n') }
  }

  claim text_of_part(part).parts('\n') == part.map(entry => line_of(entry)) + [""]

  if part.first() is some(first) {
    splits_into_lines(part[1..])
    line_is_unbroken(first)
    prove text_of_part(part) == line_of(first) + ['\n'] + text_of_part(part[1..])
  }
}

proof fn line_is_unbroken(entry: Entry) {
  require if entry.music is :play(notes) { not notes.has('\n') }
  claim not line_of(entry).has('\n')

  if entry.signs.mark is some(mark) { score.printable_is_unbroken(mark) }
  if entry.signs.key is some(key) { score.printable_is_unbroken(key) }
  if entry.signs.meter is some(meter) { score.printable_is_unbroken(meter) }
}

// Nor can a cue, or the name of its instrument.
pub proof fn each_cued_line_is_one_line(lines: [Line], loaded: Score, player: Size, other: Size) {
  require cues.is_cued_part(lines, loaded, player, other), other < loaded.instruments.size
  require every bar in loaded.bars { has_no_line_break(bar) }

  spec name = loaded.instruments[other]
  claim every line in lines {
    not text_of_line(line, name).has('\n') and text_of_line(line, name) != "END"
  } by {
    cued_line_is_unbroken(line, name)
  }
}

proof fn cued_line_is_unbroken(line: Line, other: Word) {
  require if line.music is :play(notes) | :cue(notes) { not notes.has('\n') }
  claim not text_of_line(line, other).has('\n')

  score.printable_is_unbroken(other)
  if line.signs.mark is some(mark) { score.printable_is_unbroken(mark) }
  if line.signs.key is some(key) { score.printable_is_unbroken(key) }
  if line.signs.meter is some(meter) { score.printable_is_unbroken(meter) }
}
