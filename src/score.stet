// A movement's score: its instruments, and a list of bars.
import bytes { Bytes }

pub const max_word_size = 64

// The name of a movement or an instrument, or the value of a sign.
pub type Word = Text where is_word(it)

fn is_word(text: Str) -> Bool {
  1 <= text.size <= max_word_size
    and text.chars.all(c => not (c.is_space() or c.is_unsafe_to_print() or c == '|'))
}

// The rehearsal mark, key signature and meter that start at a bar.
pub data Signs { mark: Word? = none, key: Word? = none, meter: Word? = none }

// `notes` has a text for each instrument, which is empty if the instrument rests for the whole bar.
pub data Bar { signs: Signs, notes: List<Text> }

// How many bytes of this bar its parts copy. Each has its own notes, and all of the signs.
pub fn Bar.text_size(self) -> Int {
  signs_size = (@signs.mark?.size else 0) + (@signs.key?.size else 0) + (@signs.meter?.size else 0)
  @notes.sum(notes => notes.size) + @notes.size * signs_size
}

pub data Score { instruments: List<Word>, bars: List<Bar> }
  where every bar in bars { bar.notes.size == instruments.size }

pub Score is Bytes

// An instrument's position in `instruments`, and in each bar's `notes`.
pub fn Score.player(self, instrument: Str) -> Size? {
  claim (result is none) == every name in @instruments { name != instrument }
  claim if result is some(player) { @instruments.get(player) == instrument }

  @instruments.find_where(name => name == instrument)
}

pub proof fn printable_is_unbroken(text: Str) {
  require text.chars.all(c => not c.is_unsafe_to_print())
  claim not text.has('\n')

  if text.find('\n') is some(at) {
    utf8_chars_cut(text, at)
    utf8_chars_cut(text[at..], 1)
    prove utf8_chars(text)[utf8_chars(text[..at]).size] == '\n'
  }
}
