import ./score { Bar }

type Sign = plain | mark | key | meter

fn signs(sign: Sign) -> Signs {
  match sign {
    :plain => Signs {}
    :mark => Signs { mark: "A" }
    :key => Signs { key: "D" }
    :meter => Signs { meter: "6/8" }
  }
}

// The horn is player 1. The flute never rests, so taking the wrong player's bars would show.
fn horn_score(bars: [(Sign, Str)]) -> Score {
  Score {
    instruments: ["flute", "horn"],
    bars: bars.map(((sign, notes)) => Bar { signs: signs(sign), notes: ["a1", notes] }),
  }
}

fn play(notes: Str, sign: Sign = :plain) -> Entry {
  Entry { signs: signs(sign), music: :play(notes) }
}

fn rest(bars: RestLength, sign: Sign = :plain) -> Entry {
  Entry { signs: signs(sign), music: :rest(bars) }
}

test "twenty-four empty bars are one rest" {
  expect extract(horn_score(List.filled(24, (Sign.plain, ""))), 1) == [rest(24)]
}

test "a rehearsal mark, a key or a meter starts a new rest" {
  sign = each(Sign.mark, Sign.key, Sign.meter)
  score =
    horn_score([(:plain, ""), (:plain, ""), (sign, ""), (sign, ""), (:plain, ""), (sign, "c")])
  expect extract(score, 1) == [rest(2), rest(1, sign), rest(2, sign), play("c", sign)]
}

test "a wrong part is caught at its first wrong bar" {
  score = horn_score([(:plain, ""), (:plain, ""), (:mark, ""), (:plain, "c")])
  expect find_mistake([rest(2), rest(1, :mark), play("c")], score, 1) is none

  across_the_mark = [rest(3), play("c")]
  split = [rest(1), rest(1), rest(1, :mark), play("c")]
  without_the_mark = [rest(2), rest(1), play("c")]
  over_the_entrance = [rest(2), rest(2, :mark)]
  short = [rest(2), rest(1, :mark)]
  wrong_note = [rest(2), rest(1, :mark), play("d")]
  long = [rest(2), rest(1, :mark), play("c"), rest(1)]

  expect find_mistake(across_the_mark, score, 1) == Mistake { bar_number: 1, expected: rest(2) }
  expect find_mistake(split, score, 1)?.bar_number == 1
  expect find_mistake(without_the_mark, score, 1)?.bar_number == 3
  expect find_mistake(over_the_entrance, score, 1)?.bar_number == 3
  expect find_mistake(short, score, 1) == Mistake { bar_number: 4, expected: play("c") }
  expect find_mistake(wrong_note, score, 1)?.bar_number == 4
  expect find_mistake(long, score, 1) == Mistake { bar_number: 5, expected: none }
}

test "writing out a part's rests gives back the score's bars" (drawn: List<(Sign, Bool)>) {
  score = horn_score(drawn.map(((sign, plays)) => (sign, if plays { "c" } else { "" })))
  var written_out = List<(Signs, Text)>()
  for entry in extract(score, 1) {
    match entry.music {
      :play(notes) => written_out.push((entry.signs, notes))
      :rest(bars) => {
        written_out.push((entry.signs, ""))
        for _ in 1..bars { written_out.push((Signs {}, "")) }
      }
    }
  }

  expect written_out == score.bars.map(bar => (bar.signs, copy bar.notes[1]))
}
