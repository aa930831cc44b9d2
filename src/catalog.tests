import codec
import ./score { Bar, Signs }
import ./errata
import ./movement { Errata }
import ./parts

// With only three, steps often name the same movement.
type Title = allegro | adagio | finale

type Ensemble = Int where 1 <= it <= 3
data DrawnBar { signs: Signs?, notes: [Text?; 3] }

type Step =
  | load(Title, Ensemble, List<DrawnBar>)
  | finish(Title, Flaw?)
  | revise(Title, Ensemble, List<DrawnBar>)
  | remove(Title)
  | snapshot

type Flaw = missing_part | extra_part | extra_bar

fn Title.word(self) -> Word { Word.of(@name) else panic("a title is one word") }

fn score_of(players: Ensemble, drawn: [DrawnBar]) -> Frozen<Score> {
  instruments: List<Word> = ["flute", "horn", "viola"]
  bars = drawn.map(bar => Bar {
    signs: bar.signs else Signs {},
    notes: List.filled_by(players, player => bar.notes[player] else ""),
  })

  Frozen.of(Score { instruments: copy instruments[..players], bars })
}

fn parts_of(score: Score, flaw: Flaw?) -> List<Part> {
  var sent = List.filled_by(score.instruments.size, player => parts.extract(score, player))
  match flaw {
    some(:missing_part) => _ = sent.pop()
    some(:extra_part) => sent.push(sent[0])
    some(:extra_bar) => sent[sent.size - 1].push(parts.Entry { signs: Signs {}, music: :rest(1) })
    none => {}
  }

  sent.map(part => Frozen.of(part))
}

fn through_snapshot(catalog: Catalog, lent: Lent = Lent {}) -> Catalog {
  var saved = List<List<u8>>(), restored = Catalog { lent }
  catalog.each_row(row => saved.push(bytes.encode(row)))
  for row in saved {
    restored.restore(bytes.try_decode<SnapshotRow>(row) else panic("a saved row can be read"))
  }

  restored
}

data Listing {
  name: Word,
  score: Frozen<Score>,
  parts: List<Part>? = none,
  history: List<Errata> = [],
}

fn Catalog.listings(self) -> List<Listing> {
  :movements(found) = @look_up(:all) else panic("it asked for movements")
  found.map(it => Listing {
    name: it.name,
    score: it.score,
    parts: it.parts,
    history: it.history.value,
  })
}

fn take_step(edit catalog: Catalog, edit model: List<Listing>, step: Step) {
  match step {
    :load(title, players, bars) => {
      (name, score) = (title.word(), score_of(players, bars))
      if model.any(listing => listing.name == name) {
        expect catalog.execute(:load(name, score)) fails :exists
      } else {
        expect catalog.execute(:load(name, score)) succeeds
        model.push(Listing { name, score })
      }
    }
    :finish(title, flaw) => {
      name = title.word()
      edit listing = model.first_where(listing => listing.name == name) else {
        expect catalog.execute(:finish(name, [], 0)) fails :requeued
        return
      }

      sent = parts_of(listing.score.value, flaw)
      serial = catalog.movements[name].serial
      if flaw is none {
        expect catalog.execute(:finish(name, sent, serial)) succeeds
        listing.parts = sent
      } else {
        expect catalog.execute(:finish(name, sent, serial)) fails :incomplete(_) | :wrong(_)
      }
    }
    :revise(title, players, bars) => {
      (name, score) = (title.word(), score_of(players, bars))
      edit listing = model.first_where(listing => listing.name == name) else {
        expect catalog.execute(:revise(name, score)) fails :missing
        return
      }

      if score != listing.score {
        listing.history.push(Frozen.of(errata.compare(listing.score.value, score.value)))
        listing.score = score
        listing.parts = none
      }

      expect catalog.execute(:revise(name, score)).revision == listing.history.size + 1
    }
    :remove(title) => {
      name = title.word()
      if model.find_where(listing => listing.name == name) is some(place) {
        expect catalog.execute(:remove(name)) succeeds
        model.remove(place)
      } else {
        expect catalog.execute(:remove(name)) fails :missing
      }
    }
    :snapshot => {
      restored = through_snapshot(catalog)
      expect restored == catalog
      catalog = restored
    }
  }
}

test "the catalog agrees with a plain list, through refusals and snapshots" (steps: List<Step>) {
  var catalog = Catalog {}, model = List<Listing>()
  for step in steps {
    take_step(edit catalog, edit model, step)
    expect catalog.listings() == model
    for _, movement in catalog.movements {
      expect movement.text_size == movement.score.bars.sum(bar => bar.text_size())
    }
  }
}

test "a snapshot keeps any mix of done and unfinished movements" (
  drawn: [(Ensemble, List<DrawnBar>, Bool); 3],
) {
  var catalog = Catalog {}, model = List<Listing>()
  for i, (players, bars, is_done) in drawn {
    take_step(edit catalog, edit model, :load(Title.all[i], players, bars))
    if is_done {
      take_step(edit catalog, edit model, :finish(Title.all[i], none))
    }
  }

  expect through_snapshot(catalog).listings() == model
}

test "whatever connections have, a catalog is loaded again as it was" (
  before_loans: List<Step>,
  after_loans: List<Step>,
) {
  var catalog = Catalog {}, model = List<Listing>()
  for step in before_loans { take_step(edit catalog, edit model, step) }
  lent = Lent { by_name: catalog.movements }
  for step in after_loans { take_step(edit catalog, edit model, step) }

  var restored = through_snapshot(catalog, lent)
  for title in Title.all { restored.share_if_lent(title.word()) }
  expect restored.listings() == model

  // It keeps no score that it has no use for.
  expect restored.lent.by_name.all(
    (name, movement) => catalog.movements.get(name)?.serial == movement.serial
  )
}

test "right parts are refused if they were made from a score with another serial number" {
  var catalog = Catalog {}
  score = score_of(1, [])
  for title in Title.all { _ = catalog.execute(:load(title.word(), score)) }

  serial = catalog.movements[each(Title.allegro, Title.finale).word()].serial
  expect catalog.execute(:finish("adagio", parts_of(score.value, none), serial)) fails :requeued
  expect not catalog.movements["adagio"].is_done()
}

test "a name that's loaded again doesn't get its old serial number, even after a snapshot" {
  var catalog = Catalog {}
  score = score_of(1, [])
  _ = catalog.execute(:load("adagio", score))
  serial = catalog.movements["adagio"].serial
  _ = catalog.execute(:remove("adagio"))
  if each(true, false) { catalog = through_snapshot(catalog) }

  _ = catalog.execute(:load("adagio", score))
  expect catalog.execute(:finish("adagio", parts_of(score.value, none), serial)) fails :requeued
}

// ## Data from before scores could be revised
// That build wrote these bytes, having loaded the finale and the adagio, and finished the adagio.

const first_log = """
  c2eebf4666696e616c65829127c9dea102a5c04bdd83da2379a083da4141e0e062426331406245666c75746544686f726e
  c2eebf4661646167696f829127c9dea102a5c04bdd83da2379a083da4141e0e062426331406245666c75746544686f726e
  c2842d4661646167696f62a102a5c048d083da2379a083da4141e0e0c1a81a426331a102a5c048d083da2379a083da4141e0e0c12ad701
  """

const first_snapshot = """
  c20e2b4666696e616c656245666c75746544686f726e
  c14006c1ad0b82a5c04bdd83da2379a083da4141e0e06242633140
  c20e2b4661646167696f6245666c75746544686f726e
  c14006c1ad0b82a5c04bdd83da2379a083da4141e0e06242633140
  c14006c06c4a
  c14006c1501d82a5c048d083da2379a083da4141e0e0c1a81a426331
  c14006c06c4a
  c14006c1501d82a5c048d083da2379a083da4141e0e0c12ad701
  """

fn decode_lines<T: Bytes<bytes.Anywhere> + Owned>(text: Str) -> List<T> {
  text.lines().map(line => {
    encoded = codec.from_hex(line) else panic("each line is hex")
    bytes.try_decode<T>(encoded) else panic("can't read {line}")
  })
}

test "a log or a snapshot from before scores could be revised still opens" {
  var catalog = Catalog {}
  if each(true, false) {
    for command in decode_lines<Command>(first_log) { expect catalog.execute(command) succeeds }
  } else {
    for row in decode_lines<SnapshotRow>(first_snapshot) { catalog.restore(row) }
  }

  score = score_of(2, [DrawnBar { signs: Signs { mark: "A" }, notes: ["c1", none, none] }])
  expect catalog.listings() == [
    Listing { name: "finale", score },
    Listing { name: "adagio", score, parts: parts_of(score.value, none) },
  ]

  serial = catalog.movements["finale"].serial
  for players in [1, 2] {
    _ = catalog.execute(:revise("finale", score_of(players, [])))
  }

  expect catalog.execute(:revise("finale", score)).revision == 4
  expect catalog.execute(:finish("finale", parts_of(score.value, none), serial)) fails :requeued
}
