// What a bee calls its people. Nothing here is saved: a number comes from the list of contestants,
// which only grows once the bee has begun.
import unicode
import ../share/direction
import ./account { name_of }
import ./state { Bee, State }

pub type Names { by_id: Map<Text, Text> }

pub fn Names.in_bee(db: State, bee: Bee) -> Names {
  var by_id = Map<Text, Text>()
  for id in bee.people() { by_id[id] = name_of(db, id) }
  contestants = bee.contest.contestants
  for place, name in told_apart(contestants.map(id => by_id[id])) {
    by_id[contestants[place]] = name
  }

  Names { by_id }
}

// The id has to be that of someone with a seat in the bee.
pub fn Names.of(self, id: Str) -> Text { @by_id[id] }

// Numbers the names that read the same, in their order.
fn told_apart(names: [Text]) -> List<Text> {
  claim result.size == names.size
  claim every i, name in result {
    every j, other in result { i == j or reading(name) != reading(other) }
  }

  // A student may have joined as "Brian (2)". Then that name needs a number too, in the next pass.
  typed = names.map(name => reading(name))
  var shown = names.map(name => copy name), readings = copy typed
  for _ in 0..=names.size {
    invariant readings == shown.map(name => reading(name)) and shown.size == names.size

    if Set.of(readings).size == readings.size { return shown }
    is_repeated = readings.map(one => readings.count(other => other == one) > 1)
    for place, name in names {
      if not is_repeated[place] { continue }
      number = typed[..=place].count(it => it == typed[place])
      shown[place] = direction.contained("{name} ({number})")
      readings[place] = reading(shown[place])
    }
  }

  panic("two numbered names never read the same, so each pass numbers another")
}

// Two names read the same if this is the same for both.
fn reading(name: Str) -> Text {
  seen = unicode.split_where(unicode.nfkd(name), is_unseen).join("")
  unicode.nfkd(unicode.fold_full(seen))
}

// U+2800 is a Braille cell with no dots.
fn is_unseen(letter: Char) -> Bool {
  letter.is_space()
    or letter == '\u{2800}'
    or unicode.is_default_ignorable(letter)
    or unicode.category(letter) is :control | :format
}
