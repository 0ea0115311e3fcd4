// What a bee calls its people. Nothing here is saved: a number comes from the list of contestants,
// which only grows once the bee has begun.
import unicode
import ../share/direction
import ./account { name_of }
import ./state { Bee, State }

pub type Names { by_id: Map<Text, Text> }

pub fn Names.in_bee(db: State, bee: Bee) -> Names {
  var by_id = Map<Text, Text>()
  for id in bee.people() { by_id[id] = name_of(db, id) }
  contestants = bee.contest.contestants
  for place, name in told_apart(contestants.map(id => by_id[id])) {
    by_id[contestants[place]] = name
  }

  Names { by_id }
}

// The id has to be that of someone with a seat in the bee.
pub fn Names.of(self, id: Str) -> Text { @by_id[id] }

// Numbers the names that read the same, in their order.
fn told_apart(names: [Text]) -> List<Text> {
  claim result.size == names.size
  claim every i, name in result {
    every j, other in result { i == j or key_of(name) != key_of(other) }
  }

  // A student may have joined as "Brian (2)". Then that name needs a number too, in the next pass.
  own_keys = names.map(name => key_of(name))
  var shown = names.map(name => copy name), keys = copy own_keys
  for _ in 0..=names.size {
    invariant keys == shown.map(name => key_of(name)) and shown.size == names.size

    if Set.of(keys).size == keys.size { return shown }
    is_repeated = keys.map(one => keys.count(other => other == one) > 1)
    for place, name in names {
      if not is_repeated[place] { continue }
      number = own_keys[..=place].count(it => it == own_keys[place])
      shown[place] = direction.contained("{name} ({number})")
      keys[place] = key_of(shown[place])
    }
  }

  panic("two numbered names never read the same, so each pass numbers another")
}

// Two names read the same if they have the same key.
fn key_of(name: Str) -> Text {
  seen = unicode.split_where(unicode.nfkd(name), is_ignored_in_name).join("")
  unicode.nfkd(unicode.fold_full(seen))
}

// These leave no ink. U+2800 is a Braille cell with no dots.
fn is_ignored_in_name(letter: Char) -> Bool {
  letter.is_space()
    or letter == '\u{2800}'
    or unicode.is_default_ignorable(letter)
    or unicode.category(letter) is :control | :format
}
