// These tests break each rule in `State.rules` on purpose. The mutations never do, so nothing else
// would notice if a rule were weakened or removed.

// Li and Wang are teachers, and everyone else is a student.
fn broken_rule(before: State, user_id: Str, make_edit: fn(edit State)) -> Text? {
  role: Role = if user_id is "li" | "wang" { :teacher } else { :student }
  var after = copy before, tx = saved_state.fake_tx(user_id, Moment.epoch(), role.rank())
  make_edit(edit after)
  saved_state.run_rules(before, after, edit tx)
  tx.broken_rule.map(rule => "{rule.text()}")
}

fn is_allowed(user_id: Str, make_edit: fn(edit State)) -> Bool {
  var before = State {}
  before.bees.insert("bee", bee_of("li"))
  broken_rule(before, user_id, make_edit) is none
}

fn bee_of(teacher_id: Str) -> Bee { Bee { title: "Form 2", teacher_id } }

test "only a teacher can set someone else's name" {
  expect is_allowed("amina", db => db.names.put("amina", "Amina"))
  expect not is_allowed("baraka", db => db.names.put("amina", "Amina"))
  expect is_allowed("li", db => db.names.put("amina", "Amina"))
}

test "a bee belongs to the teacher who set it up" {
  expect is_allowed("wang", db => db.bees.put("new", bee_of("wang")))
  expect not is_allowed("amina", db => db.bees.put("new", bee_of("amina")))
  expect not is_allowed("wang", db => db.bees.put("new", bee_of("li")))
  expect not is_allowed(each("li", "wang"), db => db.bees.put("bee", bee_of("wang")))
  expect not is_allowed("wang", db => db.bees.remove("bee"))
}

test "only its teacher changes a bee's words" {
  water = Private("bee", Word { characters: "水", pinyin: "shuǐ" })
  expect is_allowed("li", db => db.words.put(("bee", "w"), water))
  expect not is_allowed(each("wang", "amina"), db => db.words.put(("bee", "w"), water))
}
