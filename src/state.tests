// These tests break each rule in `State.rules` on purpose. The mutations never do, so nothing else
// would notice if a rule were weakened or removed.
import ./contest { Slot, appeal_latest, contest_of, denied, play_round, upheld, write }

// Li and Wang are teachers, and everyone else is a student.
fn broken_rule(before: State, user_id: Str, make_edit: fn(edit State)) -> Text? {
  role: Role = if user_id is "li" | "wang" { :teacher } else { :student }
  var after = copy before, tx = saved_state.fake_tx(user_id, Moment.epoch(), role.rank())
  make_edit(edit after)
  saved_state.run_rules(before, after, edit tx)
  tx.broken_rule.map(rule => "{rule.text()}")
}

fn is_allowed(user_id: Str, make_edit: fn(edit State)) -> Bool {
  var before = State {}
  before.bees.insert("bee", bee_of("li"))
  broken_rule(before, user_id, make_edit) is none
}

fn bee_of(teacher_id: Str) -> Bee { Bee { title: "Form 2", teacher_id } }

test "only a teacher can set someone else's name" {
  expect is_allowed("amina", db => db.names.put("amina", "Amina"))
  expect not is_allowed("baraka", db => db.names.put("amina", "Amina"))
  expect is_allowed("li", db => db.names.put("amina", "Amina"))
}

test "a bee belongs to the teacher who set it up" {
  expect is_allowed("wang", db => db.bees.put("new", bee_of("wang")))
  expect not is_allowed("amina", db => db.bees.put("new", bee_of("amina")))
  expect not is_allowed("wang", db => db.bees.put("new", bee_of("li")))
  expect not is_allowed(each("li", "wang"), db => db.bees.put("bee", bee_of("wang")))
  expect not is_allowed("wang", db => db.bees.remove("bee"))
}

test "only its teacher changes a bee's words" {
  water = Private("bee", Word { characters: "水", pinyin: "shuǐ" })
  expect is_allowed("li", db => db.words.put(("bee", "w"), water))
  expect not is_allowed(each("wang", "amina"), db => db.words.put(("bee", "w"), water))
}

// ## Rules about one bee, which Li teaches and Juma judges

// C went out on turn 2 in round 1, and B on turn 4 in round 2. That leaves A.
fn two_rounds() -> Contest {
  var bee = contest_of("a b c")
  play_round(edit bee, missed_by: "c")
  play_round(edit bee, missed_by: "b")
  bee
}

fn rule_against(user_id: Str, was: Contest, now: Contest) -> Text? {
  var before = State {}
  before.bees.insert("bee", Bee { ..bee_of("li"), judge_id: "juma", contest: was })
  broken_rule(before, user_id, db => {
    _ = db.bees.update("bee", bee => { bee.contest = now })
  })
}

test "only its teacher runs a bee" {
  was = two_rounds()
  now = each(
    Contest { ..was, deck: [] },
    Contest { ..was, contestants: ["a"] },
    Contest { ..was, withdrawn: ["b"] },
    Contest { ..was, lineups: [] },
    Contest { ..was, champion_id: "a" },
    Contest {
      ..was,
      at_board: contest.Reading { slot: Slot { student_id: "a", round: 2 }, word_id: "w9" },
    },
  )
  expect rule_against("li", was, now) is none
  expect rule_against(each("a", "juma", "wang"), was, now) == "only its teacher runs a bee"
}

test "only the judge records a verdict" {
  var now = two_rounds()
  now.turns[4].verdict = :right
  expect rule_against("juma", two_rounds(), now) is none
  expect rule_against(each("b", "li"), two_rounds(), now) == "only the judge records a verdict"
}

test "a student appeals only their own words, and nobody makes an appeal vanish" {
  var appealed = two_rounds()
  _ = appeal_latest(edit appealed, "b")
  expect rule_against("b", two_rounds(), appealed) is none
  expect rule_against("c", two_rounds(), appealed) == "a student appeals only their own words"
  expect rule_against("li", appealed, two_rounds()) == "a student appeals only their own words"
}

test "only the teacher decides an appeal, and that's final" {
  var waiting = two_rounds()
  index = appeal_latest(edit waiting, "b")
  var won = copy waiting, lost = copy waiting
  won.decide(index, upheld)
  lost.decide(index, denied)

  rule = "only the teacher decides an appeal, and that's final"
  expect rule_against("li", waiting, won) is none
  expect rule_against(each("b", "juma", "wang"), waiting, won) == rule
  expect rule_against("li", won, lost) == rule
}

test "no turn is erased, and a finished bee never changes" {
  rule = "no turn is erased, and a finished bee never changes"
  expect rule_against("li", two_rounds(), Contest { ..two_rounds(), turns: [] }) == rule
  expect rule_against("li", Contest { ..two_rounds(), champion_id: "a" }, two_rounds()) == rule
}

fn can_crown(bee: Contest, student_id: Str) -> Bool {
  rule_against("li", bee, Contest { ..bee, champion_id: student_id }) is none
}

test "the champion is the last one in, with nothing outstanding" {
  var bee = two_rounds()
  expect can_crown(bee, "a") and not can_crown(bee, "b") and not can_crown(bee, "nobody")
  index = appeal_latest(edit bee, "c")
  expect not can_crown(bee, "a")
  bee.decide(index, upheld)
  expect not can_crown(bee, "a") and not can_crown(Contest { ..bee, withdrawn: ["a"] }, "c")
  write(edit bee, "c", :wrong)
  expect can_crown(bee, "a")
}

test "the judge isn't competing" {
  expect rule_against("li", contest_of("a"), contest_of("a juma")) == "the judge isn't competing"
}
