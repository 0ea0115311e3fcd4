// These tests break each rule in `State.rules` on purpose. The mutations never do, so nothing else
// would notice if a rule were weakened or removed.
import ./contest {
  Appeal, Group, Reading, appeal_latest, contest_of, denied, judge, marks_for, play_round, upheld,
  with_group, word_with, write,
}

// Li and Wang are teachers, and everyone else is a student.
fn tx_of(user_id: Str) -> saved_state.Tx {
  role: Role = if user_id is "li" | "wang" { :teacher } else { :student }
  saved_state.fake_tx(user_id, Moment.epoch(), role.rank())
}

fn rule_broken_in(take tx: saved_state.Tx, before: State, make_edit: fn(edit State)) -> Text? {
  var after = copy before
  make_edit(edit after)
  saved_state.run_rules(before, after, edit tx)
  tx.broken_rule.map(rule => "{rule.text()}")
}

fn broken_rule(before: State, user_id: Str, make_edit: fn(edit State)) -> Text? {
  rule_broken_in(tx_of(user_id), before, make_edit)
}

// Adds an account to the school that this change sees, and returns its id.
fn add_member(edit tx: saved_state.Tx, name: Str, role: Role) -> Text {
  id = members.add_account(edit tx, name, members.no_password(), database).id
  members.set_role(edit tx, id, role.rank(), members.allowed_by_app(), database)
  id
}

fn state_with(bee: Bee) -> State {
  var db = State {}
  db.bees.insert("bee", bee)
  db
}

fn is_allowed(user_id: Str, make_edit: fn(edit State)) -> Bool {
  broken_rule(state_with(bee_of("li")), user_id, make_edit) is none
}

fn bee_of(teacher_id: Str) -> Bee { Bee { title: "Form 2", teacher_id } }

test "a student sets no name but their own, as they join" {
  expect is_allowed("amina", db => db.names.put("amina", "Amina"))
  expect not is_allowed("baraka", db => db.names.put("amina", "Amina"))
  expect is_allowed("li", db => db.names.put("amina", "Amina"))

  var joined = State {}
  joined.names.put("amina", "Amina")
  expect broken_rule(joined, "amina", db => db.names.put("amina", "The champion")) is not none
}

test "a bee belongs to the teacher who set it up" {
  expect is_allowed("wang", db => db.bees.put("new", bee_of("wang")))
  expect not is_allowed("amina", db => db.bees.put("new", bee_of("amina")))
  expect not is_allowed("wang", db => db.bees.put("new", bee_of("li")))
  expect not is_allowed(each("li", "wang"), db => db.bees.put("bee", bee_of("wang")))
  expect not is_allowed("wang", db => db.bees.remove("bee"))
}

test "only its teacher changes a bee's words" {
  water = Private("bee", Word { characters: "水", pinyin: "shuǐ" })
  expect is_allowed("li", db => db.words.put(("bee", "w"), water))
  expect not is_allowed(each("wang", "amina"), db => db.words.put(("bee", "w"), water))
}

test "only a student is entered, or made the judge" {
  var tx = tx_of("li")
  (amina, wang) = (add_member(edit tx, "amina", :student), add_member(edit tx, "wang", :teacher))
  id = each(amina, wang, "li")
  seated = each(
    Bee { ..bee_of("li"), judge_id: id },
    Bee { ..bee_of("li"), contest: Contest { contestants: [id] } },
  )
  broken =
    rule_broken_in(tx, state_with(bee_of("li")), db => db.bees.put(each("bee", "new"), seated))
  expect broken == if id == amina { none } else { "only a student is entered, or made the judge" }
}

test "a teacher who is now a student can't change their bee" {
  before = state_with(bee_of("amina"))
  expect broken_rule(before, "amina", db => db.bees.remove("bee")) is not none
  renamed = Bee { ..bee_of("amina"), title: "Mine" }
  expect broken_rule(before, "amina", db => db.bees.put("bee", renamed)) is not none
}

// ## Rules about one bee, which Li teaches and Juma judges

// C went out on turn 2 in round 1, and B on turn 4 in round 2. That leaves A.
fn two_rounds() -> Contest {
  var bee = contest_of("a b c")
  play_round(edit bee, missed_by: "c")
  play_round(edit bee, missed_by: "b")
  bee
}

fn rule_against(user_id: Str, was: Contest, now: Contest) -> Text? {
  broken_rule(state_with_words(was), user_id, db => {
    _ = db.bees.update("bee", bee => { bee.contest = now })
  })
}

// Makes a change to a copy of a bee.
fn changed<E>(bee: Contest, change: fn(edit Contest) fails E) -> Contest {
  var now = copy bee
  change(edit now)
  now
}

// Round 2 has begun without C, and A is at the board.
fn mid_round() -> Contest {
  var bee = contest_of("a b c")
  play_round(edit bee, missed_by: "c")
  bee.begin_round(2)
  bee.call_to_board(bee.queue()[0])
  bee
}

test "only its teacher runs a bee" {
  (was, now) = each(
    (two_rounds(), Contest { ..two_rounds(), deck: [] }),
    (two_rounds(), Contest { ..two_rounds(), champion_ids: ["a"] }),
    (contest_of("a b c"), contest_of("a")),
    (mid_round(), Contest { ..mid_round(), group_size: 2 }),
    (contest_of("a b"), changed(contest_of("a b"), bee => bee.begin_round(1))),
    (mid_round(), changed(mid_round(), bee => bee.withdraw("b"))),
    (mid_round(), changed(mid_round(), bee => bee.swap_word("w3"))),
    (two_rounds(), changed(two_rounds(), bee => bee.stand_in("c"))),
  )
  expect rule_against("li", was, now) is none
  expect rule_against(each("a", "juma", "wang"), was, now) == "only its teacher runs a bee"
}

test "only the judge records a verdict" {
  var now = two_rounds()
  now.turns[4].verdict = :right
  expect rule_against("juma", two_rounds(), now) is none
  expect rule_against(each("b", "li"), two_rounds(), now) == "only the judge records a verdict"
}

test "a judge who is now a teacher can't record a verdict" {
  was = Bee { ..bee_of("li"), judge_id: "wang", contest: mid_round() }
  now = Bee { ..was, contest: changed(mid_round(), bee => judge(edit bee)) }

  expect broken_rule(state_with(was), "wang", db => db.bees.put("bee", now))
    == "only the judge records a verdict"
}

test "a student appeals only their own misses" {
  rule = "a student appeals only their own misses"
  var appealed = two_rounds(), contented = two_rounds()
  _ = appeal_latest(edit appealed, "b")
  expect rule_against("b", two_rounds(), appealed) is none
  expect rule_against("c", two_rounds(), appealed) == rule

  contented.turns[1].appeal = Appeal { ground: :other, note: "" }
  expect rule_against("b", two_rounds(), contented) == rule
}

test "no appeal is erased or rewritten" {
  var appealed = two_rounds()
  index = appeal_latest(edit appealed, "b")
  var now = copy appealed
  now.turns[index].appeal = each(
    none,
    some(Appeal { ground: :other, note: "" }),
    some(Appeal { ground: :variant_form, note: "I was wrong." }),
  )
  expect rule_against(each("b", "li"), appealed, now) == "no appeal is erased or rewritten"
}

test "only the teacher decides an appeal, and that's final" {
  var waiting = two_rounds()
  index = appeal_latest(edit waiting, "b")
  var won = copy waiting, lost = copy waiting
  won.decide(index, upheld)
  lost.decide(index, denied)

  rule = "only the teacher decides an appeal, and that's final"
  expect rule_against("li", waiting, won) is none
  expect rule_against(each("b", "juma", "wang"), waiting, won) == rule
  expect rule_against("li", won, lost) == rule
}

test "no turn is erased, and a finished bee never changes" {
  rule = "no turn is erased, and a finished bee never changes"
  expect rule_against("li", two_rounds(), Contest { ..two_rounds(), turns: [] }) == rule
  expect rule_against("li", Contest { ..two_rounds(), champion_ids: ["a"] }, two_rounds()) == rule
}

test "a new bee has nothing but its students and its group size" {
  rigged = Bee {
    ..bee_of("li"),
    contest: each(Contest { lineups: [[]] }, Contest { turns: two_rounds().turns }),
  }

  expect broken_rule(State {}, "li", db => db.bees.put("new", rigged))
    == "a new bee has nothing but its students and its group size"
}

test "no lineup, withdrawal or entry is undone" {
  was = changed(mid_round(), bee => bee.withdraw("b"))
  now = each(
    Contest { ..was, lineups: [["a", "b", "c"]] },
    Contest { ..was, lineups: [["a", "b", "c"], ["a", "b", "c"]] },
    Contest { ..was, lineups: [["a", "b"], ["a", "b"]] },
    Contest { ..was, withdrawn: [] },
    Contest { ..was, contestants: ["a", "b"] },
  )
  expect rule_against("li", was, now) == "no lineup, withdrawal or entry is undone"
}

fn with_round(bee: Contest, lineup: List<Text>) -> Contest {
  Contest { ..bee, lineups: bee.lineups + [lineup], is_verdict_fresh: false }
}

test "a round begins after the last, with those who are in" {
  over = changed(contest_of("a b c"), bee => play_round(edit bee, missed_by: "c"))
  expect rule_against("li", over, with_round(over, ["a", "b"])) is none

  owing = changed(over, bee => bee.enter(["late"]))
  var disputed = contest_of("a b")
  play_round(edit disputed, missed_by: "a b")
  _ = appeal_latest(edit disputed, "a")
  (was, now) = each(
    (over, with_round(over, ["a"])),
    (over, with_round(over, ["a", "b", "c"])),
    (over, with_round(over, ["a", "b", "stranger"])),
    (over, with_round(with_round(over, ["a", "b"]), ["a", "b"])),
    (owing, with_round(owing, ["a", "b", "late"])),
    (mid_round(), with_round(mid_round(), ["a", "b"])),
    (disputed, with_round(disputed, ["a", "b"])),
  )
  expect rule_against("li", was, now) == "a round begins after the last, with those who are in"
}

test "each student at the board gets one verdict, all at once" {
  rule = "each student at the board gets one verdict, all at once"
  judged = changed(mid_round(), bee => judge(edit bee))
  expect rule_against("juma", mid_round(), judged) is none

  unfair = each(
    changed(judged, bee => { bee.turns[3].slot.student_id = "b" }),
    changed(judged, bee => { bee.turns[3].slot.round = 1 }),
    changed(judged, bee => bee.turns.push(copy judged.turns[3])),
    Contest { ..judged, at_board: mid_round().at_board },
  )
  expect rule_against("juma", mid_round(), unfair) == rule
  expect rule_against("juma", Contest { ..mid_round(), at_board: none }, judged) == rule
}

const verdict_rule = "a verdict stands once it's appealed or the bee moves on"

test "the judge can't change a verdict that's old, appealed or no longer fresh" {
  (was, index) = each(
    (two_rounds(), 2),
    (changed(two_rounds(), bee => bee.appeal("b", 4, :other, "")), 4),
    (mid_round(), 2),
  )
  now = changed(was, bee => { bee.turns[index].verdict = :right })
  expect rule_against("juma", was, now) == verdict_rule
}

test "a verdict isn't made fresh again, or kept fresh after the next call or round" {
  over = changed(contest_of("a b"), bee => play_round(edit bee))
  begun = changed(over, bee => bee.begin_round(2))
  judged = changed(begun, bee => write(edit bee, "a", :right))
  called = changed(judged, bee => bee.call_to_board(bee.queue()[0]))
  (was, now) = each((begun, begun), (over, begun), (judged, called))
  expect rule_against("li", was, now) is none
  expect rule_against("li", was, Contest { ..now, is_verdict_fresh: true }) == verdict_rule
}

// ## Rules about a bee's words

fn state_with_words(bee: Contest) -> State {
  var db = state_with(Bee { ..bee_of("li"), judge_id: "juma", contest: bee })
  for i in 0..100 {
    db.words.put(("bee", "w{i}"), Private("bee", word_with("w{i}")))
  }

  db
}

const fire = Word { characters: "火", pinyin: "huǒ" }

test "only an unused word is read, and none is unused again" {
  was = mid_round()
  expect rule_against("li", was, changed(was, bee => bee.deck.push("new"))) is none

  now = each(
    changed(was, bee => bee.deck.push("w0")),
    changed(was, bee => bee.deck.push("w3")),
    Contest { ..was, at_board: was.at_board.map(it => Reading { ..it, word_id: "w0" }) },
    Contest {
      ..was,
      at_board: was.at_board.map(it => Reading {
        ..it,
        group: Group { student_ids: ["b"], round: 2 },
      }),
    },
  )
  expect rule_against("li", was, now) == "only an unused word is read, and none is unused again"
}

test "the class is shown the word that was at the board" {
  leaked = changed(mid_round(), bee => bee.record("w3", word_with("w4"), marks_for("a", :right)))
  expect rule_against("juma", mid_round(), leaked)
    == "the class is shown the word that was at the board"
}

test "no used word changes, nor any of a finished bee's" {
  rule = "no used word changes, nor any of a finished bee's"
  (running, used) = (state_with_words(mid_round()), each("w0", "w3"))
  expect broken_rule(running, "li", db => db.words.put(("bee", "w5"), Private("bee", fire))) is none
  expect broken_rule(running, "li", db => db.words.put(("bee", used), Private("bee", fire))) == rule
  expect broken_rule(running, "li", db => db.words.remove(("bee", used))) == rule

  (finished, unused) =
    (state_with_words(Contest { ..two_rounds(), champion_ids: ["a"] }), each("w9", "new"))
  expect broken_rule(finished, "li", db => db.words.put(("bee", unused), Private("bee", fire)))
    == rule
}

test "no word is read twice" {
  repeated = changed(two_rounds(), bee => { bee.turns[4].word = word_with("w0") })
  (was, now) = each(
    (mid_round(), changed(mid_round(), bee => bee.deck.push("w4"))),
    (
      mid_round(),
      Contest {
        ..mid_round(),
        at_board: mid_round().at_board.map(it => Reading { ..it, word_id: "w4" }),
      },
    ),
    (repeated, Contest { ..repeated, deck: [] }),
  )
  expect rule_against("li", was, now) == "no word is read twice"
}

// ## Rules about how a bee ends, and who judges it

test "somebody is always left in" {
  expect rule_against("li", two_rounds(), Contest { ..two_rounds(), withdrawn: ["a"] })
    == "somebody is always left in"
}

fn can_crown(bee: Contest, student_id: Str) -> Bool {
  rule_against("li", bee, Contest { ..bee, champion_ids: [student_id] }) is none
}

test "the champion is the last one in, with nothing outstanding" {
  var bee = two_rounds()
  expect can_crown(bee, "a") and not can_crown(bee, "b") and not can_crown(bee, "nobody")
  index = appeal_latest(edit bee, "c")
  expect not can_crown(bee, "a")
  bee.decide(index, upheld)
  expect not can_crown(bee, "a") and not can_crown(Contest { ..bee, withdrawn: ["a"] }, "c")
  write(edit bee, "c", :wrong)
  expect can_crown(bee, "a")
}

fn can_share(bee: Contest, students: Str) -> Bool {
  rule_against("li", bee, Contest { ..bee, champion_ids: contest.ids_of(students) }) is none
}

test "joint champions are just those who are in, in order, with nothing outstanding" {
  var bee = contest_of("a b c d")
  expect not can_share(bee, "a b c d") and not can_share(mid_round(), "a b")
  play_round(edit bee, missed_by: "d")
  expect can_share(bee, "a b c")
  expect not can_share(bee, each("a", "a b", "a b c d", "b a c", "a b c c"))

  play_round(edit bee)
  index = appeal_latest(edit bee, "d")
  expect not can_share(bee, "a b c")
  bee.decide(index, upheld)
  expect not can_share(bee, "a b c") and not can_share(bee, "a b c d")
  write(edit bee, "d", :right)
  expect can_share(bee, "a b c d")
}

test "once the title is shared, the bee never changes" {
  running = changed(contest_of("a b c"), bee => play_round(edit bee, missed_by: "c"))
  was = Contest { ..running, champion_ids: ["a", "b"] }
  expect rule_against("li", was, each(running, Contest { ..was, group_size: 2 }))
    == "no turn is erased, and a finished bee never changes"
}

test "the last one in isn't champion before the bee begins, or until the round is over" {
  expect not can_crown(contest_of("a"), "a")

  var bee = contest_of("a b")
  bee.begin_round(1)
  bee.withdraw("b")
  expect not can_crown(bee, "a")
  bee.call_to_board(bee.queue()[0])
  reading = copy bee.at_board
  judge(edit bee)
  expect can_crown(bee, "a") and not can_crown(Contest { ..bee, at_board: reading }, "a")
}

test "the judge isn't competing" {
  var tx = tx_of("li")
  juma = add_member(edit tx, "juma", :student)
  was = Bee { ..bee_of("li"), judge_id: juma }
  now = Bee { ..was, contest: Contest { contestants: [juma] } }
  expect rule_broken_in(tx, state_with(was), db => db.bees.put("bee", now))
    == "the judge isn't competing"
}

test "a contestant who is made the judge is recorded as a stand-in" {
  var tx = tx_of("li")
  id = add_member(edit tx, "amina", :student)
  was = Bee {
    ..bee_of("li"),
    contest: changed(contest_of("a {id}"), bee => play_round(edit bee, missed_by: id)),
  }

  is_recorded = each(true, false)
  now = Bee {
    ..was,
    judge_id: id,
    contest: if is_recorded { changed(was.contest, bee => bee.stand_in(id)) } else { was.contest },
  }

  expect rule_broken_in(tx, state_with(was), db => db.bees.put("bee", now))
    == if is_recorded { none } else { "the judge isn't competing" }
}

fn with_stand_in(bee: Contest, student_id: Str) -> Contest {
  Contest { ..bee, stand_ins: [student_id], is_verdict_fresh: false }
}

test "only a finished contestant judges, and they never appeal again" {
  seated = with_stand_in(two_rounds(), "b")
  appealed = changed(two_rounds(), bee => bee.appeal("b", 4, :other, ""))
  (user_id, was, now) = each(
    ("li", two_rounds(), with_stand_in(two_rounds(), "a")),
    ("li", appealed, with_stand_in(appealed, "b")),
    ("li", two_rounds(), Contest { ..seated, is_verdict_fresh: true }),
    ("li", seated, Contest { ..seated, stand_ins: [] }),
    ("b", seated, with_stand_in(appealed, "b")),
  )
  expect rule_against(user_id, was, now)
    == "only a finished contestant judges, and they never appeal again"
}

test "a stand-in judge stays out" {
  seated = with_stand_in(two_rounds(), "b")
  reading = Reading { group: Group { student_ids: ["b"], round: 2 }, word_id: "w5" }
  called = Contest { ..seated, at_board: reading, deck: seated.deck[1..] }
  expect rule_against("li", seated, called) == "a stand-in judge stays out"

  unsettled = Contest { ..seated, is_verdict_fresh: true }
  corrected = changed(unsettled, bee => bee.correct(4, :right))
  expect rule_against("juma", unsettled, corrected) == "a stand-in judge stays out"
}

// ## The same rules, for a group

// A, B and C are writing "w0", and D is waiting.
fn trio() -> Contest { with_group("a b c d", size: 3) }

fn judged_trio() -> Contest { changed(trio(), bee => judge(edit bee, missed_by: "b")) }

test "a group's verdicts are saved together, one for each writer" {
  judged = judged_trio()
  expect rule_against("juma", trio(), judged) is none

  unfair = each(
    Contest { ..judged, turns: judged.turns[..2] },
    changed(judged, bee => { bee.turns[2].slot.student_id = "a" }),
    changed(judged, bee => { bee.turns[2].slot.student_id = "d" }),
    changed(judged, bee => { bee.turns[2].place_in_group = 0 }),
  )
  expect rule_against("juma", trio(), unfair)
    == "each student at the board gets one verdict, all at once"
  expect rule_against("juma", trio(), changed(judged, bee => { bee.turns[2].word = fire }))
    == "the class is shown the word that was at the board"
}

test "only the latest group's verdicts can change, and no turn can be moved into that group" {
  first_corrected = changed(judged_trio(), bee => bee.correct(0, :wrong))
  expect rule_against("juma", judged_trio(), first_corrected) is none

  later = changed(judged_trio(), bee => write(edit bee, "d", :right))
  expect rule_against("juma", later, changed(later, bee => { bee.turns[2].verdict = :wrong }))
    == verdict_rule
  expect rule_against("juma", later, changed(later, bee => { bee.turns[3].place_in_group = 3 }))
    == "no turn is erased, and a finished bee never changes"
}

test "nobody joins a group at the board, or leaves it unless they're withdrawn" {
  expect rule_against("li", trio(), changed(trio(), bee => bee.withdraw("b"))) is none
  expect rule_against("li", trio(), with_group("a b c d", size: each(2, 4)))
    == "only an unused word is read, and none is unused again"
}

test "a group has one word, which no other group has" {
  later = changed(judged_trio(), bee => write(edit bee, "d", :right))
  was = each(
    changed(later, bee => { bee.turns[3].word = word_with("w0") }),
    changed(later, bee => { bee.turns[2].word = word_with("w1") }),
  )
  expect rule_against("li", was, Contest { ..was, deck: [] }) == "no word is read twice"
}
