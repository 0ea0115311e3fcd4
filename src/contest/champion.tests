test "the champion is the last student in, once the round is over" {
  var bee = contest_of("a b c")
  expect bee.name_champion("a") fails e and e.message == "The bee hasn't begun."
  play_round(edit bee, missed_by: "c")
  expect bee.name_champion("a") fails e and e.message == "More than one student is still in."
  bee.begin_round(2)
  bee.withdraw("b")
  expect bee.name_champion("a") fails e and e.message == "Round 2 isn't over yet."
  write(edit bee, "a", :right)
  expect bee.name_champion("c") fails e and e.message == "They aren't the last student in."
  bee.name_champion("a")
  expect bee.champion_ids == ["a"]
}

test "no champion is named while an appeal or a makeup word is outstanding" {
  var bee = contest_of("a b c")
  play_round(edit bee, missed_by: "c")
  play_round(edit bee, missed_by: "b")
  index = appeal_latest(edit bee, "c")
  expect bee.name_champion("a") fails e and e.message.contains("while an appeal is waiting")
  bee.decide(index, upheld)
  expect bee.name_champion("a") fails e and e.message.contains("while a makeup word is owed")
  bee.call_to_board(bee.queue()[0])
  expect bee.name_champion("a") fails e and e.message.contains("while a makeup word is owed")
  bee.record("w5", any_word, marks_for("c", :wrong))
  bee.name_champion("a")
}

// ## Sharing the title

fn refusal_to_share(bee: Contest, students: Str) -> Text? {
  var ended = copy bee
  ended.share_title(ids_of(students)) catch refusal {
    expect ended == bee
    return "{refusal.message}"
  }

  expect ended == Contest { ..bee, champion_ids: ids_of(students) }
  none
}

test "the title is shared by all who are in, in their listed order, and nobody else" {
  var bee = contest_of("d b a c")
  play_round(edit bee, missed_by: "b")
  expect refusal_to_share(bee, "d a c") is none
  expect refusal_to_share(bee, each("", "d", "d a", "d b a c", "a c d", "d a c c", "d a stranger"))
    == "The students who are still in have changed, so look again."
}

test "the title isn't shared while an appeal or a makeup word is outstanding" {
  var bee = contest_of("a b c")
  play_round(edit bee, missed_by: "c")
  play_round(edit bee)
  index = appeal_latest(edit bee, "c")
  expect refusal_to_share(bee, "a b") == "No champion can be named while an appeal is waiting."
  bee.decide(index, upheld)
  owed = "No champion can be named while a makeup word is owed."
  expect refusal_to_share(bee, "a b c") == owed
  bee.call_to_board(bee.queue()[0])
  expect refusal_to_share(bee, "a b c") == owed

  (missed_by, champions) = each(("", "a b c"), ("c", "a b"))
  judge(edit bee, missed_by: missed_by)
  expect refusal_to_share(bee, champions) is none
}

test "a latecomer shares the title only once they owe nothing" {
  var bee = contest_of("a b")
  (missed_by, refusal) =
    each(("a b", none), ("", some("No champion can be named while a makeup word is owed.")))
  play_round(edit bee, missed_by: missed_by)
  bee.enter(["late"])
  expect refusal_to_share(bee, "a b late") == refusal
}
