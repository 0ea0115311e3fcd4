test "the champion is the last student in, once the round is over" {
  var bee = contest_of("a b c")
  expect bee.name_champion("a") fails e and e.message == "The bee hasn't begun."
  play_round(edit bee, missed_by: "c")
  expect bee.name_champion("a") fails e and e.message == "More than one student is still in."
  bee.begin_round(2)
  bee.withdraw("b")
  expect bee.name_champion("a") fails e and e.message == "Round 2 isn't over yet."
  write(edit bee, "a", :right)
  expect bee.name_champion("c") fails e and e.message == "They aren't the last student in."
  bee.name_champion("a")
  expect bee.champion_ids == ["a"]
}

test "no champion is named while an appeal or a makeup word is outstanding" {
  var bee = contest_of("a b c")
  play_round(edit bee, missed_by: "c")
  play_round(edit bee, missed_by: "b")
  index = appeal_latest(edit bee, "c")
  expect bee.name_champion("a") fails e and e.message.contains("while an appeal is waiting")
  bee.decide(index, upheld)
  expect bee.name_champion("a") fails e and e.message.contains("while a makeup word is owed")
  bee.call_to_board(bee.queue()[0])
  expect bee.name_champion("a") fails e and e.message.contains("while a makeup word is owed")
  bee.record("w5", any_word, marks_for("c", :wrong))
  bee.name_champion("a")
}
