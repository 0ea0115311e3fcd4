test "one miss puts a student out, and the next round goes on without them" {
  var bee = contest_of("a b c")
  play_round(edit bee, missed_by: "b")
  expect bee.standing("b") == :out(1) and bee.remaining() == ["a", "c"]
  bee.begin_round(2)
  expect bee.queue().map(group => group.student_ids) == [["a"], ["c"]]
  expect bee.call_to_board(Group { student_ids: ["b"], round: 2 }) fails _
}

test "a round that everyone misses eliminates nobody, and brings nobody back" {
  var bee = contest_of("a b c")
  play_round(edit bee, missed_by: "c")
  play_round(edit bee, missed_by: "a b")
  expect bee.remaining() == ["a", "b"] and bee.standing("a") is :still_in
  play_round(edit bee, missed_by: "a")
  expect bee.remaining() == ["b"] and bee.standing("a") == :out(3)
}

test "a miss is only a risk until somebody is right" {
  var bee = contest_of("a b c")
  bee.begin_round(1)
  write(edit bee, "a", :wrong)
  expect bee.standing("a") is :at_risk
  write(edit bee, "c", :right)
  expect bee.standing("a") == :out(1)
}

test "a round can't begin early, twice, or with one student" {
  var bee = contest_of("a b")
  bee.begin_round(1)
  expect bee.begin_round(1) fails e and e.message == "Round 1 isn't the next round."
  write(edit bee, "a", :right)
  expect bee.begin_round(2) fails e and e.message == "Round 1 isn't over yet."
  write(edit bee, "b", :wrong)
  expect bee.begin_round(2) fails e and e.message.contains("at least two students")
}

test "a student who is called out of order gets the word that was listed for them" {
  var bee = contest_of("a b c", word_count: 2)
  bee.begin_round(1)
  expect bee.call_to_board(bee.queue()[2]) fails e and e.message.contains("Add more words")
  bee.call_to_board(bee.queue()[1])
  expect bee.at_board?.word_id == "w1" and bee.deck == ["w0"]
  expect bee.call_to_board(bee.queue()[0]) fails e and e.message.contains("at the board already")
}

test "a swapped word is spent, and can't be judged" {
  var bee = contest_of("a b", word_count: 3)
  bee.begin_round(1)
  bee.call_to_board(bee.queue()[0])
  bee.swap_word("w0")
  expect bee.at_board?.word_id == "w2" and bee.deck == ["w1"]
  expect bee.record("w0", any_word, marks_for("a", :wrong)) fails e
    and e.message.contains("no longer at the board")
  bee.swap_word("w2")
  expect bee.swap_word("w1") fails e and e.message.contains("no word left")
}

test "the latest verdict can be corrected until the bee moves on" {
  var bee = contest_of("a b")
  bee.begin_round(1)
  write(edit bee, "a", :right)
  bee.call_to_board(bee.queue()[0])
  expect bee.correct(0, :wrong) fails _
  bee.record("w1", any_word, marks_for("b", :wrong))
  expect bee.correct(each(-1, 0, 2), :wrong) fails _
  bee.correct(1, :right)
  expect bee.remaining() == ["a", "b"]
  bee.begin_round(2)
  expect bee.correct(1, :wrong) fails _
}

test "a student who has left can be withdrawn, but somebody always stays" {
  var bee = contest_of("a b c")
  bee.begin_round(1)
  bee.call_to_board(bee.queue()[0])
  bee.withdraw("a")
  expect bee.at_board is none and bee.standing("a") is :withdrawn
  bee.withdraw("b")
  expect bee.withdraw("c") fails e and e.message.contains("the last student")
}

test "the only student who was right can't be withdrawn" {
  var bee = contest_of("a b")
  bee.begin_round(1)
  write(edit bee, "a", :right)
  expect bee.withdraw("a") fails e and e.message.contains("due to write")
}

// ## Groups

test "a group's marks are taken in any order, if there's just one for each writer" {
  var bee = with_group("a b c d", size: 3)
  for students in ["", "a b", "a a b", "a b c c", "a b c d", "a b d"] {
    expect bee.record("w0", any_word, marks_for(students, :right)) fails e
      and e.message.starts_with("Give one mark to each student")
  }

  expect bee == with_group("a b c d", size: 3)
  bee.record("w0", any_word, marks_for("c", :wrong) + marks_for("b a", :right))
  expect bee.turns.map(it => (it.slot.student_id, it.verdict))
    == [("a", :right), ("b", :right), ("c", :wrong)]
}

test "any of the latest group's verdicts can be corrected, and none from before" {
  var bee = with_group("a b c d", size: 3)
  judge(edit bee, missed_by: "b c")
  _ = appeal_latest(edit bee, "b")
  expect [0, 1, 2].map(index => bee.can_correct(index)) == [true, false, true]
  write(edit bee, "d", :right)
  expect [0, 1, 2, 3].map(index => bee.can_correct(index)) == [false, false, false, true]
}

test "the others go on with their word when a writer is withdrawn, until none is left" {
  var bee = with_group("a b c", size: 2)
  bee.withdraw("a")
  expect bee.at_board == Reading { group: Group { student_ids: ["b"], round: 1 }, word_id: "w0" }
  bee.withdraw("b")
  expect bee.at_board is none and bee.turns.is_empty() and not bee.deck.has("w0")
}
