// C missed in round 1, and A and B have played two more rounds.
fn after_three_rounds() -> Contest {
  var bee = contest_of("a b c")
  play_round(edit bee, missed_by: "c")
  play_round(edit bee)
  play_round(edit bee)
  bee
}

test "an upheld appeal brings a student back once they've made up the missed rounds" {
  var bee = after_three_rounds()
  appeal_and_win(edit bee, "c")
  expect bee.standing("c") == :making_up([2, 3])
  expect bee.call_to_board(bee.queue()[1]) fails e and e.message.contains("earlier makeup word")
  write(edit bee, "c", :right)
  expect bee.standing("c") == :making_up([3])
  write(edit bee, "c", :right)
  bee.begin_round(4)
  expect bee.yet_to_write() == ["a", "b", "c"]
}

test "a student stays out while their appeal waits, and for good if it's denied" {
  var bee = after_three_rounds()
  index = appeal_latest(edit bee, "c")
  expect bee.standing("c") == :out(1)
  bee.decide(index, denied)
  expect bee.standing("c") == :out(1) and bee.queue().is_empty()
  expect bee.decide(index, upheld) fails e and e.message.contains("decided already")
  expect appeal_latest(edit bee, "c") fails e and e.message.contains("appealed that word already")
}

test "only a student's own miss can be appealed, and only an appeal can be decided" {
  var bee = after_three_rounds()
  expect bee.appeal("a", 2, :other, "") fails e and e.message.contains("your own words")
  expect bee.appeal("a", 0, :other, "") fails e and e.message.contains("marked right")
  expect bee.appeal("a", each(-1, 7), :other, "") fails e and e.kind is :not_found
  expect bee.decide(2, upheld) fails e and e.kind is :not_found
}

test "a missed makeup word puts a student out, and can be appealed in its turn" {
  var bee = after_three_rounds()
  appeal_and_win(edit bee, "c")
  write(edit bee, "c", :wrong)
  expect bee.standing("c") == :out(2) and bee.queue().is_empty()
  appeal_and_win(edit bee, "c")
  expect bee.standing("c") == :making_up([3])
}

test "an appeal that's upheld before the next round leaves nothing to make up" {
  var bee = contest_of("a b")
  play_round(edit bee, missed_by: "b")
  appeal_and_win(edit bee, "b")
  expect bee.standing("b") is :still_in
}

test "a round that begins meanwhile is owed too, unless everyone misses it" {
  var bee = after_three_rounds()
  appeal_and_win(edit bee, "c")
  bee.begin_round(4)
  write(edit bee, "c", :right)
  write(edit bee, "c", :right)
  write(edit bee, "a", :wrong)
  expect bee.call_to_board(bee.queue()[0]) fails e and e.message.contains("gets round 4 right")

  verdict = each(Verdict.right, Verdict.wrong)
  write(edit bee, "b", verdict)
  expect bee.standing("c") == if verdict is :right { :making_up([4]) } else { :still_in }
}

test "when everyone is marked wrong, an appeal is decided before the next round" {
  var bee = contest_of("a b c")
  play_round(edit bee, missed_by: "a b c")
  index = appeal_latest(edit bee, "a")
  expect bee.begin_round(2) fails e and e.message.contains("Decide the appeals from round 1")
  bee.decide(index, upheld)
  expect bee.remaining() == ["a"]
  appeal_and_win(edit bee, "c")
  expect bee.remaining() == ["a", "c"]
}

test "a miss that was forgiven can't be appealed later to put the others out" {
  var bee = contest_of("a b")
  play_round(edit bee, missed_by: "a b")
  bee.begin_round(2)
  expect appeal_latest(edit bee, "a") fails e and e.message.contains("didn't put you out")
}

test "the judge can't settle an appeal by correcting the verdict" {
  var bee = contest_of("a b")
  play_round(edit bee, missed_by: "b")
  index = appeal_latest(edit bee, "b")
  expect bee.correct(index, :right) fails _
}
