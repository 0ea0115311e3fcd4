test "a student is entered once, and a bee has room for sixty" {
  var bee = contest_of("a")
  bee.enter(["b", "a", "b"])
  expect bee.contestants == ["a", "b"]
  bee.enter(List.filled_by(58, i => "s{i}"))
  expect bee.enter(["z"]) fails e and e.message == "A bee has room for 60 contestants."
}

test "once the bee has begun, a newcomer owes makeup words, and nobody is taken off" {
  var bee = contest_of("a b")
  play_round(edit bee)
  bee.enter(["c"])
  expect bee.standing("c") == :making_up([1])
  expect bee.take_off("a") fails e and e.message.contains("has begun")
}
