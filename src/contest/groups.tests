fn listed(bee: Contest) -> List<Text> { bee.queue().map(group => group.student_ids.join(" ")) }

test "the round is cut afresh whenever the list or the size changes" {
  var bee = Contest { ..contest_of("a b c d e f g"), group_size: 3 }
  bee.begin_round(1)
  expect listed(bee) == ["a b c", "d e f", "g"]
  bee.withdraw("b")
  expect listed(bee) == ["a c d", "e f g"]
  bee.group_size = 2
  bee.call_to_board(bee.queue()[1])
  expect listed(bee) == ["a c", "f g"]
  bee.group_size = 60
  expect listed(bee) == ["a c f g"] and bee.at_board?.group.student_ids == ["d", "e"]
}

test "only a group that's listed can be called" {
  var bee = Contest { ..contest_of("a b c"), group_size: 2 }
  bee.begin_round(1)
  student_ids = ids_of(each("", "a", "b a", "a a", "b c", "a b c"))
  expect bee.call_to_board(Group { student_ids, round: 1 }) fails e
    and e.message.starts_with("The list has changed")
}

test "a swap is for the whole group, and takes no word that's listed for another" {
  var bee = with_group("a b c d e", size: 2)
  bee.swap_word("w0")
  expect bee.at_board
    == Reading { group: Group { student_ids: ["a", "b"], round: 1 }, word_id: "w3" }
}
