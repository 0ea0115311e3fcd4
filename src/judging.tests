import test_tabs { css }
import server/scenarios { wait }
import ./classroom {
  answer_id, board_of, call_up, latest_of, names_at_board, new_classroom, play_round, write,
}
import ./desk
import ./main { play }

with scenarios

test "the judge sees the answer first, and the class sees it once it's judged" with test_tabs {
  play(() => {
    room = new_classroom()
    (judge, amina) =
      (room.judge.client.open_tab("/bees/{room.id}"), room.amina.client.open_tab("/bees/{room.id}"))
    room.teacher.send(Server.desk.begin_round(room.id, 1))
    call_up(room, "amina")
    wait(3s)
    expect judge.texts(css(".square")) == ["一"] and judge.is_visible("Also accepted: 壹")
    expect amina.is_visible("It's your turn. Go to the board, and listen.")
    expect not amina.received_text().contains("一") and not amina.is_visible("Right")

    judge.click("Wrong")
    wait(3s)
    expect amina.texts(css(".square")) == ["一"] and amina.texts(css(".verdict")) == ["Wrong"]
    expect amina.is_visible("You missed. You stay in only if everyone misses this round.")

    judge.click("Change it to right")
    wait(3s)
    expect amina.is_visible("You're still in.") and amina.texts(css(".verdict")) == ["Right"]
    expect not judge.received_text().contains("二")
  })
}

test "a student follows who remains, and is told when everyone has missed" with test_tabs {
  play(() => {
    room = new_classroom()
    play_round(room, missed_by: ["baraka"])
    play_round(room, missed_by: ["amina", "chege"])
    tab = room.baraka.client.open_tab("/bees/{room.id}")
    expect tab.is_visible("Round 2 · 2 of 3 left") and tab.is_visible("You went out in round 1.")
    expect tab.texts(css(".standings h2")) == ["Still in (2)", "Out (1)"]
    expect tab.texts(css(".remaining strong")) == ["amina", "chege"]
    expect tab.texts(css(".gone strong, .gone small")) == ["baraka", "Out in round 1"]
    expect tab.is_visible("Everyone missed in round 2, so it puts nobody out.")
  })
}

test "a verdict is recorded once, whatever the network does" with test_tabs {
  play(() => {
    room = new_classroom()
    room.teacher.send(Server.desk.begin_round(room.id, 1))
    call_up(room, "amina")
    tab = room.judge.client.open_tab("/bees/{room.id}")
    tab.set_network(each(:lost_request(1), :lost_reply(1), :repeat(5s)))
    tab.click("Right")
    wait(45s)
    expect latest_of(room)?.index == 0 and tab.is_visible("Change it to wrong")
  })
}

test "a verdict that arrives after its word was swapped isn't applied to the new word"
    with test_tabs {
  play(() => {
    room = new_classroom()
    room.teacher.send(Server.desk.begin_round(room.id, 1))
    call_up(room, "amina")
    tab = room.judge.client.open_tab("/bees/{room.id}")
    tab.set_network(:late_request(2s))
    tab.click("Wrong")
    room.teacher.send(Server.desk.swap_word(room.id, answer_id(room)))
    wait(6s)
    expect tab.has_text(css("body"), "That word is no longer at the board.")
    expect names_at_board(room) == ["amina"]
  })
}
