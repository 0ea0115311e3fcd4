// Groups who write the same word at once, on each person's page.
import test_tabs { BrowserTab, css }
import server/scenarios { wait }
import ./appeals
import ./classroom {
  Classroom, answer_id, board_of, call_up, class_of_five, hand_in, large_class, listed,
  names_at_board, new_classroom, set_size, standings, verdicts,
}
import ./desk
import ./main { play }

with scenarios

// ## The teacher

fn type_size(tab: BrowserTab, size: Int) {
  tab.type("Writers at a time", "{size}")
  tab.click("Set")
}

test "the teacher sets the size, and calls any group with the word that's listed" with test_tabs {
  play(() => {
    (room, _, _) = class_of_five(1)
    tab = room.teacher.open_tab("/bees/{room.id}")
    expect tab.value("Writers at a time") == "1"
    for size in [0, 61] {
      type_size(tab, size)
      expect tab.has_text(css(".group-size"), "Choose from 1 to 60 writers.")
    }

    type_size(tab, 2)
    expect tab.texts(css(".this-round strong, .this-round .hanzi"))
      == ["amina", "baraka", "一", "chege", "dalia", "二", "eshe", "三"]
    tab.click("Call chege and dalia for round 1")
    expect tab.texts(css(".square")) == ["二"] and names_at_board(room) == ["chege", "dalia"]
    hand_in(room)

    wait(3s)
    tab.click("Withdraw baraka")
    tab.click("Withdraw")
    tab.click("Call amina and eshe to the board")
    tab.click("Withdraw amina")
    tab.click("Withdraw")
    expect tab.texts(css(".square")) == ["一"] and names_at_board(room) == ["eshe"]
  })
}

test "the teacher is asked before the misses of every group are forgiven" with test_tabs {
  play(() => {
    (room, _, _) = class_of_five(3)
    for name in ["amina", "dalia"] {
      call_up(room, name)
      hand_in(room, missed_by: ["amina", "baraka", "chege", "dalia", "eshe"])
    }

    tab = room.teacher.open_tab("/bees/{room.id}")
    tab.click("Begin round 2")
    expect tab.has_text(css("dialog"), "Nobody can appeal round 1 afterward.")
    tab.click("Forgive and begin")
    expect listed(room) == ["amina baraka chege 三", "dalia eshe 四"]
  })
}

test "before round 1, a bee needs a word for each group" with test_tabs {
  play(() => {
    room = new_classroom(pasted: "一, yi1")
    tab = room.teacher.open_tab("/bees/{room.id}")
    type_size(tab, 2)
    expect tab.count(css(".checklist .done")) == 2
    type_size(tab, 3)
    expect tab.count(css(".checklist .done")) == 3
    expect tab.is_visible("1 so far. Each round takes one for each group.")
  })
}

test "the warning that words are short counts one for each group" with test_tabs {
  play(() => {
    room = large_class(30, pasted: "一, yi1")
    set_size(room, 10)
    room.teacher.send(Server.desk.begin_round(room.id, 1))
    tab = room.teacher.open_tab("/bees/{room.id}")
    expect tab.has_text(css(".alert.warning"), "1 unused word left.")
    expect tab.count(css(".this-round .buttons button")) == 3
    expect tab.count(css(".this-round .buttons button:enabled")) == 1
    expect tab.is_enabled("Call amina and 9 others for round 1")

    type_size(tab, 30)
    expect tab.count(css(".alert.warning")) == 0
    tab.click("Call amina and 29 others to the board")
    expect names_at_board(room).size == 30
  })
}

test "beside an appeal, the teacher sees who else is marked wrong on that word" with test_tabs {
  play(() => {
    (room, dalia, _) = class_of_five(4)
    for name in ["amina", "eshe"] {
      call_up(room, name)
      hand_in(room, missed_by: ["amina", "chege", "dalia", "eshe"])
    }

    room.chege.client.send(Server.appeals.file(room.id, 2, :variant_form, ""))
    tab = room.teacher.open_tab("/bees/{room.id}/appeals")
    expect tab.texts(css(".also-wrong")) == ["Also marked wrong on this word: amina, dalia"]

    // A decision is for one student, whose word then no longer counts as wrong.
    tab.click("Uphold chege's appeal")
    tab.click("Uphold it")
    expect standings(room) == [:out(1), :still_in, :still_in, :out(1), :out(1)]
    dalia.client.send(Server.appeals.file(room.id, 3, :variant_form, ""))
    wait(3s)
    expect tab.texts(css(".case h2")) == ["dalia", "chege"]
    expect tab.texts(css(".also-wrong"))[0] == "Also marked wrong on this word: amina"
  })
}

// ## The judge

fn marks_shown(tab: BrowserTab) -> List<Text> {
  tab.texts(css(".sheet strong, .sheet [aria-pressed=true]"))
}

test "the judge marks each writer, changes their mind, and hands the marks in" with test_tabs {
  play(() => {
    (room, _, _) = class_of_five(3)
    call_up(room, "amina")
    tab = room.judge.client.open_tab("/bees/{room.id}")
    expect tab.texts(css(".square")) == ["一"] and marks_shown(tab) == ["amina", "baraka", "chege"]
    for label in ["Mark amina wrong", "Mark baraka wrong", "Mark amina right"] { tab.click(label) }
    expect tab.is_visible("1 right, 1 wrong, 1 still to mark")
      and tab.is_disabled("Hand in the marks")

    tab.click("Rounds")
    tab.click("Live")
    tab.click("Mark chege wrong")
    expect marks_shown(tab) == ["amina", "Right", "baraka", "Wrong", "chege", "Wrong"]
    wait(3s)
    expect verdicts(room).is_empty()

    tab.set_network(each(:ok, :lost_request(1), :lost_reply(1), :repeat(5s)))
    tab.click("Hand in the marks")
    wait(45s)
    expect verdicts(room) == ["amina 一 right", "baraka 一 wrong", "chege 一 wrong"]
  })
}

test "a withdrawal keeps the judge's other marks, and a swap clears them" with test_tabs {
  play(() => {
    (room, dalia, _) = class_of_five(4)
    call_up(room, "amina")
    tab = room.judge.client.open_tab("/bees/{room.id}")
    for label in ["Mark amina right", "Mark baraka wrong", "Mark dalia right"] { tab.click(label) }
    room.teacher.send(Server.desk.withdraw(room.id, dalia.id))
    wait(3s)
    expect marks_shown(tab) == ["amina", "Right", "baraka", "Wrong", "chege"]

    room.teacher.send(Server.desk.swap_word(room.id, answer_id(room)))
    wait(3s)
    expect marks_shown(tab) == ["amina", "baraka", "chege"]

    // Whether or not they've been marked, the last writer takes one press.
    is_marked = each(false, true)
    tab.click(if is_marked { "Mark amina wrong" } else { "Mark baraka right" })
    for student in [room.baraka, room.chege] {
      room.teacher.send(Server.desk.withdraw(room.id, student.id))
    }

    wait(3s)
    tab.click(if is_marked { "Hand in the marks" } else { "Wrong" })
    expect verdicts(room) == ["amina 三 wrong"]
  })
}

// Amina, Baraka and Chege are at the board. The judge's phone is offline, and he has handed in the
// marks right, right and wrong.
fn handed_in_offline() -> (Classroom, BrowserTab) {
  room = new_classroom()
  set_size(room, 3)
  room.teacher.send(Server.desk.begin_round(room.id, 1))
  call_up(room, "amina")
  tab = room.judge.client.open_tab("/bees/{room.id}")
  tab.set_network(:offline)
  for label in ["Mark amina right", "Mark baraka right", "Mark chege wrong", "Hand in the marks"] {
    tab.click(label)
  }

  (room, tab)
}

test "marks that are on their way can't be changed, and are corrected once saved" with test_tabs {
  play(() => {
    (room, tab) = handed_in_offline()
    for has_left in [false, true] {
      if has_left {
        tab.click("Rounds")
        wait(5s)
        tab.click("Live")
      }

      expect tab.is_disabled("Mark chege right") and tab.count(css(".sheet button:enabled")) == 0
      expect tab.texts(css(".tally")) == ["2 right, 1 wrong. The marks are on their way."]
    }

    tab.set_network(:ok)
    wait(10s)
    expect verdicts(room) == ["amina 一 right", "baraka 一 right", "chege 一 wrong"]
    tab.click("Correct a mark")
    tab.click("Change chege to right")
    expect standings(room) == [:still_in, :still_in, :still_in]
  })
}

test "if the marks are refused, the judge is told, and the sheet opens with them kept"
    with test_tabs {
  play(() => {
    (room, tab) = handed_in_offline()
    is_away = each(false, true)
    if is_away { tab.click("Rounds") }
    room.teacher.send(Server.desk.withdraw(room.id, room.baraka.id))
    tab.set_network(:ok)
    wait(10s)
    expect tab.screen()
      .contains("The marks weren't taken. Give one mark to each student who is at the board now.")

    if is_away { tab.click("Live") }
    expect marks_shown(tab) == ["amina", "Right", "chege", "Wrong"]
    tab.click("Mark chege right")
    tab.click("Hand in the marks")
    expect verdicts(room) == ["amina 一 right", "chege 一 right"]
  })
}

test "if the marks can't be sent, the judge is told, and the sheet opens with them kept"
    with test_tabs {
  play(() => {
    (room, tab) = handed_in_offline()
    wait(45s)
    expect tab.screen().contains("The marks weren't taken. The server can't be reached.")
    expect marks_shown(tab) == ["amina", "Right", "baraka", "Right", "chege", "Wrong"]
    tab.click("Mark chege right")
    tab.set_network(:ok)
    wait(10s)
    expect verdicts(room).is_empty()
    tab.click("Hand in the marks")
    expect verdicts(room) == ["amina 一 right", "baraka 一 right", "chege 一 right"]
  })
}

test "the judge isn't told that the marks weren't taken, if they may have been" with test_tabs {
  play(() => {
    (room, tab) = handed_in_offline()
    tab.set_network(:lost_reply(1000))
    wait(1m)
    expect verdicts(room) == ["amina 一 right", "baraka 一 right", "chege 一 wrong"]
    expect tab.screen().contains("may or may not have been saved")
    expect not tab.screen().contains("weren't taken")
  })
}

test "the judge can correct each of a group's verdicts that hasn't been appealed" with test_tabs {
  play(() => {
    (room, _, _) = class_of_five(3)
    call_up(room, "amina")
    hand_in(room, missed_by: ["baraka", "chege"])
    room.chege.client.send(Server.appeals.file(room.id, 2, :misjudged, ""))
    tab = room.judge.client.open_tab("/bees/{room.id}")
    tab.click("Correct a mark")
    expect tab.texts(css(".corrections button"))
      == ["Change amina to wrong", "Change baraka to right"]
    tab.click("Change baraka to right")
    tab.click("Change amina to wrong")
    expect verdicts(room) == ["amina 一 wrong", "baraka 一 right", "chege 一 wrong"]
  })
}

test "on a phone, a group of 30 has large buttons, and the answer stays in sight" with test_tabs {
  set_time_limit(2m)
  play(() => {
    room = large_class(30)
    set_size(room, 30)
    room.teacher.send(Server.desk.begin_round(room.id, 1))
    call_up(room, "amina")
    tab = room.judge.client.open_tab("/bees/{room.id}")
    tab.resize(360, 740)
    expect tab.bounding_boxes(css(".sheet button"))
      .all(it => it.width >= 44.0 and it.height >= 44.0)
    expect not tab.overflows_horizontally(css("html"))
    for i, name in names_at_board(room) {
      tab.click("Mark {name} {if i % 4 == 0 { "wrong" } else { "right" }}")
      answer = tab.bounding_box(css(".squares"))
      expect answer.y >= tab.bounding_box(css(".shell > header")).height
        and answer.y + answer.height < 740.0
    }

    tab.click("Hand in the marks")
    expect board_of(room).latest.map(it => it.is_right) == List.filled_by(30, i => i % 4 != 0)
  })
}

// ## The class

test "each writer is told that it's their turn, and the word is shown once" with test_tabs {
  play(() => {
    (room, dalia, _) = class_of_five(2)
    phones = [room.amina, room.chege, dalia].map(it => it.client.open_tab("/bees/{room.id}"))
    call_up(room, "chege")
    wait(3s)
    expect phones.map(it => it.is_visible("It's your turn. Go to the board, and listen."))
      == [false, true, true]
    for phone in phones {
      expect phone.texts(css(".writers li")) == ["chege", "dalia"]
      expect not phone.received_text().contains("二")
    }

    hand_in(room, missed_by: ["dalia"])
    wait(3s)
    expect phones[0].texts(css(".square")) == ["二"]
    expect phones[0].texts(css(".verdict")) == ["chege Right", "dalia Wrong"]
    expect phones.map(it => it.is_visible("Appeal")) == [false, false, true]

    dalia.client.send(Server.appeals.file(room.id, 1, :other, ""))
    wait(3s)
    expect phones[0].texts(css(".verdict")) == ["chege Right", "dalia Wrong, under appeal"]
    phones[0].click("Rounds")
    expect phones[0].texts(css(".mark")) == ["二 èr Right", "二 èr Wrong, under appeal"]
  })
}
