// Groups who write the same word at once, on each person's page.
import test_tabs { BrowserTab, css }
import server/scenarios { wait }
import ./appeals
import ./classroom {
  call_up, class_of_five, hand_in, large_class, listed, names_at_board, new_classroom, set_size,
  standings,
}
import ./desk
import ./main { play }

with scenarios

// ## The teacher

fn type_size(tab: BrowserTab, size: Int) {
  tab.type("Writers at a time", "{size}")
  tab.click("Set")
}

test "the teacher sets the size, and calls any group with the word that's listed" with test_tabs {
  play(() => {
    (room, _, _) = class_of_five(1)
    tab = room.teacher.open_tab("/bees/{room.id}")
    expect tab.value("Writers at a time") == "1"
    for size in [0, 61] {
      type_size(tab, size)
      expect tab.has_text(css(".group-size"), "Choose from 1 to 60 writers.")
    }

    type_size(tab, 2)
    expect tab.texts(css(".this-round strong, .this-round .hanzi"))
      == ["amina", "baraka", "一", "chege", "dalia", "二", "eshe", "三"]
    tab.click("Call chege and dalia for round 1")
    expect tab.texts(css(".square")) == ["二"] and names_at_board(room) == ["chege", "dalia"]
    hand_in(room)

    wait(3s)
    tab.click("Withdraw baraka")
    tab.click("Withdraw")
    tab.click("Call amina and eshe to the board")
    tab.click("Withdraw amina")
    tab.click("Withdraw")
    expect tab.texts(css(".square")) == ["一"] and names_at_board(room) == ["eshe"]
  })
}

test "the teacher is asked before the misses of every group are forgiven" with test_tabs {
  play(() => {
    (room, _, _) = class_of_five(3)
    for name in ["amina", "dalia"] {
      call_up(room, name)
      hand_in(room, missed_by: ["amina", "baraka", "chege", "dalia", "eshe"])
    }

    tab = room.teacher.open_tab("/bees/{room.id}")
    tab.click("Begin round 2")
    expect tab.has_text(css("dialog"), "Nobody can appeal round 1 afterward.")
    tab.click("Forgive and begin")
    expect listed(room) == ["amina baraka chege 三", "dalia eshe 四"]
  })
}

test "before round 1, a bee needs a word for each group" with test_tabs {
  play(() => {
    room = new_classroom(pasted: "一, yi1")
    tab = room.teacher.open_tab("/bees/{room.id}")
    type_size(tab, 2)
    expect tab.count(css(".checklist .done")) == 2
    type_size(tab, 3)
    expect tab.count(css(".checklist .done")) == 3
    expect tab.is_visible("1 so far. Each round takes one for each group.")
  })
}

test "the warning that words are short counts one for each group" with test_tabs {
  play(() => {
    room = large_class(30, pasted: "一, yi1")
    set_size(room, 10)
    room.teacher.send(Server.desk.begin_round(room.id, 1))
    tab = room.teacher.open_tab("/bees/{room.id}")
    expect tab.has_text(css(".alert.warning"), "1 unused word left.")
    expect tab.count(css(".this-round .buttons button")) == 3
    expect tab.count(css(".this-round .buttons button:enabled")) == 1
    expect tab.is_enabled("Call amina and 9 others for round 1")

    type_size(tab, 30)
    expect tab.count(css(".alert.warning")) == 0
    tab.click("Call amina and 29 others to the board")
    expect names_at_board(room).size == 30
  })
}

test "beside an appeal, the teacher sees who else is marked wrong on that word" with test_tabs {
  play(() => {
    (room, dalia, _) = class_of_five(4)
    for name in ["amina", "eshe"] {
      call_up(room, name)
      hand_in(room, missed_by: ["amina", "chege", "dalia", "eshe"])
    }

    room.chege.client.send(Server.appeals.file(room.id, 2, :variant_form, ""))
    tab = room.teacher.open_tab("/bees/{room.id}/appeals")
    expect tab.texts(css(".also-wrong")) == ["Also marked wrong on this word: amina, dalia"]

    // A decision is for one student, whose word then no longer counts as wrong.
    tab.click("Uphold chege's appeal")
    tab.click("Uphold it")
    expect standings(room) == [:out(1), :still_in, :still_in, :out(1), :out(1)]
    dalia.client.send(Server.appeals.file(room.id, 3, :variant_form, ""))
    wait(3s)
    expect tab.texts(css(".case h2")) == ["dalia", "chege"]
    expect tab.texts(css(".also-wrong"))[0] == "Also marked wrong on this word: amina"
  })
}

// ## The class

test "each writer is told that it's their turn, and the word is shown once" with test_tabs {
  play(() => {
    (room, dalia, _) = class_of_five(2)
    phones = [room.amina, room.chege, dalia].map(it => it.client.open_tab("/bees/{room.id}"))
    call_up(room, "chege")
    wait(3s)
    expect phones.map(it => it.is_visible("It's your turn. Go to the board, and listen."))
      == [false, true, true]
    for phone in phones {
      expect phone.texts(css(".writers li")) == ["chege", "dalia"]
      expect not phone.received_text().contains("二")
    }

    hand_in(room, missed_by: ["dalia"])
    wait(3s)
    expect phones[0].texts(css(".square")) == ["二"]
    expect phones[0].texts(css(".verdict")) == ["chege Right", "dalia Wrong"]
    expect phones.map(it => it.is_visible("Appeal")) == [false, false, true]

    dalia.client.send(Server.appeals.file(room.id, 1, :other, ""))
    wait(3s)
    expect phones[0].texts(css(".verdict")) == ["chege Right", "dalia Wrong, under appeal"]
    phones[0].click("Rounds")
    expect phones[0].texts(css(".mark")) == ["二 èr Right", "二 èr Wrong, under appeal"]
  })
}
