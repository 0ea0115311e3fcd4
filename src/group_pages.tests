// Groups who write the same word at once, on each person's page.
import test_tabs { css }
import server/scenarios { wait }
import ./appeals
import ./classroom { call_up, class_of_five, hand_in, standings }
import ./main { play }

with scenarios

test "beside an appeal, the teacher sees who else is marked wrong on that word" with test_tabs {
  play(() => {
    (room, dalia, _) = class_of_five(4)
    for name in ["amina", "eshe"] {
      call_up(room, name)
      hand_in(room, missed_by: ["amina", "chege", "dalia", "eshe"])
    }

    room.chege.client.send(Server.appeals.file(room.id, 2, :variant_form, ""))
    tab = room.teacher.open_tab("/bees/{room.id}/appeals")
    expect tab.texts(css(".also-wrong")) == ["Also marked wrong on this word: amina, dalia"]

    // A decision is for one student, whose word then no longer counts as wrong.
    tab.click("Uphold chege's appeal")
    tab.click("Uphold it")
    expect standings(room) == [:out(1), :still_in, :still_in, :out(1), :out(1)]
    dalia.client.send(Server.appeals.file(room.id, 3, :variant_form, ""))
    wait(3s)
    expect tab.texts(css(".case h2")) == ["dalia", "chege"]
    expect tab.texts(css(".also-wrong"))[0] == "Also marked wrong on this word: amina"
  })
}

// ## The class

test "each writer is told that it's their turn, and the word is shown once" with test_tabs {
  play(() => {
    (room, dalia, _) = class_of_five(2)
    phones = [room.amina, room.chege, dalia].map(it => it.client.open_tab("/bees/{room.id}"))
    call_up(room, "chege")
    wait(3s)
    expect phones.map(it => it.is_visible("It's your turn. Go to the board, and listen."))
      == [false, true, true]
    for phone in phones {
      expect phone.texts(css(".writers li")) == ["chege", "dalia"]
      expect not phone.received_text().contains("二")
    }

    hand_in(room, missed_by: ["dalia"])
    wait(3s)
    expect phones[0].texts(css(".square")) == ["二"]
    expect phones[0].texts(css(".verdict")) == ["chege Right", "dalia Wrong"]
    expect phones.map(it => it.is_visible("Appeal")) == [false, false, true]

    dalia.client.send(Server.appeals.file(room.id, 1, :other, ""))
    wait(3s)
    expect phones[0].texts(css(".verdict")) == ["chege Right", "dalia Wrong, under appeal"]
    phones[0].click("Rounds")
    expect phones[0].texts(css(".mark")) == ["二 èr Right", "二 èr Wrong, under appeal"]
  })
}
