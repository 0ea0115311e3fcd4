// The Live screen, as a contestant sees it.
import test_tabs { css }
import server/scenarios { wait }
import ../appeals
import ../classroom {
  call_up, class_of_five, hand_in, new_classroom, play_round, play_word, start_round,
}
import ../main { play }
import ./tabs { open_live }

with scenarios, test_tabs

test "a student follows who remains, and is told when everyone has missed" {
  play(() => {
    room = new_classroom()
    play_round(room, missed_by: [room.baraka])
    play_round(room, missed_by: [room.amina, room.chege])
    tab = open_live(room, room.baraka)
    expect tab.is_visible("Round 2 · 2 of 3 left") and tab.is_visible("You went out in round 1.")
    expect tab.texts(css(".standings h2")) == ["Still in (2)", "Out (1)"]
    expect tab.texts(css(".remaining strong")) == ["amina", "chege"]
    expect tab.texts(css(".gone strong, .gone small")) == ["baraka", "Out in round 1"]
    expect tab.is_visible("Everyone missed in round 2, so it puts nobody out.")
  })
}

test "the standings show who is at the board, at risk, or appealing" {
  play(() => {
    room = new_classroom()
    start_round(room, 1)
    for student in [room.amina, room.chege] { play_word(room, student, missed_by: [student]) }
    room.chege.client.send(Server.appeals.file(room.id, 1, :other, ""))
    call_up(room, room.baraka)
    tab = open_live(room, room.amina)
    expect tab.texts(css(".remaining small")) == ["Missed, at risk", "At the board", "Appealing"]
  })
}

test "each writer is told that it's their turn, and the word is shown once" {
  play(() => {
    (room, dalia, _) = class_of_five(2)
    phones = [room.amina, room.chege, dalia].map(it => open_live(room, it))
    call_up(room, room.chege)
    wait(3s)
    expect phones.map(it => it.is_visible("It's your turn. Go to the board, and listen."))
      == [false, true, true]
    for phone in phones {
      expect phone.texts(css(".writers li")) == ["chege", "dalia"]
      expect not phone.received_text().contains("二")
    }

    hand_in(room, missed_by: [dalia])
    wait(3s)
    expect phones[0].texts(css(".square")) == ["二"]
    expect phones[0].texts(css(".verdict")) == ["chege Right", "dalia Wrong"]
    expect phones.map(it => it.is_visible("Appeal")) == [false, false, true]

    dalia.client.send(Server.appeals.file(room.id, 1, :other, ""))
    wait(3s)
    expect phones[0].texts(css(".verdict")) == ["chege Right", "dalia Wrong, under appeal"]
    phones[0].click("Rounds")
    expect phones[0].texts(css(".mark")) == ["二 èr Right", "二 èr Wrong, under appeal"]
  })
}
