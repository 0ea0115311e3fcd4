// The Appeals screen, and the form that a contestant appeals with.
import test_tabs { css }
import server/scenarios { wait }
import ../appeals
import ../classroom {
  after_three_rounds, class_of_five, new_classroom, play_round, play_word, standings, win_appeal,
}
import ../main { play }
import ./tabs { open_desk, open_live }

with scenarios, test_tabs

test "a student appeals, and is told which rounds they owe but not the words" {
  play(() => {
    room = after_three_rounds()
    chege = open_live(room, room.chege)
    chege.click("Appeal")
    chege.type("Anything to add?", "I used the banker's form.")
    chege.click("Send appeal")
    expect chege.is_visible("Your appeal is with your teacher.") and not chege.is_visible("Appeal")

    teacher = open_desk(room)
    expect teacher.is_visible("No champion can be named while an appeal is waiting.")
    teacher.click("Decide 1 appeal")
    expect teacher.is_visible("I used the banker's form.")
    expect teacher.is_visible("If this is upheld now, chege makes up rounds 2 and 3.")
    teacher.type("Reply to chege (optional)", "Well argued.")
    teacher.click("Uphold chege's appeal")
    teacher.click("Uphold it")
    expect teacher.texts(css(".owed li > div, .owed .hanzi")) == ["Round 2", "八", "Round 3", "九"]

    wait(3s)
    expect chege.is_visible("Before you rejoin, you owe 2 makeup words, for rounds 2 and 3.")
    expect chege.texts(css(".remaining strong, .remaining small"))
      == ["amina", "chege", "Owes 2 words"]
    chege.click("Appeals")
    expect chege.is_visible("Well argued.") and not chege.received_text().contains("八")
  })
}

test "the teacher is warned when upholding would put others out, and may deny" {
  play(() => {
    room = new_classroom()
    play_round(room, missed_by: [room.amina, room.baraka, room.chege])
    room.amina.client.send(Server.appeals.file(room.id, 0, :misjudged, "Look again."))
    classmate = room.baraka.client.open_tab("/bees/{room.id}/appeals")
    expect classmate.is_visible("Waiting") and not classmate.is_visible("Uphold amina's appeal")

    tab = room.teacher.open_tab("/bees/{room.id}/appeals")
    expect tab.has_text(css(".stakes"), "the others who missed are out")
    tab.click("Deny amina's appeal")
    tab.click("Deny it")
    wait(3s)
    expect classmate.is_visible("Denied") and not classmate.received_text().contains("Look again")
    expect standings(room) == [:still_in, :still_in, :still_in]
  })
}

test "a student who wins two appeals has what they owe listed once" {
  play(() => {
    room = after_three_rounds()
    win_appeal(room, room.chege, 2)
    play_word(room, room.chege, missed_by: [room.chege])
    win_appeal(room, room.chege, 7, ground: :misjudged)
    tab = room.chege.client.open_tab("/bees/{room.id}/appeals")
    expect tab.texts(css(".case hgroup p")) == ["Makeup for round 2", "Round 1"]
    expect tab.texts(css(".case .alert")) == ["Still to make up: round 3."]
  })
}

test "beside an appeal, the teacher sees who else is marked wrong on that word" {
  play(() => {
    (room, dalia, eshe) = class_of_five(4)
    for student in [room.amina, eshe] {
      play_word(room, student, missed_by: [room.amina, room.chege, dalia, eshe])
    }

    room.chege.client.send(Server.appeals.file(room.id, 2, :variant_form, ""))
    tab = room.teacher.open_tab("/bees/{room.id}/appeals")
    expect tab.texts(css(".also-wrong")) == ["Also marked wrong on this word: amina, dalia"]

    // A decision is for one student, whose word then no longer counts as wrong.
    tab.click("Uphold chege's appeal")
    tab.click("Uphold it")
    expect standings(room) == [:out(1), :still_in, :still_in, :out(1), :out(1)]
    dalia.client.send(Server.appeals.file(room.id, 3, :variant_form, ""))
    wait(3s)
    expect tab.texts(css(".case h2")) == ["dalia", "chege"]
    expect tab.texts(css(".also-wrong"))[0] == "Also marked wrong on this word: amina"
  })
}

test "the reply to an appeal can't be changed while the decision is on its way" {
  play(() => {
    (room, field) = (new_classroom(), "Reply to chege (optional)")
    play_round(room, missed_by: [room.chege])
    room.chege.client.send(Server.appeals.file(room.id, 2, :other, ""))
    tab = room.teacher.open_tab("/bees/{room.id}/appeals")
    tab.set_network(:offline)
    tab.type(field, "Well spotted.")
    for label in ["Uphold chege's appeal", "Uphold it"] { tab.click(label) }
    expect tab.attribute(field, "readonly") is not none
    wait(45s)
    expect tab.attribute(field, "readonly") is none and tab.value(field) == "Well spotted."
  })
}
