// The Live screen, as the teacher sees it.
import test_tabs { BrowserTab, css, in_row }
import server/scenarios { kill, start, wait }
import ../appeals
import ../bees
import ../classroom {
  after_three_rounds, board_of, call_up, class_of_five, empty_classroom, entered, hand_in,
  large_class, listed, names_at_board, new_classroom, play_round, play_word, set_size, standings,
  start_round, verdicts, win_appeal,
}
import ../desk
import ../judging
import ../main { play }
import ../students
import ./tabs { open_desk, open_live }

with scenarios, test_tabs

test "a new bee tells its teacher what it still needs" {
  play(() => {
    room = new_classroom(pasted: "")
    tab = open_desk(room)
    expect tab.texts(css(".checklist .done a")) == ["Enter the students", "Choose a judge"]
    expect tab.is_visible("Add some words first.") and not tab.is_visible("Begin round 1")
    expect room.teacher.send(Server.desk.begin_round(room.id, 1)) fails e
      and e.message == "Add some words first."

    unjudged = room.teacher.send(Server.bees.create("Form 3"))
    expect room.teacher.send(Server.desk.begin_round(unjudged, 1)) fails e
      and e.message == "Choose a judge first."
  })
}

test "a teacher runs a bee from its first round to its champion" {
  play(() => {
    room = new_classroom()
    (tab, judge) = (open_desk(room), open_live(room, room.judge))
    tab.click("Begin round 1")
    expect tab.texts(css(".this-round strong, .this-round .hanzi"))
      == ["amina", "一", "baraka", "二", "chege", "三"]
    tab.click("Withdraw chege")
    tab.click("Withdraw")

    tab.click("Call baraka for round 1")
    expect tab.texts(css(".square")) == ["二"]
    tab.click("Swap word")
    expect tab.texts(css(".square")) == ["三"] and tab.has_text(css("main"), "8 unused words left.")
    wait(3s)
    judge.click("Right")
    wait(3s)
    tab.click("Call amina to the board")
    wait(3s)
    judge.click("Wrong")
    wait(3s)

    tab.click("Name baraka the champion")
    tab.click("End the bee")
    expect tab.is_visible("Won by baraka") and tab.texts(css(".stage h2")) == ["baraka"]
    tab.click("Rounds")
    expect tab.texts(css(".standing")) == ["Champion", "Out in round 1", "Withdrawn"]
    tab.visit("/")
    expect tab.is_visible("3 contestants") and tab.is_visible("Won by baraka")
  })
}

// ## Groups

fn type_size(tab: BrowserTab, size: Int) {
  tab.type("Writers at a time", "{size}")
  tab.click("Set")
}

test "the teacher sets the size, and calls any group with the word that's listed" {
  play(() => {
    (room, _, _) = class_of_five(1)
    tab = open_desk(room)
    expect tab.value("Writers at a time") == "1"
    for size in [0, 61] {
      type_size(tab, size)
      expect tab.has_text(css(".group-size"), "Choose from 1 to 60 writers.")
    }

    type_size(tab, 2)
    expect tab.texts(css(".this-round strong, .this-round .hanzi"))
      == ["amina", "baraka", "一", "chege", "dalia", "二", "eshe", "三"]
    tab.click("Call chege and dalia for round 1")
    expect tab.texts(css(".square")) == ["二"] and names_at_board(room) == ["chege", "dalia"]
    hand_in(room)

    wait(3s)
    tab.click("Withdraw baraka")
    tab.click("Withdraw")
    tab.click("Call amina and eshe to the board")
    tab.click("Withdraw amina")
    tab.click("Withdraw")
    expect tab.texts(css(".square")) == ["一"] and names_at_board(room) == ["eshe"]
  })
}

test "before round 1, a bee needs a word for each group" {
  play(() => {
    room = new_classroom(pasted: "一, yi1")
    tab = open_desk(room)
    type_size(tab, 2)
    expect tab.count(css(".checklist .done")) == 2
    type_size(tab, 3)
    expect tab.count(css(".checklist .done")) == 3
    expect tab.is_visible("1 so far. Each round takes one for each group.")
  })
}

test "the warning that words are short counts one for each group" {
  play(() => {
    room = large_class(30, pasted: "一, yi1")
    set_size(room, 10)
    start_round(room, 1)
    tab = open_desk(room)
    expect tab.has_text(css(".alert.warning"), "1 unused word left.")
    expect tab.count(css(".this-round .buttons button")) == 3
    expect tab.count(css(".this-round .buttons button:enabled")) == 1
    expect tab.is_enabled("Call amina and 9 others for round 1")

    type_size(tab, 30)
    expect tab.count(css(".alert.warning")) == 0
    tab.click("Call amina and 29 others to the board")
    expect names_at_board(room).size == 30
  })
}

// ## A round that everyone missed

test "the teacher is asked before misses are forgiven, and can wait for an appeal" {
  play(() => {
    room = new_classroom()
    play_round(room, missed_by: [room.amina, room.baraka, room.chege])
    tab = open_desk(room)
    tab.click("Begin round 2")
    expect tab.has_text(css("dialog"), "Nobody can appeal round 1 afterward.")
    tab.click("Cancel")
    expect board_of(room).round == 1

    win_appeal(room, room.amina, 0, ground: :misjudged)
    expect standings(room) == [:still_in, :out(1), :out(1)]

    // The round has a right answer now, so nothing is forgiven.
    win_appeal(room, room.baraka, 1, ground: :misjudged)
    wait(3s)
    tab.click("Begin round 2")
    expect tab.count(css("dialog")) == 0 and board_of(room).round == 2
  })
}

test "the teacher is asked before the misses of every group are forgiven" {
  play(() => {
    (room, dalia, eshe) = class_of_five(3)
    for student in [room.amina, dalia] {
      play_word(room, student, missed_by: [room.amina, room.baraka, room.chege, dalia, eshe])
    }

    tab = open_desk(room)
    tab.click("Begin round 2")
    expect tab.has_text(css("dialog"), "Nobody can appeal round 1 afterward.")
    tab.click("Forgive and begin")
    expect listed(room) == ["amina baraka chege 三", "dalia eshe 四"]
  })
}

test "the button beside a makeup word asks too, and goes on if the teacher agrees" {
  play(() => {
    room = new_classroom()
    play_round(room, missed_by: [room.chege])
    play_round(room)
    play_round(room, missed_by: [room.amina, room.baraka])
    win_appeal(room, room.chege, 2, ground: :misjudged)
    tab = open_desk(room)
    expect tab.is_visible("Call chege for a makeup word")
    tab.click("Begin round 4")
    expect tab.has_text(css("dialog"), "Nobody can appeal round 3 afterward.")
    tab.click("Forgive and begin")
    expect tab.texts(css(".this-round strong")) == ["amina", "baraka"]
  })
}

// ## Makeup words

test "the teacher reads the makeup words that were listed, and the student rejoins" {
  play(() => {
    room = after_three_rounds()
    win_appeal(room, room.chege, 2)
    kill()
    start([])

    tab = open_desk(room)
    expect tab.texts(css(".makeups .hanzi")) == ["八", "九"]
      and tab.is_disabled("Call chege for round 3")
    expect tab.is_visible("Call chege for a makeup word")
    for characters in ["八", "九"] {
      expect room.teacher.send(Server.desk.name_champion(room.id, room.amina.id)) fails e
        and e.message == "No champion can be named while a makeup word is owed."
      play_word(room, room.chege)
      expect verdicts(room) == ["chege {characters} right"]
    }

    wait(3s)
    tab.click("Begin round 4")
    expect tab.texts(css(".this-round strong")) == ["amina", "chege"]
    expect tab.is_visible("There's no word left for them. Add more words.")
  })
}

test "the teacher can begin the next round while a makeup word is owed" {
  play(() => {
    room = new_classroom()
    play_round(room, missed_by: [room.chege])
    play_round(room)
    win_appeal(room, room.chege, 2)

    tab = open_desk(room)
    expect tab.is_visible("Call chege for a makeup word")
    tab.click("Begin round 3")
    expect tab.texts(css(".this-round strong")) == ["amina", "baraka"]
    expect standings(room) == [:still_in, :still_in, :making_up([2, 3])]
  })
}

test "the question before a withdrawal says how many makeup words are cancelled" {
  play(() => {
    room = new_classroom()
    play_round(room, missed_by: [room.amina])
    play_round(room)
    play_round(room)
    win_appeal(room, room.amina, 0, ground: :misjudged)
    tab = open_desk(room)
    tab.click(in_row("Makeup for round 2", "Withdraw amina"))
    expect tab.has_text(css("dialog"), "2 makeup words will be cancelled.")
    tab.click("Cancel")

    // The word at the board is still owed.
    play_word(room, room.amina)
    call_up(room, room.amina)
    wait(3s)
    tab.click("Withdraw amina")
    expect tab.has_text(css("dialog"), "1 makeup word will be cancelled.")
    tab.click("Withdraw")
    expect standings(room) == [:withdrawn, :still_in, :still_in]

    tab.click("Begin round 4")
    tab.click("Withdraw baraka")
    expect tab.has_text(css("dialog"), "Withdraw baraka?")
      and not tab.has_text(css("dialog"), "makeup")
  })
}

// ## Ending the bee

const share_button = "End and share the title"

fn ask_about(tab: BrowserTab, names: Str) {
  tab.click(share_button)
  expect tab.texts(css("dialog p"))[0].starts_with("{names} will be joint champions.")
}

test "the teacher is asked first, and then those who are in share the title" {
  play(() => {
    room = new_classroom()
    play_round(room, missed_by: [room.chege])
    tab = open_desk(room)
    expect tab.texts(css(".next")) == ["Begin round 2"]
    ask_about(tab, "amina and baraka")
    expect board_of(room).champions.is_empty()
    tab.click("End the bee")
    expect tab.texts(css(".champions li")) == ["amina", "baraka"]
      and not tab.is_visible(share_button)
  })
}

test "until a round is over the teacher is told why not, and then she can cancel" {
  play(() => {
    room = new_classroom()
    tab = open_desk(room)
    expect tab.texts(css(".sharing")) == ["The title can't be shared before round 1."]
    tab.click("Begin round 1")
    for student in [room.amina, room.baraka] { play_word(room, student) }
    for is_called in [false, true] {
      if is_called { call_up(room, room.chege) }
      wait(3s)
      expect tab.texts(css(".sharing")) == ["The title can't be shared until round 1 is over."]
    }

    hand_in(room)
    wait(3s)
    ask_about(tab, "amina, baraka and chege")
    tab.click("Cancel")
    tab.click("Begin round 2")
    expect board_of(room).round == 2 and board_of(room).champions.is_empty()
  })
}

const look_again = "The students who are still in have changed, so look again."

test "if those who are in change behind the question, she's asked to look again" {
  play(() => {
    room = new_classroom()
    play_round(room)
    tab = open_desk(room)
    ask_about(tab, "amina, baraka and chege")
    room.judge.client.send(Server.judging.correct(room.id, 2, :wrong))
    wait(each(0s, 3s))  // Her page may or may not have heard.
    tab.click("End the bee")
    expect tab.screen().contains(look_again) and board_of(room).champions.is_empty()

    wait(3s)
    ask_about(tab, "amina and baraka")
    tab.click("End the bee")
    expect board_of(room).champions == ["amina", "baraka"]
  })
}

test "she's asked to look again even if the change has taken the button away" {
  play(() => {
    room = new_classroom()
    play_round(room, missed_by: [room.amina])
    tab = open_desk(room)
    ask_about(tab, "baraka and chege")
    room.judge.client.send(Server.judging.correct(room.id, 2, :wrong))
    wait(3s)
    tab.click("End the bee")
    expect tab.screen().contains(look_again) and board_of(room).champions.is_empty()
  })
}

test "an appeal and then a makeup word hold the title back, and she's told so" {
  play(() => {
    room = new_classroom()
    play_round(room, missed_by: [room.chege])
    play_round(room)
    tab = open_desk(room)
    ask_about(tab, "amina and baraka")
    room.chege.client.send(Server.appeals.file(room.id, 2, :variant_form, ""))
    wait(3s)
    tab.click("End the bee")
    expect board_of(room).champions.is_empty() and tab.is_disabled(share_button)
    expect tab.texts(css(".sharing small"))
      == ["No champion can be named while an appeal is waiting."]

    room.teacher.send(Server.appeals.decide(room.id, 2, true, ""))
    for is_called in [false, true] {
      if is_called { call_up(room, room.chege) }
      wait(3s)
      expect tab.is_disabled(share_button)
      expect tab.texts(css(".sharing small"))
        == ["No champion can be named while a makeup word is owed."]
    }

    hand_in(room)
    wait(3s)
    ask_about(tab, "amina, baraka and chege")
  })
}

test "the title is shared after a round that everyone missed, with no word left" {
  play(() => {
    room = new_classroom(pasted: "一, yi1\n二, er4\n三, san1\n四, si4\n五, wu3")
    play_round(room, missed_by: [room.chege])
    play_round(room, missed_by: [room.amina, room.baraka])
    tab = open_desk(room)
    expect tab.is_visible("Add some words first.")
    ask_about(tab, "amina and baraka")
    tab.click("End the bee")
    expect tab.texts(css(".champions li")) == ["amina", "baraka"]
  })
}

test "a student who was withdrawn doesn't share the title" {
  play(() => {
    room = new_classroom()
    start_round(room, 1)
    room.teacher.send(Server.desk.withdraw(room.id, room.baraka.id))
    for student in [room.amina, room.chege] { play_word(room, student) }
    tab = open_desk(room)
    ask_about(tab, "amina and chege")
    tab.click("End the bee")
    expect tab.texts(css(".gone strong, .gone small")) == ["baraka", "Withdrawn"]
    tab.click("Rounds")
    expect tab.texts(css("tbody tr > :first-child"))
      == ["amina Joint champion", "chege Joint champion", "baraka Withdrawn"]
  })
}

test "the last student in is named the champion, with no offer to share" {
  play(() => {
    room = new_classroom()
    play_round(room, missed_by: [room.baraka, room.chege])
    tab = open_desk(room)
    expect not tab.is_visible(share_button)
    tab.click("Name amina the champion")
    tab.click("End the bee")
    expect tab.texts(css(".stage .eyebrow, .stage h2")) == ["Champion · 冠军", "amina"]
  })
}

test "a saved name that ends in U+202E doesn't turn the teacher's question backward" {
  play(() => {
    room = empty_classroom()
    _ = entered(room, "zuri", "Zuri\u{202e}")
    room.teacher.send(Server.students.enter(room.id, [room.amina.id, room.baraka.id]))
    play_round(room)
    tab = open_desk(room)
    tab.click("End and share the title")
    expect tab.texts(css("dialog p")) == [
      "Zuri, amina and baraka will be joint champions. This ends the bee, and nobody can appeal afterward. Ask for any last appeals first.",
    ]
  })
}
