// Sharing the title, on each person's page.
import test_tabs { BrowserTab, css }
import server/scenarios { kill, start, wait }
import ./appeals
import ./classroom {
  Classroom, board_of, call_up, hand_in, large_class, new_classroom, play_round, share, write,
}
import ./desk
import ./judging
import ./main { play }

with scenarios

// ## The teacher

const button = "End and share the title"

fn open_desk(room: Classroom) -> BrowserTab { room.teacher.open_tab("/bees/{room.id}") }

fn ask_about(tab: BrowserTab, names: Str) {
  tab.click(button)
  expect tab.texts(css("dialog p"))[0].starts_with("{names} will be joint champions.")
}

test "the teacher is asked first, and then those who are in share the title" with test_tabs {
  play(() => {
    room = new_classroom()
    play_round(room, missed_by: ["chege"])
    tab = open_desk(room)
    expect tab.texts(css(".next")) == ["Begin round 2"]
    ask_about(tab, "amina and baraka")
    expect board_of(room).champions.is_empty()
    tab.click("End the bee")
    expect tab.texts(css(".champions li")) == ["amina", "baraka"] and not tab.is_visible(button)
  })
}

test "until a round is over the teacher is told why not, and then she can cancel" with test_tabs {
  play(() => {
    room = new_classroom()
    tab = open_desk(room)
    expect tab.texts(css(".sharing")) == ["The title can't be shared before round 1."]
    tab.click("Begin round 1")
    for name in ["amina", "baraka"] { write(room, name, :right) }
    for is_called in [false, true] {
      if is_called { call_up(room, "chege") }
      wait(3s)
      expect tab.texts(css(".sharing")) == ["The title can't be shared until round 1 is over."]
    }

    hand_in(room)
    wait(3s)
    ask_about(tab, "amina, baraka and chege")
    tab.click("Cancel")
    tab.click("Begin round 2")
    expect board_of(room).round == 2 and board_of(room).champions.is_empty()
  })
}

const look_again = "The students who are still in have changed, so look again."

test "if those who are in change behind the question, she's asked to look again" with test_tabs {
  play(() => {
    room = new_classroom()
    play_round(room)
    tab = open_desk(room)
    ask_about(tab, "amina, baraka and chege")
    room.judge.client.send(Server.judging.correct(room.id, 2, :wrong))
    wait(each(0s, 3s))  // Her page may or may not have heard.
    tab.click("End the bee")
    expect tab.screen().contains(look_again) and board_of(room).champions.is_empty()

    wait(3s)
    ask_about(tab, "amina and baraka")
    tab.click("End the bee")
    expect board_of(room).champions == ["amina", "baraka"]
  })
}

test "she's asked to look again even if the change has taken the button away" with test_tabs {
  play(() => {
    room = new_classroom()
    play_round(room, missed_by: ["amina"])
    tab = open_desk(room)
    ask_about(tab, "baraka and chege")
    room.judge.client.send(Server.judging.correct(room.id, 2, :wrong))
    wait(3s)
    tab.click("End the bee")
    expect tab.screen().contains(look_again) and board_of(room).champions.is_empty()
  })
}

test "an appeal and then a makeup word hold the title back, and she's told so" with test_tabs {
  play(() => {
    room = new_classroom()
    play_round(room, missed_by: ["chege"])
    play_round(room)
    tab = open_desk(room)
    ask_about(tab, "amina and baraka")
    room.chege.client.send(Server.appeals.file(room.id, 2, :variant_form, ""))
    wait(3s)
    tab.click("End the bee")
    expect board_of(room).champions.is_empty() and tab.is_disabled(button)
    expect tab.texts(css(".sharing small"))
      == ["No champion can be named while an appeal is waiting."]

    room.teacher.send(Server.appeals.decide(room.id, 2, true, ""))
    for is_called in [false, true] {
      if is_called { call_up(room, "chege") }
      wait(3s)
      expect tab.is_disabled(button)
      expect tab.texts(css(".sharing small"))
        == ["No champion can be named while a makeup word is owed."]
    }

    hand_in(room)
    wait(3s)
    ask_about(tab, "amina, baraka and chege")
  })
}

test "the title is shared after a round that everyone missed, with no word left" with test_tabs {
  play(() => {
    room = new_classroom(pasted: "一, yi1\n二, er4\n三, san1\n四, si4\n五, wu3")
    play_round(room, missed_by: ["chege"])
    play_round(room, missed_by: ["amina", "baraka"])
    tab = open_desk(room)
    expect tab.is_visible("Add some words first.")
    ask_about(tab, "amina and baraka")
    tab.click("End the bee")
    expect tab.texts(css(".champions li")) == ["amina", "baraka"]
  })
}

test "a student who was withdrawn doesn't share the title" with test_tabs {
  play(() => {
    room = new_classroom()
    room.teacher.send(Server.desk.begin_round(room.id, 1))
    room.teacher.send(Server.desk.withdraw(room.id, room.baraka.id))
    for name in ["amina", "chege"] { write(room, name, :right) }
    tab = open_desk(room)
    ask_about(tab, "amina and chege")
    tab.click("End the bee")
    expect tab.texts(css(".gone strong, .gone small")) == ["baraka", "Withdrawn"]
    tab.click("Rounds")
    expect tab.texts(css("tbody tr > :first-child"))
      == ["amina Joint champion", "chege Joint champion", "baraka Withdrawn"]
  })
}

test "the last student in is named the champion, with no offer to share" with test_tabs {
  play(() => {
    room = new_classroom()
    play_round(room, missed_by: ["baraka", "chege"])
    tab = open_desk(room)
    expect not tab.is_visible(button)
    tab.click("Name amina the champion")
    tab.click("End the bee")
    expect tab.texts(css(".stage .eyebrow, .stage h2")) == ["Champion · 冠军", "amina"]
  })
}

// ## The class

fn expect_amina_and_baraka_shown(room: Classroom) {
  badge = "Joint champions: amina and baraka"
  projector = room.teacher.open_tab("/projector/{room.id}")
  expect projector.texts(css(".champions li")) == ["amina", "baraka"]
    and projector.is_visible(badge)

  for person in [
    room.teacher,
    room.judge.client,
    room.amina.client,
    room.baraka.client,
    room.chege.client,
  ] {
    tab = person.open_tab("/")
    expect tab.is_visible(badge)
    tab.visit("/bees/{room.id}")
    expect tab.is_visible("Joint champions · 并列冠军") and tab.is_visible(badge)
    expect tab.texts(css(".champions li")) == ["amina", "baraka"]
    expect tab.texts(css(".gone strong, .gone small")) == ["chege", "Out in round 1"]
    tab.click("Rounds")
    expect tab.texts(css("tbody tr > :first-child"))
      == ["amina Joint champion", "baraka Joint champion", "chege Out in round 1"]
    tab.close()
  }
}

test "every screen shows the joint champions, and does after a restart" with test_tabs {
  set_time_limit(2m)
  play(() => {
    room = new_classroom()
    play_round(room, missed_by: ["chege"])
    share(room, [room.amina, room.baraka])
    expect_amina_and_baraka_shown(room)
    kill()
    start([])
    expect_amina_and_baraka_shown(room)
  })
}

test "three joint champions with full names fit a phone" with test_tabs {
  play(() => {
    room = large_class(6)
    play_round(room, missed_by: ["amina", "baraka", "chege"])
    room.teacher.send(
      Server.desk.share_title(room.id, board_of(room).entrants[3..].map(it => it.id))
    )
    tab = room.teacher.open_tab(each("/", "/bees/{room.id}"))
    tab.resize(360, 740)
    expect tab.is_visible("Joint champions: Wanjiru Kamau, Otieno Kamau and Akinyi Kamau")
    expect not tab.overflows_horizontally(css(each("html", ".progress")))
  })
}
