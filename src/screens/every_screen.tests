// What has to hold on all of a bee's screens at once.
import test_tabs { BrowserTab, css }
import server/scenarios { kill, start, wait }
import ../appeals
import ../classroom {
  Classroom, Pupil, call_up, empty_classroom, entered, hand_in, names_in, new_classroom, play_round,
  play_word, share, start_round,
}
import ../main { play }
import ../names { keeps_to_itself }
import ../students
import ./tabs { open_desk, open_live, open_projector }

with scenarios, test_tabs

// ## The end of a bee

fn expect_amina_and_baraka_shown(room: Classroom) {
  badge = "Joint champions: amina and baraka"
  projector = open_projector(room)
  expect projector.texts(css(".champions li")) == ["amina", "baraka"]
    and projector.is_visible(badge)

  for person in [
    room.teacher,
    room.judge.client,
    room.amina.client,
    room.baraka.client,
    room.chege.client,
  ] {
    tab = person.open_tab("/")
    expect tab.is_visible(badge)
    tab.visit("/bees/{room.id}")
    expect tab.is_visible("Joint champions · 并列冠军") and tab.is_visible(badge)
    expect tab.texts(css(".champions li")) == ["amina", "baraka"]
    expect tab.texts(css(".gone strong, .gone small")) == ["chege", "Out in round 1"]
    tab.click("Rounds")
    expect tab.texts(css("tbody tr > :first-child"))
      == ["amina Joint champion", "baraka Joint champion", "chege Out in round 1"]
    tab.close()
  }
}

test "every screen shows the joint champions, and does after a restart" {
  set_time_limit(2m)
  play(() => {
    room = new_classroom()
    play_round(room, missed_by: [room.chege])
    share(room, [room.amina, room.baraka])
    expect_amina_and_baraka_shown(room)
    kill()
    start([])
    expect_amina_and_baraka_shown(room)
  })
}

test "a latecomer shares the title without writing, and the bee can no longer be edited" {
  play(() => {
    room = new_classroom()
    three = [room.amina, room.baraka, room.chege]
    play_round(room, missed_by: three)
    share(room, three + [entered(room, "eshe", "eshe")])
    tab = open_desk(room)
    tab.click("Rounds")
    expect tab.texts(css("tbody tr > :first-child"))
      == ["amina", "baraka", "chege", "eshe"].map(name => "{name} Joint champion")
    expect tab.texts(css("tbody tr > :nth-child(2)")) == ["0", "0", "0", "0"]
    expect tab.texts(css("tbody tr > :nth-child(3)"))
      == ["一 yī Wrong", "二 èr Wrong", "三 sān Wrong", ""]

    tab.click("Students")
    expect tab.texts(css("main h2")) == ["Judge", "Contestants (4)"]
    expect not tab.screen().contains("can take over as judge")
    tab.click("Words")
    expect tab.texts(css("main h2")) == ["Unused words (7)"] and tab.count(css(".hanzi")) == 7
    expect tab.count(css(".halves button")) == 0
    tab.click("More")
    expect tab.texts(css("[role=menuitem]")) == ["New bee with this class", "Delete"]
  })
}

// ## Names

// Two Brian Otienos are at the board, with Amina between them. Returns the class, and those two.
fn two_brians() -> (Classroom, Pupil, Pupil) {
  room = empty_classroom()
  first = entered(room, "brian", "Brian Otieno")
  room.teacher.send(Server.students.enter(room.id, [room.amina.id]))
  second = entered(room, "otieno", "Brian Otieno")
  start_round(room, 1)
  call_up(room, room.amina)
  (room, first, second)
}

test "namesakes are numbered in their listed order, and latecomers change no number" {
  play(() => {
    (room, first, second) = two_brians()
    judge = open_live(room, room.judge)
    expect judge.texts(css(".sheet strong")) == ["Brian Otieno (1)", "amina", "Brian Otieno (2)"]
    for mark in ["Brian Otieno (1) wrong", "amina right", "Brian Otieno (2) right"] {
      judge.click("Mark {mark}")
    }

    judge.click("Hand in the marks")
    expect open_projector(room).texts(css(".gone strong")) == ["Brian Otieno (1)"]

    phone = open_live(room, second)
    phone.resize(360, 740)
    expect phone.is_visible("You're Brian Otieno (2) in this bee.")
    expect phone.is_visible("You're still in.") and not phone.received_text().contains("brian@")
    expect phone.texts(css(".face")) == ["a", "BO", "BO"]
    expect open_live(room, room.amina).count(css(".my-name")) == 0

    tab = open_desk(room)
    tab.click("End and share the title")
    expect tab.texts(css("dialog p"))[0].starts_with("amina and Brian Otieno (2) will be joint")
    tab.click("Cancel")
    tab.click("Students")
    expect tab.texts(css(".entered strong, .entered small")) == [
      "Brian Otieno (1)", "brian@example.com",
      "amina", "amina@example.com",
      "Brian Otieno (2)", "otieno@example.com",
    ]

    other_id = room.teacher.send(Server.students.rematch(room.id, "Term 2"))
    room.teacher.send(Server.students.take_off(other_id, first.id))
    expect names_in(Classroom { ..room, id: other_id }) == ["amina", "Brian Otieno"]

    four: List<Text> = ["Brian Otieno (1)", "amina", "Brian Otieno (2)", "brian otieno (3)"]
    _ = entered(room, "late", "brian otieno")
    expect names_in(room) == four
    kill()
    start([])
    expect names_in(room) == four
    _ = entered(room, "prank", "Brian Otieno (2)")
    expect names_in(room) == four + ["Brian Otieno (2) (1)"]
  })
}

// Plays a bee between Amina and two students with these names. Returns all that each screen and
// question showed on the way, with the labels of its buttons.
fn all_screens(one: Str, other: Str) -> List<Text> {
  room = empty_classroom()
  (winner, loser) = (entered(room, "one", one), entered(room, "other", other))
  room.teacher.send(Server.students.enter(room.id, [room.amina.id]))
  start_round(room, 1)
  (names, tab) = (names_in(room), open_desk(room))
  tabs = [tab, open_projector(room), open_live(room, room.judge), open_live(room, winner)]

  var seen = List<Text>()
  ask(tab, "Withdraw {names[0]}", "Cancel", edit seen)
  call_up(room, room.amina)
  look_at(tabs, edit seen)
  hand_in(room, missed_by: [winner, loser])
  wait(3s)
  tabs[2].click("Correct a mark")
  winner.client.send(Server.appeals.file(room.id, 0, :other, ""))
  tab.click("Rounds")
  look_at(tabs, edit seen)
  tab.visit("/bees/{room.id}/appeals")
  ask(tab, "Uphold {names[0]}'s appeal", "Uphold it", edit seen)
  tab.click("Live")
  ask(tab, "End and share the title", "Cancel", edit seen)

  start_round(room, 2)
  play_word(room, room.amina, missed_by: [room.amina])
  tab.click("Students")
  ask(tab, "Make {names[1]} the judge", "Make them the judge", edit seen)
  tab.click("Live")
  tabs_left = [tab, tabs[1], tabs[3], open_live(room, loser), room.amina.client.open_tab("/")]
  look_at(tabs_left, edit seen)
  ask(tab, "Name {names[0]} the champion", "End the bee", edit seen)
  look_at(tabs_left, edit seen)
  seen
}

fn look_at(tabs: [BrowserTab], edit seen: List<Text>) {
  wait(3s)
  for tab in tabs { seen.push(tab.screen()) }
}

fn ask(tab: BrowserTab, button: Str, answer: Str, edit seen: List<Text>) {
  look_at([tab], edit seen)
  tab.click(button)
  look_at([tab], edit seen)
  tab.click(answer)
}

test "no screen, button or question names a namesake without their number" {
  set_time_limit(2m)
  play(() => {
    for screen in all_screens("Brian Otieno", "Brian Otieno") {
      expect screen.contains("Brian Otieno") or screen.starts_with("at /\n")
      expect not screen
        .replace("Brian Otieno (1)", "")
        .replace("Brian Otieno (2)", "")
        .contains("Brian")
    }
  })
}

test "no name can move the text around it, on any screen or in any question" {
  set_time_limit(2m)
  play(() => {
    (one, other) =
      each(("Zuri\u{202e}", "\u{2067}Eshe\u{200f}"), ("محمد علي", "\u{2069}محمد\u{2029}علي"))
    for screen in all_screens(one, other) {
      expect keeps_to_itself(screen.replace("مع", ""))  // Initials have a box of their own.
    }
  })
}
