// The Live screen, as the judge sees it.
import random
import test_tabs { BrowserTab, css }
import server/scenarios { wait }
import ../appeals
import ../chance { pick }
import ../classroom {
  Classroom, answer_id, board_of, call_up, class_of_five, large_class, names_at_board,
  new_classroom, play_word, set_size, standings, start_round, verdicts, with_amina_at_board,
}
import ../desk
import ../main { play }
import ./bad_connection { Seed, pause, press_if_able, trouble_network }
import ./tabs { open_live }

with scenarios, test_tabs

// ## A lone writer

test "the judge sees the answer first, and the class sees it once it's judged" {
  play(() => {
    room = new_classroom()
    (judge, amina) = (open_live(room, room.judge), open_live(room, room.amina))
    start_round(room, 1)
    call_up(room, room.amina)
    wait(3s)
    expect judge.texts(css(".square")) == ["一"] and judge.is_visible("Also accepted: 壹")
    expect amina.is_visible("It's your turn. Go to the board, and listen.")
    expect not amina.received_text().contains("一") and not amina.is_visible("Right")

    judge.click("Wrong")
    wait(3s)
    expect amina.texts(css(".square")) == ["一"] and amina.texts(css(".verdict")) == ["Wrong"]
    expect amina.is_visible("You missed. You stay in only if everyone misses this round.")

    judge.click("Change it to right")
    wait(3s)
    expect amina.is_visible("You're still in.") and amina.texts(css(".verdict")) == ["Right"]
    expect not judge.received_text().contains("二")
  })
}

test "a verdict is recorded once, whatever the network does" {
  play(() => {
    room = with_amina_at_board()
    tab = open_live(room, room.judge)
    tab.set_network(each(:lost_request(1), :lost_reply(1), :repeat(5s)))
    tab.click("Right")
    wait(45s)
    expect board_of(room).latest.map(it => it.index) == [0] and tab.is_visible("Change it to wrong")
  })
}

test "a verdict that arrives after its word was swapped isn't applied to the new word" {
  play(() => {
    room = with_amina_at_board()
    tab = open_live(room, room.judge)
    tab.set_network(:late_request(2s))
    tab.click("Wrong")
    room.teacher.send(Server.desk.swap_word(room.id, answer_id(room)))
    wait(6s)
    expect tab.has_text(css("body"), "That word is no longer at the board.")
    expect names_at_board(room) == ["amina"]
  })
}

// ## A group

fn marks_shown(tab: BrowserTab) -> List<Text> {
  tab.texts(css(".sheet strong, .sheet [aria-pressed=true]"))
}

test "the judge marks each writer, changes their mind, and hands the marks in" {
  play(() => {
    (room, _, _) = class_of_five(3)
    call_up(room, room.amina)
    tab = open_live(room, room.judge)
    expect tab.texts(css(".square")) == ["一"] and marks_shown(tab) == ["amina", "baraka", "chege"]
    for label in ["Mark amina wrong", "Mark baraka wrong", "Mark amina right"] { tab.click(label) }
    expect tab.is_visible("1 right, 1 wrong, 1 still to mark")
      and tab.is_disabled("Hand in the marks")

    tab.click("Rounds")
    tab.click("Live")
    tab.click("Mark chege wrong")
    expect marks_shown(tab) == ["amina", "Right", "baraka", "Wrong", "chege", "Wrong"]
    wait(3s)
    expect verdicts(room).is_empty()

    tab.set_network(each(:ok, :lost_request(1), :lost_reply(1), :repeat(5s)))
    tab.click("Hand in the marks")
    wait(45s)
    expect verdicts(room) == ["amina 一 right", "baraka 一 wrong", "chege 一 wrong"]
  })
}

test "a withdrawal keeps the judge's other marks, and a swap clears them" {
  play(() => {
    (room, dalia, _) = class_of_five(4)
    call_up(room, room.amina)
    tab = open_live(room, room.judge)
    for label in ["Mark amina right", "Mark baraka wrong", "Mark dalia right"] { tab.click(label) }
    room.teacher.send(Server.desk.withdraw(room.id, dalia.id))
    wait(3s)
    expect marks_shown(tab) == ["amina", "Right", "baraka", "Wrong", "chege"]

    room.teacher.send(Server.desk.swap_word(room.id, answer_id(room)))
    wait(3s)
    expect marks_shown(tab) == ["amina", "baraka", "chege"]

    // Whether or not they've been marked, the last writer takes one press.
    is_marked = each(false, true)
    tab.click(if is_marked { "Mark amina wrong" } else { "Mark baraka right" })
    for student in [room.baraka, room.chege] {
      room.teacher.send(Server.desk.withdraw(room.id, student.id))
    }

    wait(3s)
    tab.click(if is_marked { "Hand in the marks" } else { "Wrong" })
    expect verdicts(room) == ["amina 三 wrong"]
  })
}

test "the judge can correct each of a group's verdicts that hasn't been appealed" {
  play(() => {
    (room, _, _) = class_of_five(3)
    play_word(room, room.amina, missed_by: [room.baraka, room.chege])
    room.chege.client.send(Server.appeals.file(room.id, 2, :misjudged, ""))
    tab = open_live(room, room.judge)
    tab.click("Correct a mark")
    expect tab.texts(css(".corrections button"))
      == ["Change amina to wrong", "Change baraka to right"]
    tab.click("Change baraka to right")
    tab.click("Change amina to wrong")
    expect verdicts(room) == ["amina 一 wrong", "baraka 一 right", "chege 一 wrong"]
  })
}

test "on a phone, a group of 30 has large buttons, and the answer stays in sight" {
  set_time_limit(2m)
  play(() => {
    room = large_class(30)
    set_size(room, 30)
    start_round(room, 1)
    call_up(room, room.amina)
    tab = open_live(room, room.judge)
    tab.resize(360, 740)
    expect tab.bounding_boxes(css(".sheet button"))
      .all(it => it.width >= 44.0 and it.height >= 44.0)
    expect not tab.overflows_horizontally(css("html"))
    for i, name in names_at_board(room) {
      tab.click("Mark {name} {if i % 4 == 0 { "wrong" } else { "right" }}")
      answer = tab.bounding_box(css(".squares"))
      expect answer.y >= tab.bounding_box(css(".shell > header")).height
        and answer.y + answer.height < 740.0
    }

    tab.click("Hand in the marks")
    expect board_of(room).latest.map(it => it.is_right) == List.filled_by(30, i => i % 4 != 0)
  })
}

// ## Marks that are on their way

// Amina, Baraka and Chege are at the board. The judge's phone is offline, and he has handed in the
// marks right, right and wrong.
fn handed_in_offline() -> (Classroom, BrowserTab) {
  room = with_amina_at_board(size: 3)
  tab = open_live(room, room.judge)
  tab.set_network(:offline)
  for label in ["Mark amina right", "Mark baraka right", "Mark chege wrong", "Hand in the marks"] {
    tab.click(label)
  }

  (room, tab)
}

test "marks that are on their way can't be changed, and are corrected once saved" {
  play(() => {
    (room, tab) = handed_in_offline()
    for has_left in [false, true] {
      if has_left {
        tab.click("Rounds")
        wait(5s)
        tab.click("Live")
      }

      expect tab.is_disabled("Mark chege right") and tab.count(css(".sheet button:enabled")) == 0
      expect tab.texts(css(".tally")) == ["2 right, 1 wrong. The marks are on their way."]
    }

    tab.set_network(:ok)
    wait(10s)
    expect verdicts(room) == ["amina 一 right", "baraka 一 right", "chege 一 wrong"]
    tab.click("Correct a mark")
    tab.click("Change chege to right")
    expect standings(room) == [:still_in, :still_in, :still_in]
  })
}

test "if the marks are refused, the judge is told, and the sheet opens with them kept" {
  play(() => {
    (room, tab) = handed_in_offline()
    is_away = each(false, true)
    if is_away { tab.click("Rounds") }
    room.teacher.send(Server.desk.withdraw(room.id, room.baraka.id))
    tab.set_network(:ok)
    wait(10s)
    expect tab.screen()
      .contains("The marks weren't taken. Give one mark to each student who is at the board now.")

    if is_away { tab.click("Live") }
    expect marks_shown(tab) == ["amina", "Right", "chege", "Wrong"]
    tab.click("Mark chege right")
    tab.click("Hand in the marks")
    expect verdicts(room) == ["amina 一 right", "chege 一 right"]
  })
}

test "if the marks can't be sent, the judge is told, and the sheet opens with them kept" {
  play(() => {
    (room, tab) = handed_in_offline()
    wait(45s)
    expect tab.screen().contains("The marks weren't taken. The server can't be reached.")
    expect marks_shown(tab) == ["amina", "Right", "baraka", "Right", "chege", "Wrong"]
    tab.click("Mark chege right")
    tab.set_network(:ok)
    wait(10s)
    expect verdicts(room).is_empty()
    tab.click("Hand in the marks")
    expect verdicts(room) == ["amina 一 right", "baraka 一 right", "chege 一 right"]
  })
}

test "the judge isn't told that the marks weren't taken, if they may have been" {
  play(() => {
    (room, tab) = handed_in_offline()
    tab.set_network(:lost_reply(1000))
    wait(1m)
    expect verdicts(room) == ["amina 一 right", "baraka 一 right", "chege 一 wrong"]
    expect tab.screen().contains("may or may not have been saved")
    expect not tab.screen().contains("weren't taken")
  })
}

test "the marks that are saved are the last that the judge's sheet showed" (seed: Seed) {
  set_time_limit(2m)
  play(() => {
    var rng = random.new(u32(seed)), shown = List.filled(3, true)
    (room, names) = (new_classroom(), ["amina", "baraka", "chege"])
    set_size(room, 3)
    start_round(room, 1)
    call_up(room, room.amina)
    tab = open_live(room, room.judge)
    for name in names { tab.click("Mark {name} right") }
    trouble_network(edit rng, tab)
    tab.click("Hand in the marks")
    for _ in 0..12 {
      match rng.below(8) {
        0 => tab.set_network(:ok)
        1 => press_if_able(tab, pick(edit rng, ["Rounds", "Live"]))
        2 | 3 => press_if_able(tab, "Hand in the marks")
        else =>
          press_if_able(tab, "Mark {pick(edit rng, names)} {pick(edit rng, ["right", "wrong"])}")
      }

      if tab.is_visible(css(".sheet")) {
        shown = tab.texts(css(".sheet [aria-pressed=true]")).map(mark => mark == "Right")
      }

      pause(edit rng)
    }

    // If nothing has been saved by now, the sheet is open, and still has his marks.
    tab.set_network(:ok)
    wait(45s)
    if board_of(room).latest.is_empty() {
      tab.click("Live")
      tab.click("Hand in the marks")
    }

    expect board_of(room).latest.map(it => it.is_right) == shown
  })
}
