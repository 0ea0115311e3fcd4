// What a bee calls its people, on each person's page.
import test_tabs { css }
import unicode
import server/scenarios { kill, start, wait }
import ./bees
import ./board
import ./classroom { Classroom, Pupil, board_of, call_up, new_classroom, set_size }
import ./desk
import ./main { play }
import ./people { invited }
import ./students

with scenarios

// Enters a new student, whose address begins with `login`.
fn entered(room: Classroom, login: Str, name: Str) -> Pupil {
  (client, id) = invited(login, shown_as: name)
  room.teacher.send(Server.students.enter(room.id, [id]))
  Pupil { client, id }
}

// A bee with a judge, words and no contestants, who will all write as one group.
fn empty_classroom() -> Classroom {
  room = new_classroom()
  for student in [room.amina, room.baraka, room.chege] {
    room.teacher.send(Server.students.take_off(room.id, student.id))
  }

  set_size(room, 60)
  room
}

fn names_in(room: Classroom) -> List<Text> {
  room.teacher.send(Server.board.now(room.id)).entrants.map(it => it.name)
}

// ## Namesakes

// Two Brian Otienos are at the board, with Amina between them. Returns the class, and those two.
fn two_brians() -> (Classroom, Pupil, Pupil) {
  room = empty_classroom()
  first = entered(room, "brian", "Brian Otieno")
  room.teacher.send(Server.students.enter(room.id, [room.amina.id]))
  second = entered(room, "otieno", "Brian Otieno")
  room.teacher.send(Server.desk.begin_round(room.id, 1))
  call_up(room, "amina")
  (room, first, second)
}

test "namesakes are numbered in their listed order, and latecomers change no number"
    with test_tabs {
  play(() => {
    (room, first, second) = two_brians()
    judge = room.judge.client.open_tab("/bees/{room.id}")
    expect judge.texts(css(".sheet strong")) == ["Brian Otieno (1)", "amina", "Brian Otieno (2)"]
    for mark in ["Brian Otieno (1) wrong", "amina right", "Brian Otieno (2) right"] {
      judge.click("Mark {mark}")
    }

    judge.click("Hand in the marks")
    expect room.teacher.open_tab("/projector/{room.id}").texts(css(".gone strong"))
      == ["Brian Otieno (1)"]

    phone = second.client.open_tab("/bees/{room.id}")
    phone.resize(360, 740)
    expect phone.is_visible("You're Brian Otieno (2) in this bee.")
    expect phone.is_visible("You're still in.") and not phone.received_text().contains("brian@")
    expect phone.texts(css(".face")) == ["a", "BO", "BO"]
    expect room.amina.client.open_tab("/bees/{room.id}").count(css(".my-name")) == 0

    tab = room.teacher.open_tab("/bees/{room.id}")
    tab.click("End and share the title")
    expect tab.texts(css("dialog p"))[0].starts_with("amina and Brian Otieno (2) will be joint")
    tab.click("Cancel")
    tab.click("Students")
    expect tab.texts(css(".entered strong, .entered small")) == [
      "Brian Otieno (1)", "brian@example.com",
      "amina", "amina@example.com",
      "Brian Otieno (2)", "otieno@example.com",
    ]

    other_id = room.teacher.send(Server.students.rematch(room.id, "Term 2"))
    room.teacher.send(Server.students.take_off(other_id, first.id))
    expect names_in(Classroom { ..room, id: other_id }) == ["amina", "Brian Otieno"]

    four: List<Text> = ["Brian Otieno (1)", "amina", "Brian Otieno (2)", "brian otieno (3)"]
    _ = entered(room, "late", "brian otieno")
    expect names_in(room) == four
    kill()
    start([])
    expect names_in(room) == four
    _ = entered(room, "prank", "Brian Otieno (2)")
    expect names_in(room) == four + ["Brian Otieno (2) (1)"]
  })
}
