import test_tabs { css }
import server/scenarios { wait }
import ./account { signed_in }
import ./classroom { new_classroom, pupil }
import ./main { play }
import ./people

with scenarios

test "a teacher enters students and picks a judge, and the bee appears for them" with test_tabs {
  play(() => {
    phones = ["chege", "amina", "baraka", "dalia"].map(name => pupil(name).client.open_tab("/"))
    tab = signed_in("admin").open_tab("/")
    tab.type("Name a new bee", "Form 2")
    tab.click("Set it up")
    tab.click("Students")
    tab.click(css("thead input"))
    tab.click("Enter ticked students")
    tab.click("Make baraka the judge")
    tab.click("Take dalia off")
    expect tab.texts(css(".entered strong")) == ["amina", "chege"]
    expect tab.texts(css(".judge strong")) == ["baraka"]
    wait(5s)
    expect phones[2].is_visible("You're the judge")
    expect phones[0].is_visible("Form 2") and not phones[3].is_visible("Form 2")
  })
}

test "the judge can't compete, and only a current student can do either" {
  play(() => {
    room = new_classroom()
    expect room.teacher.send(Server.students.enter(room.id, [room.judge.id])) fails e
      and e.message == "The judge can't compete too."

    leaver = pupil("dalia")
    room.teacher.send(Server.people.set_disabled(leaver.id, true))
    for id in [room.teacher_id, leaver.id, "nobody"] {
      expect room.teacher.send(Server.students.enter(room.id, [id])) fails e
        and e.message.contains("a current student")
      expect room.teacher.send(Server.students.make_judge(room.id, id)) fails e
        and e.message.contains("a current student")
    }
  })
}

test "a student can't see or change the roster" {
  play(() => {
    room = new_classroom()
    for student in [room.amina.client, room.judge.client] {
      expect student.send(Server.students.roster(room.id)) fails e and e.kind is :forbidden
      for call in [
        Server.students.enter(room.id, [room.amina.id]),
        Server.students.take_off(room.id, room.baraka.id),
        Server.students.make_judge(room.id, room.amina.id),
      ] {
        expect student.send(call) fails e and e.message == "Only the teacher can do that."
      }
    }
  })
}
