import test_tabs { css, open_tab }
import server/scenarios { wait }
import ./account { join_by_form, joined, signed_in }
import ./classroom { new_classroom, play_round }
import ./main { play }
import ./people { invited }
import ./students

with scenarios

test "only a teacher sets up a bee, and other teachers don't see it" {
  play(() => {
    (teacher, _) = invited("li", :teacher)
    _ = teacher.send(Server.bees.create("Form 2"))
    expect joined("amina").send(Server.bees.create("Mine")) fails e and e.kind is :forbidden
    expect signed_in("admin").send(Server.bees.mine()).is_empty()
  })
}

test "a teacher's bees are listed newest first" with test_tabs {
  play(() => {
    tab = signed_in("admin").open_tab("/")
    for title in ["Form 1", "Form 2"] {
      tab.type("Name a new bee", title)
      tab.click("Set it up")
      tab.visit("/")
    }

    expect tab.texts(css(".bee-cards h2")) == ["Form 2", "Form 1"]
  })
}

test "a new student is told to wait for their teacher, and can sign out" with test_tabs {
  play(() => {
    tab = open_tab("/")
    join_by_form(tab, "amina")
    expect tab.has_text(css("main"), "You aren't in a bee yet.") and not tab.is_visible("Set it up")
    tab.click("Your account")
    tab.click("Sign out")
    expect tab.is_visible("Sign in")
  })
}

test "a teacher renames a bee and deletes it, and a student who is watching is told"
    with test_tabs {
  play(() => {
    room = new_classroom()
    tab = room.teacher.open_tab("/bees/{room.id}")
    amina = room.amina.client.open_tab("/bees/{room.id}")
    tab.click("More")
    tab.click("Rename")
    tab.type("Name of this bee", "The final")
    tab.click("Save")
    expect tab.texts(css("h1")) == ["The final"]

    tab.click("More")
    tab.click("Delete")
    tab.click("Delete it")
    wait(3s)
    expect tab.address() == "/" and tab.count(css(".bee-cards li")) == 0
    expect amina.is_visible("That bee has been deleted, or you aren't in it.")
  })
}

test "a new bee for the same class has everyone back in, but for those who left" with test_tabs {
  play(() => {
    room = new_classroom()
    play_round(room, missed_by: ["amina"])
    room.teacher.send(Server.people.set_disabled(room.chege.id, true))
    tab = room.teacher.open_tab("/bees/{room.id}")
    tab.click("More")
    tab.click("New bee with this class")
    tab.type("Name of the new bee", "Term 2")
    tab.click("Set it up")
    expect tab.texts(css("h1")) == ["Term 2"] and tab.is_visible("With li, judged by juma")
    expect tab.texts(css(".remaining strong")) == ["amina", "baraka"]
  })
}

test "a student can't rename, repeat or delete a bee" {
  play(() => {
    room = new_classroom()
    for student in [room.amina.client, room.judge.client] {
      replies = [
        student.post_call(Server.bees.rename(room.id, Edit.of("Form 2", "Mine"))),
        student.post_call(Server.students.rematch(room.id, "Mine")),
        student.post_call(Server.bees.delete(Seen.of(student.send(Server.bees.summary(room.id))))),
      ]
      expect replies.all(reply => reply.status() == 403)
    }
  })
}
