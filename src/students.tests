import test_tabs { BrowserTab, css }
import server/scenarios { kill, start, wait }
import ./account { signed_in }
import ./appeals
import ./bees
import ./board
import ./classroom {
  Classroom, Pupil, all_marked, answer_id, board_of, call_up, new_classroom, play_round, pupil,
  standings, write,
}
import ./desk
import ./judging
import ./main { play }
import ./people

with scenarios

test "a teacher enters students and picks a judge, and the bee appears for them" with test_tabs {
  play(() => {
    phones = ["chege", "amina", "baraka", "dalia"].map(name => pupil(name).client.open_tab("/"))
    tab = signed_in("admin").open_tab("/")
    tab.type("Name a new bee", "Form 2")
    tab.click("Set it up")
    tab.click("Students")
    tab.click(css("thead input"))
    tab.click("Enter ticked students")
    tab.click("Make baraka the judge")
    tab.click("Take dalia off")
    expect tab.texts(css(".entered strong")) == ["amina", "chege"]
    expect tab.texts(css(".judge strong")) == ["baraka"]
    wait(5s)
    expect phones[2].is_visible("You're the judge")
    expect phones[0].is_visible("Form 2") and not phones[3].is_visible("Form 2")
  })
}

test "a tick stays while a search hides it, and is entered with the rest" with test_tabs {
  play(() => {
    for name in ["amina", "baraka", "chege", "dalia"] { _ = pupil(name) }
    teacher = signed_in("admin")
    tab = teacher.open_tab("/bees/{teacher.send(Server.bees.create("Form 2"))}/students")
    for name in ["amina", "chege"] {
      search_for(tab, name)
      expect tab.count(css("tbody tr")) == 1
      tab.click("Select {name}")
    }

    expect tab.is_visible("2 ticked")

    // The box at the top only ticks or unticks those who are shown.
    search_for(tab, "dalia")
    tab.click("Select all rows shown")
    expect tab.is_visible("3 ticked")
    tab.click("Select all rows shown")
    search_for(tab, "")
    expect tab.is_checked("Select amina") and not tab.is_checked("Select dalia")

    // Whoever is made the judge no longer counts.
    tab.click("Select baraka")
    tab.click("Make baraka the judge")
    search_for(tab, "nobody")
    expect tab.is_visible("2 ticked")
    tab.click("Enter ticked students")
    expect tab.texts(css(".entered strong")) == ["amina", "chege"]
    expect tab.is_visible("0 ticked") and tab.is_disabled("Enter ticked students")
  })
}

test "a student who is ticked while others are being entered stays ticked" with test_tabs {
  play(() => {
    for name in ["amina", "baraka"] { _ = pupil(name) }
    teacher = signed_in("admin")
    tab = teacher.open_tab("/bees/{teacher.send(Server.bees.create("Form 2"))}/students")
    tab.set_network(:offline)
    for label in ["Select amina", "Enter ticked students", "Select baraka"] { tab.click(label) }
    tab.set_network(:ok)
    wait(10s)
    expect tab.texts(css(".entered strong")) == ["amina"]
    expect tab.is_checked("Select baraka") and tab.is_visible("1 ticked")
    tab.click("Enter ticked students")
    expect tab.texts(css(".entered strong")) == ["amina", "baraka"]
  })
}

fn search_for(tab: BrowserTab, name: Str) {
  tab.type("Search", name)
  wait(1s)
}

test "a run of students, or all of them on every page, can be ticked at once" with test_tabs {
  play(() => {
    for number in 10..37 { _ = pupil("s{number}") }
    teacher = signed_in("admin")
    tab = teacher.open_tab("/bees/{teacher.send(Server.bees.create("Form 2"))}/students")
    tab.click("Select s11")
    tab.key_down("shift")
    tab.click("Select s14")
    tab.key_up("shift")
    expect tab.is_visible("4 ticked") and tab.count(css("tbody input:checked")) == 4
    tab.click("Clear selection")
    expect tab.count(css("input:checked")) == 0

    tab.click("Select all rows shown")
    expect tab.is_visible("25 ticked")
    tab.click("Select all 27")
    tab.click("Enter ticked students")
    expect tab.is_visible("Contestants (27)")
  })
}

test "the judge can't compete, and only a current student can do either" {
  play(() => {
    room = new_classroom()
    expect room.teacher.send(Server.students.enter(room.id, [room.judge.id])) fails e
      and e.message == "The judge can't compete too."

    leaver = pupil("dalia")
    room.teacher.send(Server.people.set_disabled(leaver.id, true))
    for id in [room.teacher_id, leaver.id, "nobody"] {
      expect room.teacher.send(Server.students.enter(room.id, [id])) fails e
        and e.message.contains("a current student")
      expect room.teacher.send(Server.students.make_judge(room.id, id)) fails e
        and e.message.contains("a current student")
    }
  })
}

test "a student can't see or change the roster" {
  play(() => {
    room = new_classroom()
    for student in [room.amina.client, room.judge.client] {
      expect student.send(Server.students.roster(room.id)) fails e and e.kind is :forbidden
      for call in [
        Server.students.enter(room.id, [room.amina.id]),
        Server.students.take_off(room.id, room.baraka.id),
        Server.students.make_judge(room.id, room.amina.id),
      ] {
        expect student.send(call) fails e and e.message == "Only the teacher can do that."
      }
    }
  })
}

// ## A stand-in judge

// Baraka and Chege are right, and then Amina is wrong, on turn 2.
fn after_amina_misses() -> Classroom {
  room = new_classroom()
  room.teacher.send(Server.desk.begin_round(room.id, 1))
  write(room, "baraka", :right)
  write(room, "chege", :right)
  write(room, "amina", :wrong)
  room
}

// Returns the class with its new judge.
fn judged_by(room: Classroom, judge: Pupil) -> Classroom {
  room.teacher.send(Server.students.make_judge(room.id, judge.id))
  Classroom { ..room, judge }
}

test "a contestant who is out can judge, and that ends their contest for good" {
  play(() => {
    room = after_amina_misses()
    (amina, filing) = (room.amina.client, Server.appeals.file(room.id, 2, :misjudged, ""))
    results = amina.send(Server.board.history(room.id))
    stood_in = judged_by(room, room.amina)
    expect amina.send(Server.judging.correct(room.id, 2, :right)) fails e
      and e.message == "It's too late to correct that verdict."
    expect amina.send(filing) fails e and e.kind is :forbidden
    expect amina.send(Server.board.history(room.id)) == results

    room.teacher.send(Server.desk.begin_round(room.id, 2))
    call_up(room, "baraka")
    verdict = Server.judging.record(room.id, answer_id(room), all_marked(room, :right))
    expect room.judge.client.send(verdict) fails e and e.kind is :not_found
    amina.send(verdict)
    write(stood_in, "chege", :wrong)

    _ = judged_by(room, room.judge)
    kill()
    start([])
    room.teacher.send(Server.students.enter(room.id, [room.amina.id]))
    expect amina.send(Server.appeals.docket(room.id)).appealable.is_empty()
    expect amina.send(filing) fails e
      and e.message == "You've judged in this bee, so you can't appeal."

    room.teacher.send(Server.desk.name_champion(room.id, room.baraka.id))
    expect board_of(room).champions == ["baraka"]
      and standings(room) == [:out(1), :still_in, :out(2)]
  })
}

test "the page offers the seat to those who have finished, and asks first" with test_tabs {
  play(() => {
    room = after_amina_misses()
    tab = room.teacher.open_tab("/bees/{room.id}/students")
    amina = room.amina.client.open_tab("/bees/{room.id}")
    expect tab.count(css(".entered button")) == 1 and amina.is_visible("Appeal")
    tab.click("Make amina the judge")
    expect tab.has_text(
      css("dialog"),
      "This ends their contest for good. They can't appeal or come back",
    )
    tab.click("Cancel")
    expect tab.texts(css(".judge strong")) == ["juma"]

    tab.click("Make amina the judge")
    tab.click("Make them the judge")
    expect tab.texts(css(".judge strong")) == ["amina"] and tab.count(css(".entered button")) == 0
    expect tab.texts(css(".entered strong")) == ["amina", "baraka", "chege"]
    wait(3s)
    expect amina.has_text(css("main"), "You're the judge.")
    expect not amina.is_visible("Appeal") and not amina.is_visible("Change it to right")

    room.teacher.send(Server.desk.begin_round(room.id, 2))
    for (name, verdict) in [("baraka", "Right"), ("chege", "Wrong")] {
      call_up(room, name)
      wait(3s)
      amina.click(verdict)
    }

    // Juma isn't in the contest, so there's nothing to ask.
    tab.click("Make juma the judge")
    wait(3s)
    expect amina.is_visible("You went out in round 1.") and not amina.is_visible("Appeal")
    expect tab.count(css(".entered button")) == 2

    room.teacher.send(Server.desk.name_champion(room.id, room.baraka.id))
    wait(3s)
    expect tab.count(css(".entered button")) == 0
    expect amina.texts(css(".gone strong, .gone small"))
      == ["amina", "Out in round 1", "chege", "Out in round 2"]
  })
}

test "a contestant who is in, or whose appeal is waiting, can't judge" {
  play(() => {
    room = after_amina_misses()
    room.amina.client.send(Server.appeals.file(room.id, 2, :misjudged, ""))
    expect judged_by(room, room.amina) fails e and e.message.contains("their appeal is waiting")
    expect judged_by(room, room.baraka) fails e and e.message.contains("they're competing")

    is_upheld = each(false, true)
    room.teacher.send(Server.appeals.decide(room.id, 2, is_upheld, ""))
    seating = room.teacher.post_call(Server.students.make_judge(room.id, room.amina.id))
    expect seating.status() == if is_upheld { 400 } else { 200 }
  })
}

test "a contestant who is withdrawn can judge, and one who is only at risk can't" {
  play(() => {
    room = new_classroom()
    room.teacher.send(Server.desk.begin_round(room.id, 1))
    room.teacher.send(Server.desk.withdraw(room.id, room.chege.id))
    stood_in = judged_by(room, room.chege)
    write(stood_in, "amina", :wrong)
    expect judged_by(room, room.amina) fails e and e.message.contains("they're competing")
    write(stood_in, "baraka", :right)
    expect standings(room) == [:out(1), :still_in, :withdrawn]
  })
}

test "no judge can bring a stand-in back by correcting the answer that put them out" {
  play(() => {
    room = new_classroom()
    play_round(room, missed_by: ["amina", "baraka"])
    judge = judged_by(judged_by(room, room.amina), each(room.amina, room.judge)).judge
    expect judge.client.send(Server.judging.correct(room.id, 2, :wrong)) fails e
      and e.message == "It's too late to correct that verdict."
  })
}

test "a latecomer can be entered under a stand-in, who competes again in a new bee" {
  play(() => {
    first = after_amina_misses()
    room = judged_by(first, first.amina)
    room.teacher.send(Server.students.enter(room.id, [first.judge.id]))
    expect room.teacher.send(Server.students.enter(room.id, [room.amina.id])) fails e
      and e.message == "The judge can't compete too."

    next_id = room.teacher.send(Server.students.rematch(room.id, "Term 2"))
    next = room.amina.client.send(Server.bees.summary(next_id))
    expect next.my_seat is :contestant and next.entered == 4 and next.judge is none
  })
}
