import tasks
import test_tabs { css, in_row }
import server/scenarios { kill, start, wait }
import ./account { signed_in }
import ./appeals
import ./bees
import ./classroom {
  all_marked, answer_id, board_of, call_up, latest_of, new_classroom, play_round, standings, write,
}
import ./contest { Verdict }
import ./judging
import ./main { play }
import ./people
import ./students
import ./words

with scenarios

// ## Through the page

test "a new bee tells its teacher what it still needs" with test_tabs {
  play(() => {
    room = new_classroom(pasted: "")
    tab = room.teacher.open_tab("/bees/{room.id}")
    expect tab.texts(css(".checklist .done a")) == ["Enter the students", "Choose a judge"]
    expect tab.is_visible("Add some words first.") and not tab.is_visible("Begin round 1")
    expect room.teacher.send(Server.desk.begin_round(room.id, 1)) fails e
      and e.message == "Add some words first."

    unjudged = room.teacher.send(Server.bees.create("Form 3"))
    expect room.teacher.send(Server.desk.begin_round(unjudged, 1)) fails e
      and e.message == "Choose a judge first."
  })
}

test "a teacher runs a bee from its first round to its champion" with test_tabs {
  play(() => {
    room = new_classroom()
    (tab, judge) =
      (room.teacher.open_tab("/bees/{room.id}"), room.judge.client.open_tab("/bees/{room.id}"))
    tab.click("Begin round 1")
    expect tab.texts(css(".this-round strong, .this-round .hanzi"))
      == ["amina", "一", "baraka", "二", "chege", "三"]
    tab.click("Withdraw chege")
    tab.click("Withdraw")

    tab.click("Call baraka for round 1")
    expect tab.texts(css(".square")) == ["二"]
    tab.click("Swap word")
    expect tab.texts(css(".square")) == ["三"] and tab.has_text(css("main"), "8 unused words left.")
    wait(3s)
    judge.click("Right")
    wait(3s)
    tab.click("Call amina to the board")
    wait(3s)
    judge.click("Wrong")
    wait(3s)

    tab.click("Name baraka the champion")
    tab.click("End the bee")
    expect tab.is_visible("Won by baraka") and tab.texts(css(".stage h2")) == ["baraka"]
    tab.click("Rounds")
    expect tab.texts(css(".standing")) == ["Champion", "Out in round 1", "Withdrawn"]
    tab.visit("/")
    expect tab.is_visible("3 contestants") and tab.is_visible("Won by baraka")
  })
}

test "the teacher is asked before misses are forgiven, and can wait for an appeal" with test_tabs {
  play(() => {
    room = new_classroom()
    play_round(room, missed_by: ["amina", "baraka", "chege"])
    tab = room.teacher.open_tab("/bees/{room.id}")
    tab.click("Begin round 2")
    expect tab.has_text(css("dialog"), "Nobody can appeal round 1 afterward.")
    tab.click("Cancel")
    expect board_of(room).round == 1

    room.amina.client.send(Server.appeals.file(room.id, 0, :misjudged, ""))
    room.teacher.send(Server.appeals.decide(room.id, 0, true, ""))
    expect standings(room) == [:still_in, :out(1), :out(1)]

    // The round has a right answer now, so nothing is forgiven.
    room.baraka.client.send(Server.appeals.file(room.id, 1, :misjudged, ""))
    room.teacher.send(Server.appeals.decide(room.id, 1, true, ""))
    wait(3s)
    tab.click("Begin round 2")
    expect tab.count(css("dialog")) == 0 and board_of(room).round == 2
  })
}

test "the button beside a makeup word asks too, and goes on if the teacher agrees" with test_tabs {
  play(() => {
    room = new_classroom()
    play_round(room, missed_by: ["chege"])
    play_round(room)
    play_round(room, missed_by: ["amina", "baraka"])
    room.chege.client.send(Server.appeals.file(room.id, 2, :misjudged, ""))
    room.teacher.send(Server.appeals.decide(room.id, 2, true, ""))
    tab = room.teacher.open_tab("/bees/{room.id}")
    expect tab.is_visible("Call chege for a makeup word")
    tab.click("Begin round 4")
    expect tab.has_text(css("dialog"), "Nobody can appeal round 3 afterward.")
    tab.click("Forgive and begin")
    expect tab.texts(css(".this-round strong")) == ["amina", "baraka"]
  })
}

test "the question before a withdrawal says how many makeup words are cancelled" with test_tabs {
  play(() => {
    room = new_classroom()
    play_round(room, missed_by: ["amina"])
    play_round(room)
    play_round(room)
    room.amina.client.send(Server.appeals.file(room.id, 0, :misjudged, ""))
    room.teacher.send(Server.appeals.decide(room.id, 0, true, ""))
    tab = room.teacher.open_tab("/bees/{room.id}")
    tab.click(in_row("Makeup for round 2", "Withdraw amina"))
    expect tab.has_text(css("dialog"), "2 makeup words will be cancelled.")
    tab.click("Cancel")

    // The word at the board is still owed.
    write(room, "amina", :right)
    call_up(room, "amina")
    wait(3s)
    tab.click("Withdraw amina")
    expect tab.has_text(css("dialog"), "1 makeup word will be cancelled.")
    tab.click("Withdraw")
    expect standings(room) == [:withdrawn, :still_in, :still_in]

    tab.click("Begin round 4")
    tab.click("Withdraw baraka")
    expect tab.has_text(css("dialog"), "Withdraw baraka?")
      and not tab.has_text(css("dialog"), "makeup")
  })
}

// ## Without the page, as anyone could call the server

test "a bee runs to its champion, through a restart, and is then closed" {
  play(() => {
    room = new_classroom()
    play_round(room, missed_by: ["chege"])
    play_round(room, missed_by: ["amina", "baraka"])
    kill()
    start([])
    expect standings(room) == [:still_in, :still_in, :out(1)]
    expect board_of(room).announcement == "Everyone missed in round 2, so it puts nobody out."

    play_round(room, missed_by: ["baraka"])
    room.teacher.send(Server.desk.name_champion(room.id, room.amina.id))
    expect board_of(room).champions == ["amina"]
    expect room.judge.client.send(Server.judging.correct(room.id, 6, :right)) fails e
      and e.message == "This bee is over. Its champion has been named."
  })
}

test "only the teacher runs the bee, and only the judge records a verdict" {
  play(() => {
    room = new_classroom()
    room.teacher.send(Server.desk.begin_round(room.id, 1))
    call_up(room, "amina")
    word_id = answer_id(room)
    for (caller, status) in [
      (room.amina.client, 403),
      (room.judge.client, 403),
      (signed_in("admin"), 404),
    ] {
      expect caller.post_call(Server.desk.plan(room.id)).status() == status
      for call in [
        Server.desk.begin_round(room.id, 2),
        Server.desk.call_to_board(room.id, [room.baraka.id], 1),
        Server.desk.swap_word(room.id, word_id),
        Server.desk.withdraw(room.id, room.baraka.id),
        Server.desk.name_champion(room.id, room.amina.id),
      ] {
        expect caller.post_call(call).status() == status
      }
    }

    expect room.amina.client.send(Server.judging.answer(room.id)) fails e and e.kind is :forbidden
    for caller in [room.amina.client, room.teacher] {
      for call in [
        Server.judging.record(room.id, word_id, all_marked(room, :right)),
        Server.judging.correct(room.id, 0, :right),
      ] {
        expect caller.send(call) fails e and e.message.starts_with("Only the judge")
      }
    }
  })
}

test "a judge who is replaced, or a teacher who is demoted, no longer sees the word" {
  play(() => {
    room = new_classroom()
    room.teacher.send(Server.desk.begin_round(room.id, 1))
    call_up(room, "amina")
    room.teacher.send(Server.students.make_judge(room.id, classroom.pupil("dalia").id))
    signed_in("admin").send(Server.people.set_role(room.teacher_id, :student))
    for caller in [room.judge.client, room.teacher] {
      expect caller.send(Server.judging.answer(room.id)) fails e and e.kind is :not_found
    }
  })
}

test "a judge who is made a teacher can't judge until they're a student again" {
  play(() => {
    (room, admin) = (new_classroom(), signed_in("admin"))
    room.teacher.send(Server.desk.begin_round(room.id, 1))
    call_up(room, "amina")
    verdict = Server.judging.record(room.id, answer_id(room), all_marked(room, :right))
    admin.send(Server.people.set_role(room.judge.id, :teacher))
    expect room.judge.client.send(Server.judging.answer(room.id)) fails e and e.kind is :not_found
    expect room.judge.client.send(verdict) fails e and e.kind is :not_found

    admin.send(Server.people.set_role(room.judge.id, :student))
    room.judge.client.send(verdict)
    expect latest_of(room)?.is_right == true
  })
}

test "of calls or verdicts that are sent at once, exactly one is taken" {
  play(() => {
    room = new_classroom()
    room.teacher.send(Server.desk.begin_round(room.id, 1))
    simulate(only: [], () => {
      ids = [room.amina.id, room.baraka.id, room.chege.id]
      called = tasks.map_index(
        3,
        i => room.teacher.post_call(Server.desk.call_to_board(room.id, [ids[i]], 1)),
      )
      expect called.count(reply => reply.status() == 200) == 1

      (word_id, sheets) = (answer_id(room), Verdict.all.map(verdict => all_marked(room, verdict)))
      judged = tasks.map_index(2, i => {
        room.judge.client.post_call(Server.judging.record(room.id, word_id, sheets[i]))
      })

      expect judged.count(reply => reply.status() == 200) == 1
      expect room.teacher.send(Server.desk.plan(room.id)).words_left == 9
    })
  })
}

test "a verdict is saved once, even if the server crashes or its disk fails" {
  play(() => {
    room = new_classroom()
    room.teacher.send(Server.desk.begin_round(room.id, 1))
    write(room, "amina", :right)
    call_up(room, "baraka")
    verdict = Server.judging.record(room.id, answer_id(room), all_marked(room, :wrong))
    same_call = room.judge.client.with_header("idempotency-key", "baraka")
    _ = simulate(() => same_call.post_call(verdict))
    same_call.send(verdict)
    expect latest_of(room)?.index == 1 and standings(room) == [:still_in, :out(1), :still_in]
  })
}

test "a word that has been read can't be edited, removed or added again" {
  play(() => {
    room = new_classroom()
    top = copy room.teacher.send(Server.words.unused(room.id))[0]
    room.teacher.send(Server.desk.begin_round(room.id, 1))
    call_up(room, "amina")
    expect room.teacher.send(Server.words.paste(room.id, "一, yi1")).count == 0
    replies = [
      room.teacher.post_call(Server.words.remove(room.id, calls.Seen.of(top))),
      room.teacher.post_call(Server.words.move(room.id, top.id, none)),
      room.teacher.post_call(
        Server.words.update(room.id, top.id, calls.Edit.of(top.word, top.word))
      ),
    ]
    expect replies.all(reply => reply.contains("That word has been used or removed."))
  })
}
