import tasks
import server/scenarios { kill, start }
import ./account { signed_in }
import ./classroom {
  all_marked, answer_id, board_of, call_up, latest_of, new_classroom, play_round, standings, write,
}
import ./contest { Verdict }
import ./judging
import ./main { play }
import ./people
import ./students
import ./words

with scenarios

test "a bee runs to its champion, through a restart, and is then closed" {
  play(() => {
    room = new_classroom()
    play_round(room, missed_by: ["chege"])
    play_round(room, missed_by: ["amina", "baraka"])
    kill()
    start([])
    expect standings(room) == [:still_in, :still_in, :out(1)]
    expect board_of(room).announcement == "Everyone missed in round 2, so it puts nobody out."

    play_round(room, missed_by: ["baraka"])
    room.teacher.send(Server.desk.name_champion(room.id, room.amina.id))
    expect board_of(room).champions == ["amina"]
    expect room.judge.client.send(Server.judging.correct(room.id, 6, :right)) fails e
      and e.message == "This bee is over. Its champion has been named."
  })
}

test "only the teacher runs the bee, and only the judge records a verdict" {
  play(() => {
    room = new_classroom()
    room.teacher.send(Server.desk.begin_round(room.id, 1))
    call_up(room, "amina")
    word_id = answer_id(room)
    for (caller, status) in [
      (room.amina.client, 403),
      (room.judge.client, 403),
      (signed_in("admin"), 404),
    ] {
      expect caller.post_call(Server.desk.plan(room.id)).status() == status
      for call in [
        Server.desk.begin_round(room.id, 2),
        Server.desk.call_to_board(room.id, [room.baraka.id], 1),
        Server.desk.swap_word(room.id, word_id),
        Server.desk.withdraw(room.id, room.baraka.id),
        Server.desk.name_champion(room.id, room.amina.id),
      ] {
        expect caller.post_call(call).status() == status
      }
    }

    expect room.amina.client.send(Server.judging.answer(room.id)) fails e and e.kind is :forbidden
    for caller in [room.amina.client, room.teacher] {
      for call in [
        Server.judging.record(room.id, word_id, all_marked(room, :right)),
        Server.judging.correct(room.id, 0, :right),
      ] {
        expect caller.send(call) fails e and e.message.starts_with("Only the judge")
      }
    }
  })
}

test "a judge who is replaced, or a teacher who is demoted, no longer sees the word" {
  play(() => {
    room = new_classroom()
    room.teacher.send(Server.desk.begin_round(room.id, 1))
    call_up(room, "amina")
    room.teacher.send(Server.students.make_judge(room.id, classroom.pupil("dalia").id))
    signed_in("admin").send(Server.people.set_role(room.teacher_id, :student))
    for caller in [room.judge.client, room.teacher] {
      expect caller.send(Server.judging.answer(room.id)) fails e and e.kind is :not_found
    }
  })
}

test "a judge who is made a teacher can't judge until they're a student again" {
  play(() => {
    (room, admin) = (new_classroom(), signed_in("admin"))
    room.teacher.send(Server.desk.begin_round(room.id, 1))
    call_up(room, "amina")
    verdict = Server.judging.record(room.id, answer_id(room), all_marked(room, :right))
    admin.send(Server.people.set_role(room.judge.id, :teacher))
    expect room.judge.client.send(Server.judging.answer(room.id)) fails e and e.kind is :not_found
    expect room.judge.client.send(verdict) fails e and e.kind is :not_found

    admin.send(Server.people.set_role(room.judge.id, :student))
    room.judge.client.send(verdict)
    expect latest_of(room)?.is_right == true
  })
}

test "of calls or verdicts that are sent at once, exactly one is taken" {
  play(() => {
    room = new_classroom()
    room.teacher.send(Server.desk.begin_round(room.id, 1))
    simulate(only: [], () => {
      ids = [room.amina.id, room.baraka.id, room.chege.id]
      called = tasks.map_index(
        3,
        i => room.teacher.post_call(Server.desk.call_to_board(room.id, [ids[i]], 1)),
      )
      expect called.count(reply => reply.status() == 200) == 1

      (word_id, sheets) = (answer_id(room), Verdict.all.map(verdict => all_marked(room, verdict)))
      judged = tasks.map_index(2, i => {
        room.judge.client.post_call(Server.judging.record(room.id, word_id, sheets[i]))
      })

      expect judged.count(reply => reply.status() == 200) == 1
      expect room.teacher.send(Server.desk.plan(room.id)).words_left == 9
    })
  })
}

test "a verdict is saved once, even if the server crashes or its disk fails" {
  play(() => {
    room = new_classroom()
    room.teacher.send(Server.desk.begin_round(room.id, 1))
    write(room, "amina", :right)
    call_up(room, "baraka")
    verdict = Server.judging.record(room.id, answer_id(room), all_marked(room, :wrong))
    same_call = room.judge.client.with_header("idempotency-key", "baraka")
    _ = simulate(() => same_call.post_call(verdict))
    same_call.send(verdict)
    expect latest_of(room)?.index == 1 and standings(room) == [:still_in, :out(1), :still_in]
  })
}

test "a word that has been read can't be edited, removed or added again" {
  play(() => {
    room = new_classroom()
    top = copy room.teacher.send(Server.words.unused(room.id))[0]
    room.teacher.send(Server.desk.begin_round(room.id, 1))
    call_up(room, "amina")
    expect room.teacher.send(Server.words.paste(room.id, "一, yi1")).count == 0
    replies = [
      room.teacher.post_call(Server.words.remove(room.id, calls.Seen.of(top))),
      room.teacher.post_call(Server.words.move(room.id, top.id, none)),
      room.teacher.post_call(
        Server.words.update(room.id, top.id, calls.Edit.of(top.word, top.word))
      ),
    ]
    expect replies.all(reply => reply.contains("That word has been used or removed."))
  })
}
