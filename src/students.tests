import server/scenarios { kill, start }
import ./appeals
import ./bees
import ./board
import ./classroom {
  Classroom, Pupil, after_amina_misses, all_marked, answer_id, board_of, call_up, entered,
  new_classroom, play_round, play_word, pupil, set_size, standings, start_round, verdicts,
}
import ./desk
import ./judging
import ./main { play }
import ./people

with scenarios

test "the judge can't compete, and only a current student can do either" {
  play(() => {
    room = new_classroom()
    expect room.teacher.send(Server.students.enter(room.id, [room.judge.id])) fails e
      and e.message == "The judge can't compete too."

    leaver = pupil("dalia")
    room.teacher.send(Server.people.set_disabled(leaver.id, true))
    for id in [room.teacher_id, leaver.id, "nobody"] {
      expect room.teacher.send(Server.students.enter(room.id, [id])) fails e
        and e.message.contains("a current student")
      expect room.teacher.send(Server.students.make_judge(room.id, id)) fails e
        and e.message.contains("a current student")
    }
  })
}

test "a student can't see or change the roster" {
  play(() => {
    room = new_classroom()
    for student in [room.amina.client, room.judge.client] {
      expect student.send(Server.students.roster(room.id)) fails e and e.kind is :forbidden
      for call in [
        Server.students.enter(room.id, [room.amina.id]),
        Server.students.take_off(room.id, room.baraka.id),
        Server.students.make_judge(room.id, room.amina.id),
      ] {
        expect student.send(call) fails e and e.message == "Only the teacher can do that."
      }
    }
  })
}

// ## A stand-in judge

// Returns the class with its new judge.
fn judged_by(room: Classroom, judge: Pupil) -> Classroom {
  room.teacher.send(Server.students.make_judge(room.id, judge.id))
  Classroom { ..room, judge }
}

test "a contestant who is out can judge, and that ends their contest for good" {
  play(() => {
    room = after_amina_misses()
    (amina, filing) = (room.amina.client, Server.appeals.file(room.id, 2, :misjudged, ""))
    results = amina.send(Server.board.history(room.id))
    stood_in = judged_by(room, room.amina)
    expect amina.send(Server.judging.correct(room.id, 2, :right)) fails e
      and e.message == "It's too late to correct that verdict."
    expect amina.send(filing) fails e and e.kind is :forbidden
    expect amina.send(Server.board.history(room.id)) == results

    start_round(room, 2)
    call_up(room, room.baraka)
    verdict = Server.judging.record(room.id, answer_id(room), all_marked(room, :right))
    expect room.judge.client.send(verdict) fails e and e.kind is :not_found
    amina.send(verdict)
    play_word(stood_in, room.chege, missed_by: [room.chege])

    _ = judged_by(room, room.judge)
    kill()
    start([])
    room.teacher.send(Server.students.enter(room.id, [room.amina.id]))
    expect amina.send(Server.appeals.docket(room.id)).appealable.is_empty()
    expect amina.send(filing) fails e
      and e.message == "You've judged in this bee, so you can't appeal."

    room.teacher.send(Server.desk.name_champion(room.id, room.baraka.id))
    expect board_of(room).champions == ["baraka"]
      and standings(room) == [:out(1), :still_in, :out(2)]
  })
}

test "a contestant who is in, or whose appeal is waiting, can't judge" {
  play(() => {
    room = after_amina_misses()
    room.amina.client.send(Server.appeals.file(room.id, 2, :misjudged, ""))
    expect judged_by(room, room.amina) fails e and e.message.contains("their appeal is waiting")
    expect judged_by(room, room.baraka) fails e and e.message.contains("they're competing")

    is_upheld = each(false, true)
    room.teacher.send(Server.appeals.decide(room.id, 2, is_upheld, ""))
    seating = room.teacher.post_call(Server.students.make_judge(room.id, room.amina.id))
    expect seating.status() == if is_upheld { 400 } else { 200 }
  })
}

test "a contestant who is withdrawn can judge, and one who is only at risk can't" {
  play(() => {
    room = new_classroom()
    start_round(room, 1)
    room.teacher.send(Server.desk.withdraw(room.id, room.chege.id))
    stood_in = judged_by(room, room.chege)
    play_word(stood_in, room.amina, missed_by: [room.amina])
    expect judged_by(room, room.amina) fails e and e.message.contains("they're competing")
    play_word(stood_in, room.baraka)
    expect standings(room) == [:out(1), :still_in, :withdrawn]
  })
}

test "no judge can bring a stand-in back by correcting the answer that put them out" {
  play(() => {
    room = new_classroom()
    play_round(room, missed_by: [room.amina, room.baraka])
    judge = judged_by(judged_by(room, room.amina), each(room.amina, room.judge)).judge
    expect judge.client.send(Server.judging.correct(room.id, 2, :wrong)) fails e
      and e.message == "It's too late to correct that verdict."
  })
}

test "a stand-in's verdicts can be corrected by the next judge, until she's seated again" {
  play(() => {
    room = new_classroom()
    _ = entered(room, "eshe", "eshe")
    set_size(room, 2)
    start_round(room, 1)
    play_word(room, room.amina, missed_by: [room.amina])
    play_word(judged_by(room, room.amina), room.chege, missed_by: [room.chege])

    _ = judged_by(room, room.judge)
    room.judge.client.send(Server.judging.correct(room.id, 2, :right))
    room.judge.client.send(Server.judging.correct(room.id, 3, :wrong))
    expect verdicts(room) == ["chege 二 right", "eshe 二 wrong"]

    _ = judged_by(room, room.amina)
    expect room.amina.client.send(Server.judging.correct(room.id, 2, :wrong)) fails e
      and e.message == "It's too late to correct that verdict."
  })
}

test "a latecomer can be entered under a stand-in, who competes again in a new bee" {
  play(() => {
    first = after_amina_misses()
    room = judged_by(first, first.amina)
    room.teacher.send(Server.students.enter(room.id, [first.judge.id]))
    expect room.teacher.send(Server.students.enter(room.id, [room.amina.id])) fails e
      and e.message == "The judge can't compete too."

    next_id = room.teacher.send(Server.students.rematch(room.id, "Term 2"))
    next = room.amina.client.send(Server.bees.summary(next_id))
    expect next.my_seat is :contestant and next.entered == 4 and next.judge is none
  })
}
