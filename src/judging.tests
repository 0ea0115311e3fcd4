import server/scenarios
import ./account { signed_in }
import ./appeals
import ./classroom {
  Classroom, all_marked, all_sent_to, answer_id, board_of, call_up, class_of_five, names_at_board,
  new_classroom, play_word, pupil, standings, start_round, verdicts, with_amina_at_board,
}
import ./desk
import ./main { play }
import ./people
import ./students

with scenarios

fn refusal_of(room: Classroom, word_id: Text, marks: List<Mark>) -> Text? {
  room.judge.client.send(Server.judging.record(room.id, word_id, marks)) catch refusal {
    return refusal.message
  }

  none
}

test "marks are refused unless there's one for each writer now, for the word now" {
  play(() => {
    (room, dalia, eshe) = class_of_five(5)
    call_up(room, room.amina)
    (first_word, five) = (answer_id(room), all_marked(room, :right))
    four = five.filter(mark => mark.student_id != eshe.id)
    one_each = "Give one mark to each student who is at the board now."
    expect refusal_of(room, first_word, four) == one_each
    for (others, extra) in [(four, room.amina), (five, room.judge)] {
      marks = others + [Mark { student_id: extra.id, verdict: :wrong }]
      expect refusal_of(room, first_word, marks) == one_each
    }

    room.teacher.send(Server.desk.withdraw(room.id, eshe.id))
    expect refusal_of(room, first_word, five) == one_each
    room.teacher.send(Server.desk.swap_word(room.id, first_word))
    expect refusal_of(room, first_word, four) == "That word is no longer at the board."
    expect room.teacher.send(Server.board.history(room.id)).attempts.is_empty()

    second_word = answer_id(room)
    expect refusal_of(room, second_word, four) is none
    expect refusal_of(room, second_word, four) == "That word is no longer at the board."
    expect verdicts(room)
      == ["amina 二 right", "baraka 二 right", "chege 二 right", "dalia 二 right"]
    expect room.teacher.send(Server.board.history(room.id)).attempts.size == 4
    for student in [room.amina, room.baraka, room.chege, dalia, eshe] {
      expect not all_sent_to(room, student).contains("一")
    }
  })
}

test "an appeal locks only its own verdict, and a stand-in judge locks them all" {
  play(() => {
    (room, dalia, eshe) = class_of_five(5)
    play_word(room, room.amina, missed_by: [room.chege, dalia, eshe])
    room.chege.client.send(Server.appeals.file(room.id, 2, :misjudged, ""))
    too_late = "It's too late to correct that verdict."
    expect room.judge.client.send(Server.judging.correct(room.id, 2, :right)) fails e
      and e.message == too_late
    room.judge.client.send(Server.judging.correct(room.id, 3, :right))
    room.judge.client.send(Server.judging.correct(room.id, 0, :wrong))
    expect room.teacher.send(Server.appeals.docket(room.id)).cases.map(it => it.also_wrong)
      == [["amina", "eshe"]]

    room.teacher.send(Server.appeals.decide(room.id, 2, true, ""))
    expect standings(room) == [:out(1), :still_in, :still_in, :still_in, :out(1)]
    room.teacher.send(Server.students.make_judge(room.id, eshe.id))
    for index in 0..5 {
      expect eshe.client.send(Server.judging.correct(room.id, index, :right)) fails e
        and e.message == too_late
    }
  })
}

test "a judge who is replaced, or a teacher who is demoted, no longer sees the word" {
  play(() => {
    room = with_amina_at_board()
    room.teacher.send(Server.students.make_judge(room.id, pupil("dalia").id))
    signed_in("admin").send(Server.people.set_role(room.teacher_id, :student))
    for caller in [room.judge.client, room.teacher] {
      expect caller.send(Server.judging.answer(room.id)) fails e and e.kind is :not_found
    }
  })
}

test "a judge who is made a teacher can't judge until they're a student again" {
  play(() => {
    (room, admin) = (new_classroom(), signed_in("admin"))
    start_round(room, 1)
    call_up(room, room.amina)
    verdict = Server.judging.record(room.id, answer_id(room), all_marked(room, :right))
    admin.send(Server.people.set_role(room.judge.id, :teacher))
    expect room.judge.client.send(Server.judging.answer(room.id)) fails e and e.kind is :not_found
    expect room.judge.client.send(verdict) fails e and e.kind is :not_found

    admin.send(Server.people.set_role(room.judge.id, :student))
    room.judge.client.send(verdict)
    expect verdicts(room) == ["amina 一 right"]
  })
}

test "a verdict is saved once, even if the server crashes or its disk fails" {
  play(() => {
    room = new_classroom()
    start_round(room, 1)
    play_word(room, room.amina)
    call_up(room, room.baraka)
    verdict = Server.judging.record(room.id, answer_id(room), all_marked(room, :wrong))
    same_call = room.judge.client.with_header("idempotency-key", "baraka")
    _ = simulate(() => same_call.post_call(verdict))
    same_call.send(verdict)
    expect board_of(room).latest.map(it => it.index) == [1]
    expect standings(room) == [:still_in, :out(1), :still_in]
  })
}

test "a group's verdicts are saved all together or not at all, even if the server or its disk fails" {
  play(() => {
    (room, _, _) = class_of_five(3)
    call_up(room, room.amina)
    var marks = all_marked(room, :right)
    marks[1].verdict = :wrong
    handing_in = Server.judging.record(room.id, answer_id(room), marks)
    same_call = room.judge.client.with_header("idempotency-key", "first group")
    _ = simulate(() => same_call.post_call(handing_in))

    as_given: List<Text> = ["amina 一 right", "baraka 一 wrong", "chege 一 right"]
    expect verdicts(room) == if names_at_board(room).size == 3 { [] } else { as_given }
    same_call.send(handing_in)
    expect verdicts(room) == as_given
    expect room.teacher.send(Server.board.history(room.id)).attempts.size == 3
  })
}
