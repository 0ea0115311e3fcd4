// Groups who write the same word at once, through the routes. Amina, Baraka, Chege, Dalia and Eshe
// compete, in that order, and Juma judges.
import calls { Edit }
import server/scenarios
import ./appeals
import ./board
import ./classroom {
  Classroom, Pupil, all_marked, answer_id, board_of, call_up, class_of_five, hand_in, listed,
  names_at_board, play_round, set_size, standings, verdicts,
}
import ./contest { Mark }
import ./desk
import ./judging
import ./main { play }
import ./students

with scenarios

// Everything that the routes about a bee send this student.
fn all_sent_to(room: Classroom, student: Pupil) -> Text {
  [
    student.client.post_call(Server.board.now(room.id)),
    student.client.post_call(Server.board.history(room.id)),
    student.client.post_call(Server.appeals.docket(room.id)),
    student.client.post_call(Server.judging.answer(room.id)),
    student.client.post_call(Server.desk.plan(room.id)),
  ]
    .map(reply => reply.body)
    .join("\n")
}

test "each group has one word, which the class sees once it's judged" {
  play(() => {
    (room, dalia, eshe) = class_of_five(2)
    expect listed(room) == ["amina baraka 一", "chege dalia 二", "eshe 三"]
    call_up(room, "chege")
    expect room.judge.client.send(Server.judging.answer(room.id))?.word.characters == "二"
    for student in [room.amina, room.baraka, room.chege, dalia, eshe] {
      expect not all_sent_to(room, student).contains("二")
    }

    expect listed(room) == ["amina baraka 一", "eshe 三"]
    hand_in(room, missed_by: ["dalia"])
    expect verdicts(room) == ["chege 二 right", "dalia 二 wrong"]
    expect all_sent_to(room, eshe).contains("二")
    expect standings(room) == [:still_in, :still_in, :still_in, :out(1), :still_in]
    expect room.teacher.send(Server.desk.plan(room.id)).words_left == 9
  })
}

test "it's the round, and not the group, that decides whether everyone missed" {
  play(() => {
    (room, _, _) = class_of_five(3)
    call_up(room, "amina")
    hand_in(room, missed_by: ["amina", "baraka", "chege"])
    expect standings(room) == [:at_risk, :at_risk, :at_risk, :still_in, :still_in]

    is_eshe_right = each(false, true)
    call_up(room, "dalia")
    hand_in(room, missed_by: if is_eshe_right { ["dalia"] } else { ["dalia", "eshe"] })
    expect standings(room)[..4].all(it => it == if is_eshe_right { :out(1) } else { :still_in })
    expect standings(room)[4] is :still_in
    expect room.teacher.send(Server.desk.plan(room.id)).everyone_missed == not is_eshe_right
  })
}

fn refusal_of(room: Classroom, word_id: Text, marks: List<Mark>) -> Text? {
  room.judge.client.send(Server.judging.record(room.id, word_id, marks)) catch refusal {
    return refusal.message
  }

  none
}

test "marks are refused unless there's one for each writer now, for the word now" {
  play(() => {
    (room, dalia, eshe) = class_of_five(5)
    call_up(room, "amina")
    (first_word, five) = (answer_id(room), all_marked(room, :right))
    four = five.filter(mark => mark.student_id != eshe.id)
    one_each = "Give one mark to each student who is at the board now."
    expect refusal_of(room, first_word, four) == one_each
    for (others, extra) in [(four, room.amina), (five, room.judge)] {
      marks = others + [Mark { student_id: extra.id, verdict: :wrong }]
      expect refusal_of(room, first_word, marks) == one_each
    }

    room.teacher.send(Server.desk.withdraw(room.id, eshe.id))
    expect refusal_of(room, first_word, five) == one_each
    room.teacher.send(Server.desk.swap_word(room.id, first_word))
    expect refusal_of(room, first_word, four) == "That word is no longer at the board."
    expect room.teacher.send(Server.board.history(room.id)).attempts.is_empty()

    second_word = answer_id(room)
    expect refusal_of(room, second_word, four) is none
    expect refusal_of(room, second_word, four) == "That word is no longer at the board."
    expect verdicts(room)
      == ["amina 二 right", "baraka 二 right", "chege 二 right", "dalia 二 right"]
    expect room.teacher.send(Server.board.history(room.id)).attempts.size == 4
    for student in [room.amina, room.baraka, room.chege, dalia, eshe] {
      expect not all_sent_to(room, student).contains("一")
    }
  })
}

test "an appeal locks only its own verdict, and a stand-in judge locks them all" {
  play(() => {
    (room, _, eshe) = class_of_five(5)
    call_up(room, "amina")
    hand_in(room, missed_by: ["chege", "dalia", "eshe"])
    room.chege.client.send(Server.appeals.file(room.id, 2, :misjudged, ""))
    too_late = "It's too late to correct that verdict."
    expect room.judge.client.send(Server.judging.correct(room.id, 2, :right)) fails e
      and e.message == too_late
    room.judge.client.send(Server.judging.correct(room.id, 3, :right))
    room.judge.client.send(Server.judging.correct(room.id, 0, :wrong))
    expect room.teacher.send(Server.appeals.docket(room.id)).cases.map(it => it.also_wrong)
      == [["amina", "eshe"]]

    room.teacher.send(Server.appeals.decide(room.id, 2, true, ""))
    expect standings(room) == [:out(1), :still_in, :still_in, :still_in, :out(1)]
    room.teacher.send(Server.students.make_judge(room.id, eshe.id))
    for index in 0..5 {
      expect eshe.client.send(Server.judging.correct(room.id, index, :right)) fails e
        and e.message == too_late
    }
  })
}

test "makeup words come first, and each is written alone" {
  play(() => {
    (room, dalia, eshe) = class_of_five(5)
    call_up(room, "amina")
    hand_in(room, missed_by: ["dalia", "eshe"])
    play_round(room)
    for (student, index) in [(dalia, 3), (eshe, 4)] {
      student.client.send(Server.appeals.file(room.id, index, :variant_form, ""))
      room.teacher.send(Server.appeals.decide(room.id, index, true, ""))
    }

    room.teacher.send(Server.desk.begin_round(room.id, 3))
    expect listed(room) == ["dalia 三", "dalia 四", "eshe 五", "eshe 六", "amina baraka chege 七"]
    expect room.teacher.send(Server.desk.call_to_board(room.id, [dalia.id, eshe.id], 2)) fails _
  })
}

test "a new size leaves the group at the board alone, and a call for an old group is refused" {
  play(() => {
    (room, dalia, _) = class_of_five(2)
    call_up(room, "amina")
    set_size(room, 3)
    expect names_at_board(room) == ["amina", "baraka"] and listed(room) == ["chege dalia eshe 二"]
    hand_in(room)
    expect room.teacher.send(
      Server.desk.call_to_board(room.id, [room.chege.id, dalia.id], 1)
    ) fails e and e.message == "The list has changed, so choose again whom to call."
    expect board_of(room).at_board is none
  })
}

test "only the teacher sets the size, from 1 to 60, and only until the end" {
  play(() => {
    (room, _, eshe) = class_of_five(3)
    for student in [room.judge, room.amina] {
      expect student.client.send(Server.desk.set_group_size(room.id, Edit.of(3, 4))) fails e
        and e.kind is :forbidden
    }

    // The page's own calls can't hold a size that's out of range.
    setting = room.teacher.new_call(Server.desk.set_group_size(room.id, Edit.of(3, 60)))
    for (size, status) in [(0, 400), (61, 400), (60, 200)] {
      body = setting.body.replace(`"now":60`, "\"now\":{size}")
      expect room.teacher.post("/_calls/desk/set_group_size", body).status() == status
    }

    call_up(room, "amina")
    hand_in(room, missed_by: ["amina", "baraka", "chege", "dalia"])
    room.teacher.send(Server.desk.name_champion(room.id, eshe.id))
    expect set_size(room, 4) fails e and e.message.starts_with("This bee is over.")
    next_id = room.teacher.send(Server.students.rematch(room.id, "Term 2"))
    expect room.teacher.send(Server.desk.plan(next_id)).group_size == 60
  })
}

test "a group's verdicts are saved all together or not at all, even if the server or its disk fails" {
  play(() => {
    (room, _, _) = class_of_five(3)
    call_up(room, "amina")
    var marks = all_marked(room, :right)
    marks[1].verdict = :wrong
    handing_in = Server.judging.record(room.id, answer_id(room), marks)
    same_call = room.judge.client.with_header("idempotency-key", "first group")
    _ = simulate(() => same_call.post_call(handing_in))

    as_given: List<Text> = ["amina 一 right", "baraka 一 wrong", "chege 一 right"]
    expect verdicts(room) == if names_at_board(room).size == 3 { [] } else { as_given }
    same_call.send(handing_in)
    expect verdicts(room) == as_given
    expect room.teacher.send(Server.board.history(room.id)).attempts.size == 3
  })
}
