import server/scenarios { kill, start }
import ./account { signed_in }
import ./appeals
import ./classroom {
  all_marked, answer_id, board_of, call_up, class_of_five, hand_in, listed, names_at_board,
  new_classroom, play_round, play_word, pupil, set_size, share, standings, start_round, win_appeal,
  with_amina_at_board,
}
import ./judging
import ./main { play }
import ./people { invited }
import ./students
import ./words

with scenarios

test "a bee runs to its champion, through a restart, and is then closed" {
  play(() => {
    room = new_classroom()
    play_round(room, missed_by: [room.chege])
    play_round(room, missed_by: [room.amina, room.baraka])
    kill()
    start([])
    expect standings(room) == [:still_in, :still_in, :out(1)]
    expect board_of(room).announcement == "Everyone missed in round 2, so it puts nobody out."

    play_round(room, missed_by: [room.baraka])
    room.teacher.send(Server.desk.name_champion(room.id, room.amina.id))
    expect board_of(room).champions == ["amina"]
    expect room.judge.client.send(Server.judging.correct(room.id, 6, :right)) fails e
      and e.message == "This bee is over. Its champion has been named."
  })
}

test "only the teacher runs the bee, and only the judge records a verdict" {
  play(() => {
    room = with_amina_at_board()
    word_id = answer_id(room)
    for (caller, status) in [
      (room.amina.client, 403),
      (room.judge.client, 403),
      (signed_in("admin"), 404),
    ] {
      expect caller.post_call(Server.desk.plan(room.id)).status() == status
      for call in [
        Server.desk.begin_round(room.id, 2),
        Server.desk.call_to_board(room.id, [room.baraka.id], 1),
        Server.desk.swap_word(room.id, word_id),
        Server.desk.withdraw(room.id, room.baraka.id),
        Server.desk.name_champion(room.id, room.amina.id),
      ] {
        expect caller.post_call(call).status() == status
      }
    }

    expect room.amina.client.send(Server.judging.answer(room.id)) fails e and e.kind is :forbidden
    for caller in [room.amina.client, room.teacher] {
      for call in [
        Server.judging.record(room.id, word_id, all_marked(room, :right)),
        Server.judging.correct(room.id, 0, :right),
      ] {
        expect caller.send(call) fails e and e.message.starts_with("Only the judge")
      }
    }
  })
}

// ## Groups

test "makeup words come first, and each is written alone" {
  play(() => {
    (room, dalia, eshe) = class_of_five(5)
    play_word(room, room.amina, missed_by: [dalia, eshe])
    play_round(room)
    for (student, index) in [(dalia, 3), (eshe, 4)] { win_appeal(room, student, index) }

    start_round(room, 3)
    expect listed(room) == ["dalia 三", "dalia 四", "eshe 五", "eshe 六", "amina baraka chege 七"]
    expect room.teacher.send(Server.desk.call_to_board(room.id, [dalia.id, eshe.id], 2)) fails _
  })
}

test "a new size leaves the group at the board alone, and a call for an old group is refused" {
  play(() => {
    (room, dalia, _) = class_of_five(2)
    call_up(room, room.amina)
    set_size(room, 3)
    expect names_at_board(room) == ["amina", "baraka"] and listed(room) == ["chege dalia eshe 二"]
    hand_in(room)
    expect room.teacher.send(
      Server.desk.call_to_board(room.id, [room.chege.id, dalia.id], 1)
    ) fails e and e.message == "The list has changed, so choose again whom to call."
    expect board_of(room).at_board is none
  })
}

test "only the teacher sets the size, from 1 to 60, and only until the end" {
  play(() => {
    (room, dalia, eshe) = class_of_five(3)
    for student in [room.judge, room.amina] {
      expect student.client.send(Server.desk.set_group_size(room.id, Edit.of(3, 4))) fails e
        and e.kind is :forbidden
    }

    // The page's own calls can't hold a size that's out of range.
    setting = room.teacher.new_call(Server.desk.set_group_size(room.id, Edit.of(3, 60)))
    for (size, status) in [(0, 400), (61, 400), (60, 200)] {
      body = setting.body.replace(`"now":60`, "\"now\":{size}")
      expect room.teacher.post("/_calls/desk/set_group_size", body).status() == status
    }

    play_word(room, room.amina, missed_by: [room.amina, room.baraka, room.chege, dalia])
    room.teacher.send(Server.desk.name_champion(room.id, eshe.id))
    expect set_size(room, 4) fails e and e.message.starts_with("This bee is over.")
    next_id = room.teacher.send(Server.students.rematch(room.id, "Term 2"))
    expect room.teacher.send(Server.desk.plan(next_id)).group_size == 60
  })
}

// ## Sharing the title

test "once the title is shared, the bee is over, even after a restart" {
  play(() => {
    (room, dalia) = (new_classroom(), pupil("dalia"))
    play_round(room, missed_by: [room.chege])
    share(room, [room.amina, room.baraka])
    ended = board_of(room)
    expect ended.champions == ["amina", "baraka"]
    expect standings(room) == [:still_in, :still_in, :out(1)]
    kill()
    start([])

    for reply in [
      room.teacher.post_call(Server.desk.begin_round(room.id, 2)),
      room.judge.client.post_call(Server.judging.correct(room.id, 2, :right)),
      room.chege.client.post_call(Server.appeals.file(room.id, 2, :other, "")),
      room.teacher.post_call(Server.words.paste(room.id, "水, shui3")),
      room.teacher.post_call(Server.students.enter(room.id, [dalia.id])),
      room.teacher.post_call(Server.desk.name_champion(room.id, room.amina.id)),
      room.teacher.post_call(Server.desk.share_title(room.id, [room.amina.id, room.baraka.id])),
    ] {
      expect reply.status() == 400
        and reply.contains("This bee is over. Its title has been shared.")
    }

    expect board_of(room) == ended

    next_id = room.teacher.send(Server.students.rematch(room.id, "Term 2"))
    next = room.teacher.send(Server.board.now(next_id))
    expect next.entrants.map(it => it.name) == ["amina", "baraka", "chege"]
    expect next.champions.is_empty() and next.round == 0
  })
}

test "only the bee's teacher shares the title, and only between rounds" {
  play(() => {
    room = new_classroom()
    everyone = [room.amina, room.baraka, room.chege]
    expect share(room, everyone) fails e
      and e.message == "The title can't be shared before round 1."

    start_round(room, 1)
    for student in [room.amina, room.baraka] { play_word(room, student) }
    too_soon = "The title can't be shared until round 1 is over."
    expect share(room, everyone) fails e and e.message == too_soon
    call_up(room, room.chege)
    expect share(room, everyone) fails e and e.message == too_soon
    hand_in(room)

    request = Server.desk.share_title(room.id, everyone.map(it => it.id))
    for student in [room.judge, room.amina] {
      expect student.client.send(request) fails e and e.message == "Only the teacher can do that."
    }

    expect invited("wang", :teacher).0.send(request) fails e and e.kind is :not_found
    expect board_of(room).champions.is_empty()
    room.teacher.send(request)
    expect board_of(room).champions == ["amina", "baraka", "chege"]
  })
}

test "the last student in can't share the title" {
  play(() => {
    room = new_classroom()
    play_round(room, missed_by: [room.baraka, room.chege])
    expect share(room, [room.amina]) fails e
      and e.message == "Only one student is still in, so the title can't be shared."
    expect share(room, [room.amina, room.baraka]) fails e and e.message.contains("look again")
    expect board_of(room).champions.is_empty()
  })
}

test "if several things stand in the way, each ending has its own first reason" {
  play(() => {
    room = new_classroom()
    start_round(room, 1)
    play_word(room, room.amina)
    play_word(room, room.baraka, missed_by: [room.baraka])
    room.baraka.client.send(Server.appeals.file(room.id, 1, :misjudged, ""))
    expect room.teacher.send(Server.desk.name_champion(room.id, room.amina.id)) fails e
      and e.message == "No champion can be named while an appeal is waiting."
    expect share(room, [room.amina, room.chege]) fails e
      and e.message == "The title can't be shared until round 1 is over."

    play_word(room, room.chege, missed_by: [room.chege])
    expect share(room, [room.amina]) fails e
      and e.message == "Only one student is still in, so the title can't be shared."
  })
}

test "the title goes to all of them or to nobody, even if the server crashes or its disk fails" {
  play(() => {
    room = new_classroom()
    play_round(room, missed_by: [room.chege])
    request = Server.desk.share_title(room.id, [room.amina.id, room.baraka.id])
    same_call = room.teacher.with_header("idempotency-key", "the-bell")
    _ = simulate(() => same_call.post_call(request))
    expect board_of(room).champions is [] | ["amina", "baraka"]
    same_call.send(request)
    expect board_of(room).champions == ["amina", "baraka"]
  })
}
