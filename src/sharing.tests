// Sharing the title, without the page, as anyone could call the server.
import server/scenarios { kill, start }
import ./appeals
import ./board
import ./classroom {
  board_of, call_up, hand_in, new_classroom, play_round, pupil, share, standings, write,
}
import ./desk
import ./judging
import ./main { play }
import ./people { invited }
import ./students
import ./words

with scenarios

test "once the title is shared, the bee is over, even after a restart" {
  play(() => {
    (room, dalia) = (new_classroom(), pupil("dalia"))
    play_round(room, missed_by: ["chege"])
    share(room, [room.amina, room.baraka])
    ended = board_of(room)
    expect ended.champions == ["amina", "baraka"]
    expect standings(room) == [:still_in, :still_in, :out(1)]
    kill()
    start([])

    for reply in [
      room.teacher.post_call(Server.desk.begin_round(room.id, 2)),
      room.judge.client.post_call(Server.judging.correct(room.id, 2, :right)),
      room.chege.client.post_call(Server.appeals.file(room.id, 2, :other, "")),
      room.teacher.post_call(Server.words.paste(room.id, "水, shui3")),
      room.teacher.post_call(Server.students.enter(room.id, [dalia.id])),
      room.teacher.post_call(Server.desk.name_champion(room.id, room.amina.id)),
      room.teacher.post_call(Server.desk.share_title(room.id, [room.amina.id, room.baraka.id])),
    ] {
      expect reply.status() == 400
        and reply.contains("This bee is over. Its title has been shared.")
    }

    expect board_of(room) == ended

    next_id = room.teacher.send(Server.students.rematch(room.id, "Term 2"))
    next = room.teacher.send(Server.board.now(next_id))
    expect next.entrants.map(it => it.name) == ["amina", "baraka", "chege"]
    expect next.champions.is_empty() and next.round == 0
  })
}

test "only the bee's teacher shares the title, and only between rounds" {
  play(() => {
    room = new_classroom()
    everyone = [room.amina, room.baraka, room.chege]
    expect share(room, everyone) fails e
      and e.message == "The title can't be shared before round 1."

    room.teacher.send(Server.desk.begin_round(room.id, 1))
    for name in ["amina", "baraka"] { write(room, name, :right) }
    too_soon = "The title can't be shared until round 1 is over."
    expect share(room, everyone) fails e and e.message == too_soon
    call_up(room, "chege")
    expect share(room, everyone) fails e and e.message == too_soon
    hand_in(room)

    request = Server.desk.share_title(room.id, everyone.map(it => it.id))
    for student in [room.judge, room.amina] {
      expect student.client.send(request) fails e and e.message == "Only the teacher can do that."
    }

    expect invited("wang", :teacher).0.send(request) fails e and e.kind is :not_found
    expect board_of(room).champions.is_empty()
    room.teacher.send(request)
    expect board_of(room).champions == ["amina", "baraka", "chege"]
  })
}

test "the last student in can't share the title" {
  play(() => {
    room = new_classroom()
    play_round(room, missed_by: ["baraka", "chege"])
    expect share(room, [room.amina]) fails e
      and e.message == "Only one student is still in, so the title can't be shared."
    expect share(room, [room.amina, room.baraka]) fails e and e.message.contains("look again")
    expect board_of(room).champions.is_empty()
  })
}

test "the title goes to all of them or to nobody, even if the server crashes or its disk fails" {
  play(() => {
    room = new_classroom()
    play_round(room, missed_by: ["chege"])
    request = Server.desk.share_title(room.id, [room.amina.id, room.baraka.id])
    same_call = room.teacher.with_header("idempotency-key", "the-bell")
    _ = simulate(() => same_call.post_call(request))
    expect board_of(room).champions is [] | ["amina", "baraka"]
    same_call.send(request)
    expect board_of(room).champions == ["amina", "baraka"]
  })
}
