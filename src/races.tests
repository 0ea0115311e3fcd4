// Calls that arrive together, at the moments when the order matters most. Each race has to end as
// if one call had come first. A scene is too long for `simulate` to try it in many orders, so most
// of these take a generated lead, and each input is run in a different order of the server's tasks.
import calls
import tasks
import server/scenarios { Reply, set_disk_fault, wait }
import ./appeals
import ./classroom {
  after_three_rounds, all_marked, answer_id, board_of, call_up, class_of_five, names_at_board,
  new_classroom, play_round, play_word, pupil, standings, start_round, verdicts,
  with_amina_at_board,
}
import ./contest { Verdict }
import ./desk
import ./judging
import ./main { play }
import ./students

with scenarios

// How many milliseconds the first call is ahead by. If it's negative, the second is ahead.
type Lead = Int where -100 <= it <= 100

// Sends two calls, and says of each whether it was accepted. The disk is slow, so that the later
// one often arrives while the earlier one is still being saved.
fn race(
  lead: Lead,
  first: concurrent fn() -> Reply,
  second: concurrent fn() -> Reply,
  first_refusal: Int = 400,
) -> (Bool, Bool) {
  set_disk_fault(:slow(60ms))
  (one, other) = tasks.all(
    () => {
      wait(1ms * max(-lead, 0))
      first()
    },
    () => {
      wait(1ms * max(lead, 0))
      second()
    },
  )
  set_disk_fault(:ok)

  // Whichever is well ahead is accepted, so both ways of ending are tried.
  expect (one.status() == 200 or one.status() == first_refusal) and other.status() is 200 | 400
  expect (lead < 50 or one.status() == 200) and (lead > -50 or other.status() == 200)
  (one.status() == 200, other.status() == 200)
}

test "an appeal or the champion's naming is accepted, and never both" (lead: Lead) {
  play(() => {
    room = new_classroom()
    play_round(room, missed_by: [room.baraka, room.chege])
    (is_appealed, is_named) = race(
      lead,
      () => room.baraka.client.post_call(Server.appeals.file(room.id, 1, :misjudged, "")),
      () => room.teacher.post_call(Server.desk.name_champion(room.id, room.amina.id)),
    )
    expect is_appealed != is_named
    expect board_of(room).entrants[1].is_appealing == is_appealed
    expect board_of(room).champions == if is_named { ["amina"] } else { [] }
  })
}

test "after everyone has missed, an appeal or the next round is accepted, and never both" (
  lead: Lead,
) {
  play(() => {
    room = new_classroom()
    play_round(room, missed_by: [room.amina, room.baraka, room.chege])
    (is_appealed, has_begun) = race(
      lead,
      () => room.amina.client.post_call(Server.appeals.file(room.id, 0, :misjudged, "")),
      () => room.teacher.post_call(Server.desk.begin_round(room.id, 2)),
    )
    expect is_appealed != has_begun and board_of(room).round == if has_begun { 2 } else { 1 }

    // Nobody who has begun round 2 is put out for a miss in round 1.
    upholding = room.teacher.post_call(Server.appeals.decide(room.id, 0, true, ""))
    expect upholding.status() == if is_appealed { 200 } else { 404 }
    expect standings(room)
      == if is_appealed { [:still_in, :out(1), :out(1)] } else { [:still_in, :still_in, :still_in] }
  })
}

test "a correction or the champion's naming is accepted, and never both" (lead: Lead) {
  play(() => {
    room = new_classroom()
    play_round(room, missed_by: [room.baraka, room.chege])
    (is_corrected, is_named) = race(
      lead,
      () => room.judge.client.post_call(Server.judging.correct(room.id, 2, :right)),
      () => room.teacher.post_call(Server.desk.name_champion(room.id, room.amina.id)),
    )
    expect is_corrected != is_named and board_of(room).champions.is_empty() == is_corrected
    expect standings(room)[2] == if is_corrected { :still_in } else { :out(1) }
  })
}

test "a correction or an appeal of that verdict is accepted, and never both" (lead: Lead) {
  play(() => {
    room = new_classroom()
    play_round(room, missed_by: [room.chege])
    (is_corrected, is_appealed) = race(
      lead,
      () => room.judge.client.post_call(Server.judging.correct(room.id, 2, :right)),
      () => room.chege.client.post_call(Server.appeals.file(room.id, 2, :misjudged, "")),
    )
    latest = board_of(room).latest.map(it => (it.is_right, it.appeal == :pending))
    expect is_corrected != is_appealed and latest == [(is_corrected, is_appealed)]
  })
}

test "an appeal or that student's seat as judge is accepted, and never both" (lead: Lead) {
  play(() => {
    room = new_classroom()
    play_round(room, missed_by: [room.amina])

    // The judge is forbidden to appeal, which is another kind of refusal.
    (is_appealed, is_seated) = race(
      lead,
      () => room.amina.client.post_call(Server.appeals.file(room.id, 0, :misjudged, "")),
      () => room.teacher.post_call(Server.students.make_judge(room.id, room.amina.id)),
      first_refusal: 403,
    )
    expect is_appealed != is_seated and board_of(room).entrants[0].is_appealing == is_appealed
  })
}

test "a correction that brings a student back or their seat as judge is accepted, and never both" (
  lead: Lead,
) {
  play(() => {
    room = new_classroom()
    play_round(room, missed_by: [room.amina, room.baraka])

    // A judge who has been replaced is no longer in the bee.
    (is_corrected, is_seated) = race(
      lead,
      () => room.judge.client.post_call(Server.judging.correct(room.id, 2, :wrong)),
      () => room.teacher.post_call(Server.students.make_judge(room.id, room.amina.id)),
      first_refusal: 404,
    )
    expect is_corrected != is_seated
    expect standings(room)[0] == if is_corrected { :still_in } else { :out(1) }
  })
}

test "a verdict or a swap of that word is accepted, and never both" (lead: Lead) {
  play(() => {
    room = with_amina_at_board()
    (word_id, marks) = (answer_id(room), all_marked(room, :wrong))
    (is_judged, is_swapped) = race(
      lead,
      () => room.judge.client.post_call(Server.judging.record(room.id, word_id, marks)),
      () => room.teacher.post_call(Server.desk.swap_word(room.id, word_id)),
    )
    expect is_judged != is_swapped
    expect verdicts(room) == if is_judged { ["amina 一 wrong"] } else { [] }
    expect room.teacher.send(Server.desk.plan(room.id)).words_left == if is_judged { 9 } else { 8 }
  })
}

test "of two calls to the board, exactly one is accepted" (lead: Lead) {
  play(() => {
    room = new_classroom()
    start_round(room, 1)
    (is_amina, is_baraka) = race(
      lead,
      () => room.teacher.post_call(Server.desk.call_to_board(room.id, [room.amina.id], 1)),
      () => room.teacher.post_call(Server.desk.call_to_board(room.id, [room.baraka.id], 1)),
    )
    expect is_amina != is_baraka
      and names_at_board(room) == [if is_amina { "amina" } else { "baraka" }]
    expect room.teacher.send(Server.desk.plan(room.id)).words_left == 9
  })
}

// ## Groups

test "a group's marks or a writer's withdrawal is accepted, and never both" (lead: Lead) {
  play(() => {
    (room, _, _) = class_of_five(3)
    call_up(room, room.amina)
    (word_id, marks) = (answer_id(room), all_marked(room, :right))
    (is_judged, is_withdrawn) = race(
      lead,
      () => room.judge.client.post_call(Server.judging.record(room.id, word_id, marks)),
      () => room.teacher.post_call(Server.desk.withdraw(room.id, room.baraka.id)),
    )
    expect is_judged != is_withdrawn and verdicts(room).size == if is_judged { 3 } else { 0 }
    expect names_at_board(room) == if is_judged { [] } else { ["amina", "chege"] }
  })
}

test "a call that races a new size brings the group that was named, or nobody" (lead: Lead) {
  play(() => {
    (room, _, _) = class_of_five(2)
    pair = [room.amina.id, room.baraka.id]
    (is_called, is_resized) = race(
      lead,
      () => room.teacher.post_call(Server.desk.call_to_board(room.id, pair, 1)),
      () => room.teacher.post_call(Server.desk.set_group_size(room.id, calls.Edit.of(2, 3))),
    )
    expect is_resized and names_at_board(room) == if is_called { ["amina", "baraka"] } else { [] }
  })
}

test "an appeal and a correction of another writer's verdict are both saved" (lead: Lead) {
  play(() => {
    (room, _, _) = class_of_five(3)
    play_word(room, room.amina, missed_by: [room.baraka, room.chege])
    expect race(
      lead,
      () => room.judge.client.post_call(Server.judging.correct(room.id, 1, :right)),
      () => room.chege.client.post_call(Server.appeals.file(room.id, 2, :misjudged, "")),
    ) == (true, true)
    expect board_of(room).latest.map(it => (it.is_right, it.appeal is not none))
      == [(true, false), (true, false), (false, true)]
  })
}

// ## A shared title

test "the title is shared or another call is accepted, and never both" (lead: Lead) {
  set_time_limit(5m)
  play(() => {
    (room, dalia) = (new_classroom(), pupil("dalia"))
    play_round(room, missed_by: [room.chege])
    (caller, call) = each(
      (room.chege.client, Server.appeals.file(room.id, 2, :misjudged, "")),
      (room.judge.client, Server.judging.correct(room.id, 2, :right)),
      (room.teacher, Server.desk.begin_round(room.id, 2)),
      (room.teacher, Server.students.enter(room.id, [dalia.id])),
    )
    (is_accepted, is_shared) = race(
      lead,
      () => caller.post_call(call),
      () => room.teacher.post_call(Server.desk.share_title(room.id, [
        room.amina.id,
        room.baraka.id,
      ])),
    )
    expect is_accepted != is_shared
    expect board_of(room).champions == if is_shared { ["amina", "baraka"] } else { [] }
  })
}

// ## At the same instant

// These have no lead and a fast disk. `simulate` tries each in a few orders of the server's tasks.
test "when an appeal races the naming of the champion, only one of them happens" {
  play(() => {
    room = after_three_rounds()
    simulate(only: [], () => {
      replies = tasks.map_index(2, i => if i == 0 {
        room.baraka.client.post_call(Server.appeals.file(room.id, 6, :misjudged, ""))
      } else {
        room.teacher.post_call(Server.desk.name_champion(room.id, room.amina.id))
      })

      expect replies.count(reply => reply.status() == 200) == 1
      expect board_of(room).entrants[1].is_appealing == board_of(room).champions.is_empty()
    })
  })
}

test "of calls or verdicts that are sent at once, exactly one is taken" {
  play(() => {
    room = new_classroom()
    start_round(room, 1)
    simulate(only: [], () => {
      ids = [room.amina.id, room.baraka.id, room.chege.id]
      called = tasks.map_index(
        3,
        i => room.teacher.post_call(Server.desk.call_to_board(room.id, [ids[i]], 1)),
      )
      expect called.count(reply => reply.status() == 200) == 1

      (word_id, sheets) = (answer_id(room), Verdict.all.map(verdict => all_marked(room, verdict)))
      judged = tasks.map_index(2, i => {
        room.judge.client.post_call(Server.judging.record(room.id, word_id, sheets[i]))
      })

      expect judged.count(reply => reply.status() == 200) == 1
      expect room.teacher.send(Server.desk.plan(room.id)).words_left == 9
    })
  })
}
