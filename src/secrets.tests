// Each of these plays a scene twice, changing only a secret, and fails if any route then sends a
// student something different.
import calls { Edit }
import server/scenarios { Reply, anonymous }
import server/two_worlds
import ./appeals
import ./classroom {
  Classroom, call_up, new_classroom, play_round, pupil, set_size, start_round, win_appeal,
}
import ./desk
import ./main { play }
import ./people { invited }
import ./students
import ./word { Word }
import ./words { UnusedWord }

with scenarios

const lion = Word { characters: "狮子", pinyin: "shīzi", meaning: "lion", variants: "獅子" }
const giraffe = Word { characters: "长颈鹿", pinyin: "chángjǐnglù", meaning: "giraffe" }

fn unused_at(room: Classroom, place: Int) -> UnusedWord {
  copy room.teacher.send(Server.words.unused(room.id))[place]
}

fn rewrite(room: Classroom, unused: UnusedWord, secret: Word) -> Reply {
  room.teacher.post_call(Server.words.update(room.id, unused.id, Edit.of(unused.word, secret)))
}

test "no student can tell what an unused word is, even the judge or the one who owes it" {
  set_time_limit(5m)
  two_worlds.run(play, worlds => {
    room = new_classroom()
    play_round(room, missed_by: [room.chege])
    play_round(room)
    play_round(room)
    win_appeal(room, room.chege, 2)
    second_makeup = unused_at(room, 1)
    _ = worlds.secretly_either(
      owner: room.teacher,
      outsiders: [room.chege.client, room.judge.client, anonymous()],
      () => rewrite(room, second_makeup, lion),
      () => rewrite(room, second_makeup, giraffe),
    )
    call_up(room, room.chege)

    // A refusal mustn't confirm a guess.
    for student in [room.chege.client, room.judge.client] {
      _ = student.post_call(Server.words.paste(room.id, "狮子, shi1zi"))
      _ = student.post_call(Server.words.update(room.id, second_makeup.id, Edit.of(lion, lion)))
    }
  })
}

test "a contestant can't tell what the word at the board is" {
  set_time_limit(5m)
  two_worlds.run(play, worlds => {
    room = new_classroom()
    first = unused_at(room, 0)
    _ = worlds.secretly_either(
      owner: room.teacher,
      outsiders: [room.amina.client, room.baraka.client],
      () => rewrite(room, first, lion),
      () => rewrite(room, first, giraffe),
    )
    start_round(room, 1)
    call_up(room, room.amina)
  })
}

test "no writer can tell what their group's word is, even one who is withdrawn meanwhile" {
  set_time_limit(5m)
  two_worlds.run(play, worlds => {
    room = new_classroom()
    set_size(room, 3)
    first = unused_at(room, 0)
    _ = worlds.secretly_either(
      owner: room.teacher,
      outsiders: [room.amina.client, room.baraka.client],
      () => rewrite(room, first, lion),
      () => rewrite(room, first, giraffe),
    )
    start_round(room, 1)
    call_up(room, room.amina)
    room.teacher.send(Server.desk.withdraw(room.id, room.baraka.id))
  })
}

test "neither a classmate nor the judge can tell what the teacher replied" {
  set_time_limit(5m)
  two_worlds.run(play, worlds => {
    room = new_classroom()
    play_round(room, missed_by: [room.chege])
    room.chege.client.send(Server.appeals.file(room.id, 2, :misjudged, ""))
    _ = worlds.secretly_either(
      owner: room.teacher,
      outsiders: [room.amina.client, room.judge.client],
      () => room.teacher.post_call(Server.appeals.decide(room.id, 2, false, "Revise more.")),
      () => room.teacher.post_call(Server.appeals.decide(room.id, 2, false, "")),
    )
  })
}

test "neither a classmate nor the judge can tell why a student appealed" {
  set_time_limit(5m)
  two_worlds.run(play, worlds => {
    room = new_classroom()
    play_round(room, missed_by: [room.chege])
    _ = worlds.secretly_either(
      owner: room.chege.client,
      outsiders: [room.amina.client, room.judge.client],
      () => room.chege.client.post_call(Server.appeals.file(room.id, 2, :misjudged, "Unfair!")),
      () => room.chege.client.post_call(Server.appeals.file(room.id, 2, :variant_form, "")),
    )
  })
}

test "neither another student nor another teacher can tell that a bee exists" {
  set_time_limit(5m)
  two_worlds.run(play, worlds => {
    room = new_classroom()
    (dalia, (wang, _)) = (pupil("dalia"), invited("wang", :teacher))
    _ = worlds.secretly(
      owner: room.teacher,
      outsiders: [dalia.client, wang],
      () => room.teacher.post_call(Server.students.rematch(room.id, "The final")),
    )
  })
}
