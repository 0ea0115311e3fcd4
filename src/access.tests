import server/access_test { Customer }
import server/scenarios { TestClient, anonymous }
import server/two_worlds
import ./account { joined, signed_in }
import ./appeals
import ./bees
import ./classroom { Classroom, answer_id, call_up, play_round, pupil, set_size, start_round }
import ./desk
import ./judging
import ./main { play }
import ./people { invited }
import ./students
import ./word { Word }
import ./words

// This fails if a user can see or change what's another's, or use what's only for teachers. It
// finds each export by itself.
test "each route keeps users apart" with scenarios {
  set_time_limit(5m)
  access_test.run(play, set_up_class, [
    :shared("/_calls/account/join"),
    :shared("/_calls/reset/*"),

    // Every teacher sees the school's accounts, and may enter any student in their own bee.
    :shared("/_calls/people/*"),
    :shared_reply("/_calls/students/roster"),
    :shared_input("/_calls/students/enter", "student_ids"),
    :shared_input("/_calls/students/make_judge", "student_id"),
  ])
}

// The test above lets a `:shared` route send anything. This one plays a scene twice, changing only
// a secret, and fails if any route then sends an outsider something different.
test "only teachers can tell what a student's email address is" with scenarios {
  set_time_limit(5m)
  two_worlds.run(play, worlds => {
    (admin, (bo, _)) = (signed_in("admin"), invited("bo"))
    _ = worlds.secretly_either(
      owner: admin,
      outsiders: [bo, anonymous()],
      () => admin.post_call(Server.people.invite("Ann", "ann@example.com", :student)),
      () => admin.post_call(Server.people.invite("Ann", "amy@example.com", :student)),
    )
  })
}

// List what a lower role may use after `except`, so that a route that's added later is refused too.
const only_for_admins = """
  /_calls/people/* except /_calls/people/list /_calls/people/invite /_calls/people/withdraw
  /_calls/people/set_disabled
  """

// This is called for each of two classes, on one server. If the test can't make an export work, it
// prints a line to add here.
fn set_up_class(name: Str) -> Customer {
  (signed_out, admin) = (joined("old-{name}"), signed_in("admin"))
  expect signed_out.post("/_calls/sign_out", "").status() == 204
  (teacher, teacher_id) = invited(name, :teacher)
  (judge, student, leaver) = (pupil("judge-{name}"), pupil("student-{name}"), pupil("left-{name}"))

  room = Classroom {
    id: "",
    teacher,
    teacher_id,
    judge,
    amina: student,
    baraka: leaver,
    chege: pupil("absent-{name}"),
  }

  set_up_bees(room, name)
  teacher.send(Server.people.invite("new-{name}", "new-{name}@example.com", :student))
  invitee_id = teacher.send(Server.people.list()).last()?.id else panic("they were invited")
  teacher.send(Server.people.withdraw(invitee_id))

  Customer {
    people: [teacher, judge.client, student.client],
    staff: [copy admin],
    staff_only: ["/_calls/people/set_role"],
    refused: [
      (signed_out, "/_calls/account/my_name"),
      (teacher, only_for_admins),
      (judge.client, "{not_for_students} /_calls/judging/*"),
      (student.client, "{not_for_students} /_calls/appeals/file"),
    ],
    leavers: [(leaver.client, admin.new_call(Server.people.set_disabled(leaver.id, true)))],
  }
}

// Most calls only work at one point in a bee, so this leaves bees at several.
fn set_up_bees(class: Classroom, name: Str) {
  set_size(another_bee(class, name), 2)

  finished = another_bee(class, name)
  play_round(finished, missed_by: [class.baraka])
  class.judge.client.send(Server.judging.correct(finished.id, 2, :wrong))
  class.teacher.send(Server.desk.name_champion(finished.id, class.amina.id))

  shared = another_bee(class, name)
  play_round(shared, missed_by: [class.chege])
  class.teacher.send(Server.desk.share_title(shared.id, [class.amina.id, class.baraka.id]))

  running = another_bee(class, name)
  play_round(running, missed_by: [class.amina])
  class.amina.client.send(Server.appeals.file(running.id, 0, :other, "{name}'s reason"))
  start_round(running, 2)
  class.teacher.send(Server.desk.withdraw(running.id, class.chege.id))
  call_up(running, class.baraka)
  class.teacher.send(Server.desk.swap_word(running.id, answer_id(running)))
}

fn another_bee(class: Classroom, name: Str) -> Classroom {
  id = class.teacher.send(Server.bees.create("{name}'s bee"))
  everyone = [class.amina, class.baraka, class.chege, class.judge].map(it => it.id)
  class.teacher.send(Server.students.enter(id, everyone))
  class.teacher.send(Server.students.take_off(id, class.judge.id))
  class.teacher.send(Server.students.make_judge(id, class.judge.id))
  set_up_words(class.teacher, id, name)
  Classroom { ..class, id }
}

fn set_up_words(teacher: TestClient, id: Str, name: Str) {
  lines = List.filled_by(20, i => "水{i}, shui3, {name}")
  _ = teacher.send(Server.words.paste(id, lines.join("\n")))
  deck = teacher.send(Server.words.unused(id))
  change = calls.Edit.of(deck[9].word, Word { characters: "火", pinyin: "huo3", meaning: name })
  _ = teacher.send(Server.words.update(id, deck[9].id, change))
  teacher.send(Server.words.move(id, deck[9].id, deck[8].id))
}

const not_for_students = """
  /_calls/* except /_calls/account/* /_calls/reset/* /_calls/session /_calls/sign_out
  /_calls/bees/mine /_calls/bees/summary /_calls/board/* /_calls/appeals/docket
  """
