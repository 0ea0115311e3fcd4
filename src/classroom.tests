// A class for the scenes to share. Amina, Baraka and Chege compete, and Juma judges.
import calls
import server/scenarios { TestClient }
import ./appeals
import ./bees
import ./board { Board }
import ./contest { Ground, GroupSize, Mark, Standing, Verdict }
import ./desk { Waiting }
import ./judging
import ./people { invited }
import ./students
import ./words { UnusedWord }

pub data Pupil { client: TestClient, id: Text }

pub data Classroom {
  id: Text,
  teacher: TestClient,
  teacher_id: Text,
  judge: Pupil,
  amina: Pupil,
  baraka: Pupil,
  chege: Pupil,
  others: List<Pupil> = [],  // The rest of a large class.
}

// A new student, whose address begins with `login`.
pub fn pupil(login: Str, name: Text? = none) -> Pupil {
  (client, id) = invited(login, shown_as: name)
  Pupil { client, id }
}

// ## Classes to start from

// The words are the numbers from one to ten, so a test can tell which comes next.
const numbers = """
  一/壹, yi1, one
  二, er4, two
  三, san1, three
  四, si4, four
  五, wu3, five
  六, liu4, six
  七, qi1, seven
  八, ba1, eight
  九, jiu3, nine
  十, shi2, ten
  """

pub fn new_classroom(pasted: Str = numbers) -> Classroom {
  (teacher, teacher_id) = invited("li", :teacher)
  id = teacher.send(Server.bees.create("Form 2"))
  (amina, baraka, chege, judge) = (pupil("amina"), pupil("baraka"), pupil("chege"), pupil("juma"))
  teacher.send(Server.students.enter(id, [amina.id, baraka.id, chege.id]))
  teacher.send(Server.students.make_judge(id, judge.id))
  _ = teacher.send(Server.words.paste(id, pasted))
  Classroom { id, teacher, teacher_id, judge, amina, baraka, chege }
}

// A bee with a judge, words and no contestants, who will all write as one group.
pub fn empty_classroom() -> Classroom {
  room = new_classroom()
  for student in [room.amina, room.baraka, room.chege] {
    room.teacher.send(Server.students.take_off(room.id, student.id))
  }

  set_size(room, 60)
  room
}

const given_names = ["Wanjiru", "Otieno", "Akinyi", "Mwangi", "Nafula", "Kipchoge"]
const family_names = ["Kamau", "Odhiambo", "Wekesa", "Cheruiyot", "Mohamed"]

// Amina, Baraka and Chege are joined by students with full names, to make a class of this many.
pub fn large_class(count: Int, pasted: Str = numbers) -> Classroom {
  room = new_classroom(pasted: pasted)
  others = List.filled_by(count - 3, i => {
    pupil("s{i}", name: "{given_names[i % 6]} {family_names[i / 6 % 5]}")
  })

  room.teacher.send(Server.students.enter(room.id, others.map(it => it.id)))
  Classroom { ..room, others }
}

// Dalia and Eshe compete too, and round 1 has begun. Returns the class, and those two.
pub fn class_of_five(size: GroupSize) -> (Classroom, Pupil, Pupil) {
  (room, dalia, eshe) = (new_classroom(), pupil("dalia"), pupil("eshe"))
  room.teacher.send(Server.students.enter(room.id, [dalia.id, eshe.id]))
  set_size(room, size)
  start_round(room, 1)
  (room, dalia, eshe)
}

// Round 1 has begun, and Amina is at the board, with the rest of a group of this size.
pub fn with_amina_at_board(size: GroupSize = 1) -> Classroom {
  room = new_classroom()
  if size > 1 { set_size(room, size) }
  start_round(room, 1)
  call_up(room, room.amina)
  room
}

// Baraka and Chege are right, and then Amina is wrong, on turn 2.
pub fn after_amina_misses() -> Classroom {
  room = new_classroom()
  start_round(room, 1)
  play_word(room, room.baraka)
  play_word(room, room.chege)
  play_word(room, room.amina, missed_by: [room.amina])
  room
}

// Chege missed turn 2 in round 1, and Baraka turn 6 in round 3. That leaves Amina.
pub fn after_three_rounds() -> Classroom {
  room = new_classroom()
  play_round(room, missed_by: [room.chege])
  play_round(room)
  play_round(room, missed_by: [room.baraka])
  room
}

// ## Steps

// Enters a new student.
pub fn entered(room: Classroom, login: Str, name: Str) -> Pupil {
  student = pupil(login, name: name)
  room.teacher.send(Server.students.enter(room.id, [student.id]))
  student
}

pub fn set_size(room: Classroom, size: GroupSize) {
  was = room.teacher.send(Server.desk.plan(room.id)).group_size
  _ = room.teacher.send(Server.desk.set_group_size(room.id, calls.Edit.of(was, size)))
}

pub fn start_round(room: Classroom, round: Int) {
  room.teacher.send(Server.desk.begin_round(room.id, round))
}

// Calls a student for the first word that they're due, along with the rest of their group.
pub fn call_up(room: Classroom, student: Pupil) {
  queue = room.teacher.send(Server.desk.plan(room.id)).queue
  due = queue.first_where(it => ids_of(it).has(student.id)) else panic("they aren't due")
  call_group(room, due)
}

pub fn call_group(room: Classroom, due: Waiting) {
  room.teacher.send(Server.desk.call_to_board(room.id, ids_of(due), due.round))
}

// Marks everyone at the board right, but the students in `missed_by`.
pub fn hand_in(room: Classroom, missed_by: [Pupil] = []) {
  answer = room.judge.client.send(Server.judging.answer(room.id)) else panic("nobody is there")
  marks = answer.writers.map(it => {
    Mark {
      student_id: it.student_id,
      verdict: if missed_by.any(student => student.id == it.student_id) { :wrong } else { :right },
    }
  })

  room.judge.client.send(Server.judging.record(room.id, answer.word_id, marks))
}

// Calls a student and their group, and marks them all right but the students in `missed_by`.
pub fn play_word(room: Classroom, student: Pupil, missed_by: [Pupil] = []) {
  call_up(room, student)
  hand_in(room, missed_by: missed_by)
}

// Plays a whole round, in which everyone is right but the students in `missed_by`.
pub fn play_round(room: Classroom, missed_by: [Pupil] = []) {
  start_round(room, board_of(room).round + 1)
  for due in room.teacher.send(Server.desk.plan(room.id)).queue {
    if due.is_makeup { continue }
    call_group(room, due)
    hand_in(room, missed_by: missed_by)
  }
}

// The student appeals that turn, and the teacher upholds it.
pub fn win_appeal(
  room: Classroom,
  student: Pupil,
  turn_index: Int,
  ground: Ground = :variant_form,
) {
  student.client.send(Server.appeals.file(room.id, turn_index, ground, ""))
  room.teacher.send(Server.appeals.decide(room.id, turn_index, true, ""))
}

// Asks to share the title among these students.
pub fn share(room: Classroom, pupils: [Pupil]) {
  room.teacher.send(Server.desk.share_title(room.id, pupils.map(it => it.id)))
}

// ## What the server says now

pub fn board_of(room: Classroom) -> Board { room.amina.client.send(Server.board.now(room.id)) }

pub fn names_in(room: Classroom) -> List<Text> {
  room.teacher.send(Server.board.now(room.id)).entrants.map(it => it.name)
}

pub fn names_at_board(room: Classroom) -> List<Text> {
  board_of(room).at_board?.writers.map(it => it.name) else []
}

pub fn standings(room: Classroom) -> List<Standing> {
  board_of(room).entrants.map(it => it.standing)
}

// What the class is shown of the latest group, as in "amina 一 right".
pub fn verdicts(room: Classroom) -> List<Text> {
  board_of(room).latest.map(it => {
    "{it.name} {it.word.characters} {if it.is_right { "right" } else { "wrong" }}"
  })
}

// Each group on the teacher's list, with its word, as in "amina baraka 一".
pub fn listed(room: Classroom) -> List<Text> {
  room.teacher.send(Server.desk.plan(room.id)).queue.map(due => {
    "{due.writers.map(it => it.name).join(" ")} {due.word?.characters else "none"}"
  })
}

pub fn ids_of(due: Waiting) -> List<Text> { due.writers.map(it => it.student_id) }

pub fn deck_of(room: Classroom) -> List<UnusedWord> {
  room.teacher.send(Server.words.unused(room.id))
}

// The id of the word at the board.
pub fn answer_id(room: Classroom) -> Text {
  room.teacher.send(Server.judging.answer(room.id))?.word_id else panic("nobody is at the board")
}

// The same mark for everyone at the board.
pub fn all_marked(room: Classroom, verdict: Verdict) -> List<Mark> {
  answer = room.teacher.send(Server.judging.answer(room.id)) else panic("nobody is at the board")
  answer.writers.map(it => Mark { student_id: it.student_id, verdict })
}

// Everything that the routes about a bee send this student.
pub fn all_sent_to(room: Classroom, student: Pupil) -> Text {
  [
    student.client.post_call(Server.board.now(room.id)),
    student.client.post_call(Server.board.history(room.id)),
    student.client.post_call(Server.appeals.docket(room.id)),
    student.client.post_call(Server.judging.answer(room.id)),
    student.client.post_call(Server.desk.plan(room.id)),
  ]
    .map(reply => reply.body)
    .join("\n")
}
