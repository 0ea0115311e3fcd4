// Helpers for the tests of each part. The students are "a", "b", "c" and so on.

pub const any_word = Word { characters: "水", pinyin: "shuǐ" }

// A bee's words all differ.
pub fn word_with(word_id: Str) -> Word {
  Word { ..any_word, characters: word.Characters.of("水{word_id}") else panic("the id is short") }
}

// The words' ids are "w0", "w1" and so on.
pub fn contest_of(students: Str, word_count: Int = 100) -> Contest {
  Contest { contestants: ids_of(students), deck: List.filled_by(word_count, i => "w{i}") }
}

// Has a student write the first word that they're due.
pub fn write(edit bee: Contest, student_id: Str, verdict: Verdict) {
  group =
    bee.queue().first_where(it => it.student_ids == [student_id]) else panic("they aren't due")
  bee.call_to_board(group)
  judge(edit bee, missed_by: if verdict is :wrong { student_id } else { "" })
}

pub fn ids_of(students: Str) -> List<Text> { students.words().list().map(id => Text(id)) }

pub fn marks_for(students: Str, verdict: Verdict) -> List<Mark> {
  ids_of(students).map(student_id => Mark { student_id, verdict })
}

// Marks everyone at the board right, but the students in `missed_by`.
pub fn judge(edit bee: Contest, missed_by: Str = "") {
  reading = copy (bee.at_board else panic("nobody is at the board"))
  marks = reading.group.student_ids.map(student_id => {
    Mark { student_id, verdict: if ids_of(missed_by).has(student_id) { :wrong } else { :right } }
  })

  bee.record(reading.word_id, word_with(reading.word_id), marks)
}

// Round 1 has begun, and the first group is at the board with "w0".
pub fn with_group(students: Str, size: GroupSize) -> Contest {
  var bee = Contest { ..contest_of(students), group_size: size }
  bee.begin_round(1)
  bee.call_to_board(bee.queue()[0])
  bee
}

// Plays a whole round, in which everyone is right but the students in `missed_by`.
pub fn play_round(edit bee: Contest, missed_by: Str = "") {
  bee.begin_round(bee.round() + 1)
  for id in bee.yet_to_write() {
    write(edit bee, id, if missed_by.words().list().has(id) { :wrong } else { :right })
  }
}

// Appeals a student's latest word, and returns that turn's index.
pub fn appeal_latest(edit bee: Contest, student_id: Str) -> Int {
  index = bee.turns.find_last_where(it => it.slot.student_id == student_id) else panic("no turn")
  bee.appeal(student_id, index, :variant_form, "")
  index
}

pub const upheld = Ruling { is_upheld: true, reply: "" }
pub const denied = Ruling { is_upheld: false, reply: "" }

pub fn appeal_and_win(edit bee: Contest, student_id: Str) {
  index = appeal_latest(edit bee, student_id)
  bee.decide(index, upheld)
}
