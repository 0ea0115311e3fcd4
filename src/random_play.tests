// Plays random bees through the routes, while the teacher changes the list of words. The standings
// are compared with the paper model, the words with a plain list, and the teacher's buttons with
// the server's plan.
import calls { Edit, Seen }
import random { Rng }
import test_tabs { BrowserTab }
import server/scenarios { wait }
import ./appeals
import ./board
import ./classroom {
  Classroom, answer_id, board_of, call_group, ids_of, new_classroom, pupil, set_size, start_round,
}
import ./contest { Group, Mark, Slot, Verdict }
import ./contest_model { Event, paper_after, random_marks, random_size }
import ./desk
import ./judging
import ./main { play }
import ./screens/tabs { open_desk }
import ./students
import ./word { Characters, Word }
import ./words

with scenarios

// What someone who sat beside the teacher would have noted. Words are noted by their characters.
data Notes {
  events: List<Event> = [],
  verdict_places: List<Int> = [],  // For each turn, the place of its verdict in `events`.
  size: Int = 1,
  at_board: Group? = none,
  unused: List<Text> = [],
  read: List<Text> = [],
  judged: List<Text> = [],
  stand_ins: List<Text> = [],
}

fn Notes.has_word(self, characters: Str) -> Bool {
  @unused.has(characters) or @read.has(characters)
}

fn Notes.read_out(edit self, characters: Str) {
  expect @unused.has(characters) and not @read.has(characters)
  @unused.retain(it => it != characters)
  @read.push(characters)
}

// There are few enough of these that the teacher often offers one that the bee has had.
fn any_characters(edit rng: Rng) -> Characters {
  Characters.of("水{rng.below(60)}水") else panic("that's short enough")
}

fn unused_characters(room: Classroom) -> List<Text> {
  room.teacher.send(Server.words.unused(room.id)).map(it => it.word.characters)
}

fn paste_words(room: Classroom, edit notes: Notes, edit rng: Rng) {
  offered = List.filled_by(5, _ => any_characters(edit rng))
  _ = room.teacher.send(Server.words.paste(room.id, offered.map(it => "{it}, shui3").join("\n")))
  for characters in offered {
    if not notes.has_word(characters) { notes.unused.push(characters) }
  }
}

fn change_words(room: Classroom, edit notes: Notes, edit rng: Rng) {
  deck = room.teacher.send(Server.words.unused(room.id))
  if deck.size < 3 { return paste_words(room, edit notes, edit rng) }
  place = rng.below(deck.size)
  picked = deck[place]
  match rng.below(5) {
    0 => paste_words(room, edit notes, edit rng)
    1 => {
      characters = any_characters(edit rng)
      change = Edit.of(picked.word, Word { ..picked.word, characters })
      reply = room.teacher.post_call(Server.words.update(room.id, picked.id, change))
      is_taken = notes.has_word(characters) and characters != picked.word.characters
      expect reply.status() == if is_taken { 400 } else { 200 }
      if not is_taken { notes.unused[place] = characters }
    }
    2 => {
      next = deck.get(if place == 0 { deck.size } else { rng.below(place) })
      room.teacher.send(Server.words.move(room.id, picked.id, next?.id))
      moved = notes.unused.remove(place)
      notes.unused.insert(
        notes.unused.find(next?.word.characters else "") else notes.unused.size,
        moved,
      )
    }
    3 => {
      room.teacher.send(Server.words.remove(room.id, Seen.of(picked)))
      _ = notes.unused.remove(place)
    }
    else => {
      room.teacher.send(Server.words.shuffle(room.id))
      shuffled = unused_characters(room)
      expect shuffled.sorted() == notes.unused.sorted()
      notes.unused = shuffled
    }
  }
}

fn characters_at_board(room: Classroom) -> Text {
  room.judge.client.send(Server.judging.answer(room.id))?.word.characters
    else panic("nobody is there")
}

// Does what the screens offer next, which the server has to accept.
fn move_on(room: Classroom, edit notes: Notes, edit rng: Rng) {
  plan = room.teacher.send(Server.desk.plan(room.id))
  ready = plan.queue.filter(due => due.refusal is none)
  if notes.at_board.take() is some(group) {
    marks = random_marks(group.student_ids, 0.7, edit rng)
    room.judge.client.send(Server.judging.record(room.id, answer_id(room), marks))
    for student_id in group.student_ids {
      is_right = marks.has(Mark { student_id, verdict: :right })
      notes.verdict_places.push(notes.events.size)
      notes.events.push(:marked(Slot { student_id, round: group.round }, is_right))
      notes.judged.push(notes.read.last() else panic("a word was read"))
    }
  } else if plan.next_step is :begin_round(round) and (ready.is_empty() or rng.chance(0.3)) {
    start_round(room, round)
    notes.events.push(:new_round)
  } else if rng.choice(ready) is some(due) {
    call_group(room, due)
    notes.at_board = Group { student_ids: ids_of(due), round: due.round }
    expect due.word?.characters == characters_at_board(room)
    notes.read_out(characters_at_board(room))
  }
}

fn verdict_of(is_right: Bool) -> Verdict {
  if is_right { :right } else { :wrong }
}

// In a third of the bees, everyone writes alone.
fn resize_groups(room: Classroom, seed: Int, edit notes: Notes, edit rng: Rng) {
  if seed % 3 == 0 or not rng.chance(0.1) { return }
  size = random_size(4, edit rng)
  set_size(room, size)
  notes.size = size
}

// Offers a contestant the judge's seat, and then gives it back to Juma.
fn stand_in(room: Classroom, student_id: Text, edit notes: Notes) {
  me = board_of(room).entrants.first_where(it => it.id == student_id) else panic("they compete")
  may_judge = me.standing is :out(_) | :withdrawn and not me.is_appealing
  roster = room.teacher.send(Server.students.roster(room.id))
  expect roster.may_stand_in.has(student_id) == may_judge

  seating = room.teacher.post_call(Server.students.make_judge(room.id, student_id))
  expect seating.status() == if may_judge { 200 } else { 400 }
  if may_judge { notes.stand_ins.push(student_id) }
  room.teacher.send(Server.students.make_judge(room.id, room.judge.id))
}

// Tries something out of turn, which the server may refuse.
fn interrupt(room: Classroom, late_id: Str, edit notes: Notes, edit rng: Rng) {
  student = copy [room.amina, room.baraka, room.chege][rng.below(3)]
  attempts = student.client.send(Server.board.history(room.id)).attempts
  latest = attempts.last_where(it => it.student_id == student.id) else return
  is_right = rng.chance(0.7)
  match rng.below(22) {
    0..=6 => student.client.send(Server.appeals.file(room.id, latest.index, :other, ""))
    7..=13 => {
      room.teacher.send(Server.appeals.decide(room.id, latest.index, is_right, ""))
      if is_right {
        notes.events.push(:marked(Slot { student_id: student.id, round: latest.round }, true))
      }
    }
    14..=15 => {
      room.judge.client.send(Server.judging.correct(room.id, latest.index, verdict_of(is_right)))
      notes.events[notes.verdict_places[latest.index]] =
        :marked(Slot { student_id: student.id, round: latest.round }, is_right)
    }
    16..=17 => {
      answer = room.teacher.send(Server.judging.answer(room.id)) else return
      room.teacher.send(Server.desk.swap_word(room.id, answer.word_id))
      notes.read_out(characters_at_board(room))
    }
    18 => {
      room.teacher.send(Server.desk.withdraw(room.id, student.id))
      notes.events.push(:left(student.id))
      if edit notes.at_board is some(group) { group.student_ids.retain(id => id != student.id) }
      if notes.at_board?.student_ids.size == 0 { notes.at_board = none }
    }
    19..=20 => stand_in(room, student.id, edit notes)
    else => {
      room.teacher.send(Server.students.enter(room.id, [late_id]))
      if not notes.events.has(:entered(late_id)) { notes.events.push(:entered(late_id)) }
    }
  }
}

fn offered_title(plan: desk.Plan) -> List<Text>? {
  if plan.sharing.refusal is none { plan.sharing.students.map(it => it.student_id) } else { none }
}

fn compare(room: Classroom, late_id: Str, notes: Notes) {
  paper = paper_after([room.amina.id, room.baraka.id, room.chege.id], late_id, notes.events)
  entrants = board_of(room).entrants
  for entrant in entrants { expect entrant.standing == paper.standing(entrant.id) }
  expect entrants.any(it => it.standing is not :out(_) | :withdrawn)
  for entrant in entrants {
    if not notes.stand_ins.has(entrant.id) { continue }
    expect entrant.standing is :out(_) | :withdrawn and not entrant.is_appealing
  }

  plan = room.teacher.send(Server.desk.plan(room.id))
  expect plan.everyone_missed == paper.is_wiped()
  expect offered_title(plan)
    == if entrants.any(it => it.is_appealing) { none } else { paper.joint_champions() }
  expect plan.queue.map(due => Group { student_ids: ids_of(due), round: due.round })
    == paper.list(notes.size, notes.at_board)
  expect plan.queue.filter_map(due => due.word).map(it => Text(it.characters))
    == notes.unused[..min(plan.queue.size, notes.unused.size)]
  expect board_of(room).at_board?.writers.map(it => it.student_id) == notes.at_board?.student_ids

  expect unused_characters(room) == notes.unused
  history = room.amina.client.send(Server.board.history(room.id))
  expect history.attempts.map(it => it.word.characters) == notes.judged
}

test "a random bee agrees with the notes, and reads each listed word once" (seed: u32) {
  set_time_limit(2m)
  play(() => {
    (room, late) = (new_classroom(pasted: ""), pupil("dalia"))
    var rng = random.new(seed), notes = Notes {}
    for _ in 0..120 {
      resize_groups(room, seed, edit notes, edit rng)
      match rng.below(10) {
        0..=1 => change_words(room, edit notes, edit rng)
        2..=5 => interrupt(room, late.id, edit notes, edit rng) catch refusal {
          expect refusal.kind is :invalid | :not_found
        }
        else => move_on(room, edit notes, edit rng)
      }

      compare(room, late.id, notes)
    }

    plan = room.teacher.send(Server.desk.plan(room.id))
    if plan.next_step is :name_champion(student_id, name) {
      room.teacher.send(Server.desk.name_champion(room.id, student_id))
      expect board_of(room).champions == [name]
    }

    if offered_title(plan) is some(student_ids) {
      room.teacher.send(Server.desk.share_title(room.id, student_ids))
      expect board_of(room).champions == plan.sharing.students.map(it => it.name)
    }
  })
}

// While the board is free, the page has to offer each step that the server allows, and no other.
fn compare_buttons(room: Classroom, tab: BrowserTab) {
  (plan, scene) = (room.teacher.send(Server.desk.plan(room.id)), board_of(room))
  if scene.at_board is not none { return }
  wait(3s)
  expect tab.is_visible("Begin round {scene.round + 1}") == (plan.next_step is :begin_round(_))
  can_share =
    tab.is_visible("End and share the title") and tab.is_enabled("End and share the title")
  expect can_share == (offered_title(plan) is not none)
  for entrant in scene.entrants {
    has_won = plan.next_step == :name_champion(entrant.id, entrant.name)
    expect tab.is_visible("Name {entrant.name} the champion") == has_won
  }

  for due in plan.queue {
    names = due.writers.map(it => it.name)
    label = match names {
      [first, _, _, _] => "{first} and 3 others"
      [first, second, third] => "{first}, {second} and {third}"
      else => names.join(" and ")
    }

    expect tab.is_enabled("Call {label} for round {due.round}") == (due.refusal is none)
  }
}

// Each bee takes a few seconds in a browser.
type PageSeed = Int where 0 <= it < 32

test "the teacher's page offers just the steps that the server allows" (seed: PageSeed)
    with test_tabs {
  set_time_limit(2m)
  play(() => {
    (room, late) = (new_classroom(pasted: ""), pupil("dalia"))
    tab = open_desk(room)
    var rng = random.new(u32(seed)), notes = Notes {}
    for _ in 0..3 { paste_words(room, edit notes, edit rng) }
    for _ in 0..60 {
      resize_groups(room, seed, edit notes, edit rng)
      match rng.below(10) {
        0 => paste_words(room, edit notes, edit rng)
        1..=3 => interrupt(room, late.id, edit notes, edit rng) catch refusal {
          expect refusal.kind is :invalid | :not_found
        }

        // A latecomer owes makeup words, which few bees this short would otherwise have.
        4 => room.teacher.send(Server.students.enter(room.id, [late.id]))
        else => move_on(room, edit notes, edit rng)
      }

      compare_buttons(room, tab)
    }
  })
}
