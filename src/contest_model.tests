// Plays random bees beside a model, which keeps score as a teacher would on paper: by crossing
// names out as it goes. The contest works standings out from its record, so they share no code.
import random { Rng }
import ./contest {
  Contest, Group, GroupSize, Mark, Reading, Ruling, Slot, Standing, Turn, any_word, contest_of,
}

data Pupil {
  out_in: Int? = none,
  absent_from: List<Int> = [],
  is_due: Bool = false,
  has_missed: Bool = false,
  has_left: Bool = false,
}

pub type Paper { pupils: Map<Text, Pupil>, round: Int = 0, is_anyone_right: Bool = false }

fn Paper.is_round_over(self) -> Bool { not @pupils.any((_, pupil) => pupil.is_due) }

pub fn Paper.is_wiped(self) -> Bool { @round > 0 and @is_round_over() and not @is_anyone_right }

fn Paper.debts(self, id: Str) -> List<Int> {
  @pupils[id].absent_from.filter(round => round < @round or not @is_wiped())
}

pub fn Paper.standing(self, id: Str) -> Standing {
  pupil = @pupils[id]
  if pupil.has_left { return :withdrawn }
  if pupil.out_in is some(round) { return :out(round) }
  if not @debts(id).is_empty() { return :making_up(@debts(id)) }
  if pupil.has_missed and not @is_round_over() { :at_risk } else { :still_in }
}

// Who would share the title if the teacher ended the bee now. It's none if she can't, apart from
// any appeal that's waiting, which the paper doesn't note.
pub fn Paper.joint_champions(self) -> List<Text>? {
  still_in = @pupils.keys().filter(id => @standing(id) is not :out(_) | :withdrawn)
  is_settled = @round > 0 and @is_round_over() and still_in.all(id => @debts(id).is_empty())
  if is_settled and still_in.size >= 2 { still_in } else { none }
}

// The teacher's list has each makeup word by itself, and then the rest of the round in groups.
pub fn Paper.list(self, size: Int, at_board: Group?) -> List<Group> {
  var makeups = List<Group>(), groups = List<Group>()
  for id, pupil in @pupils {
    round_at_board = if at_board?.student_ids.has(id) == true { at_board?.round } else { none }
    if @standing(id) is :making_up(rounds) {
      for round in rounds {
        if round != round_at_board { makeups.push(Group { student_ids: [id], round }) }
      }
    }

    if not pupil.is_due or round_at_board is not none { continue }
    if (groups.last()?.student_ids.size else size) == size {
      groups.push(Group { student_ids: [], round: @round })
    }

    groups[groups.size - 1].student_ids.push(id)
  }

  makeups + groups
}

fn Paper.next_round(self) -> Paper {
  var next = Paper { pupils: @pupils, round: @round + 1 }
  for id, pupil in @pupils {
    is_due = @standing(id) is :still_in
    var absent_from = @debts(id)
    if not is_due { absent_from.push(next.round) }
    next.pupils[id] = Pupil { ..pupil, absent_from, is_due, has_missed: false }
  }

  next
}

fn Paper.mark(edit self, slot: Slot, is_right: Bool) {
  edit writer = @pupils[slot.student_id]
  is_makeup = writer.absent_from.has(slot.round)
  writer.absent_from.retain(round => round != slot.round)
  writer.is_due = false
  writer.has_missed = not is_right and not is_makeup
  writer.out_in = if not is_right and is_makeup { slot.round } else { none }

  if is_right and slot.round == @round { @is_anyone_right = true }
  for id in @pupils.keys() {
    if @is_anyone_right and @pupils[id].has_missed { @pupils[id].out_in = @round }
  }
}

// What the teacher would write down after a step.
pub type Event =
  | nothing_new
  | new_round
  | marked(slot: Slot, is_right: Bool)
  | group_marked(round: Int, marks: List<Mark>)
  | left(student_id: Text)
  | entered(student_id: Text)

fn Paper.note(edit self, event: Event) {
  match event {
    :nothing_new => {}
    :new_round => self = @next_round()
    :marked(slot, is_right) => @mark(slot, is_right)
    :group_marked(round, marks) => for mark in marks {
      @mark(Slot { student_id: mark.student_id, round }, mark.verdict is :right)
    }
    :left(student_id) => @pupils[student_id] = Pupil { has_left: true }
    :entered(student_id) => @pupils[student_id].out_in = none
  }
}

// Until the latecomer is entered, the paper has them as out from the start.
pub fn paper_after(student_ids: [Text], latecomer_id: Str, events: [Event]) -> Paper {
  var paper = Paper { pupils: Map.of(student_ids, id => (id, Pupil {})) }
  paper.pupils[latecomer_id] = Pupil { out_in: 0 }
  for event in events { paper.note(event) }
  paper
}

// These are shuffled, since the judge may send them in any order.
pub fn random_marks(student_ids: [Text], chance: F64, edit rng: Rng) -> List<Mark> {
  var marks = student_ids.map(student_id => {
    Mark { student_id, verdict: if rng.chance(chance) { :right } else { :wrong } }
  })

  rng.shuffle(edit marks)
  marks
}

pub fn random_size(largest: GroupSize, edit rng: Rng) -> GroupSize { 1 + rng.below(largest) }

// Tries one random thing, which the contest may refuse.
fn take_step(edit bee: Contest, edit rng: Rng, largest_group: GroupSize) -> Event {
  if rng.chance(0.1) { bee.group_size = random_size(largest_group, edit rng) }
  student_id = copy bee.contestants[rng.below(bee.contestants.size)]
  latest = bee.turns.find_last_where(turn => turn.slot.student_id == student_id) else -1
  is_right = rng.chance(0.6)
  match rng.below(40) {
    0..=7 => {
      bee.begin_round(bee.round() + 1)
      return :new_round
    }
    8..=19 => bee.call_to_board(rng.choice(bee.queue()) else return :nothing_new)
    20..=31 => {
      reading = copy (bee.at_board else return :nothing_new)
      marks = random_marks(reading.group.student_ids, 0.6, edit rng)
      bee.record(reading.word_id, any_word, marks)
      return :group_marked(reading.group.round, marks)
    }
    32..=34 => bee.appeal(student_id, latest, :other, "")
    35..=38 => {
      bee.decide(latest, Ruling { is_upheld: is_right, reply: "" })
      if is_right { return :marked(bee.turns[latest].slot, true) }
    }
    else => {
      bee.withdraw(student_id)
      return :left(student_id)
    }
  }

  :nothing_new
}

fn can_go_on(bee: Contest) -> Bool {
  for place, group in bee.queue() {
    if bee.call_refusal(group, place) is none { return true }
  }

  bee.at_board is not none
    or bee.has_pending_appeal()
    or bee.next_round_refusal() is none
    or bee.champion_refusal() is none
}

fn champions_if_shared(bee: Contest) -> List<Text>? {
  var ended = copy bee
  ended.share_title(bee.remaining()) catch _ { return none }
  ended.champion_ids
}

test "a random bee agrees with the paper, never gets stuck, and never loses everyone" (seed: u32) {
  largest_group = each(1, 4)
  var rng = random.new(seed), bee = contest_of(each("a b", "a b c d"), word_count: 300)
  var paper = Paper { pupils: Map.of(bee.contestants, id => (id, Pupil {})) }
  for _ in 0..300 {
    paper.note(take_step(edit bee, edit rng, largest_group) catch _ { :nothing_new })
    for id in bee.contestants { expect bee.standing(id) == paper.standing(id) }
    expect bee.queue() == paper.list(bee.group_size, bee.at_board?.group)
    expect champions_if_shared(bee)
      == if bee.has_pending_appeal() { none } else { paper.joint_champions() }
    expect can_go_on(bee) and not bee.remaining().is_empty()
  }
}

// Tries one of the things that `take_step` leaves out.
fn interrupt(edit bee: Contest, edit rng: Rng) {
  match rng.below(12) {
    0..=1 => bee.correct(
      bee.turns.size - 1 - rng.below(bee.group_size),
      if rng.chance(0.5) { :right } else { :wrong },
    )
    2 => bee.swap_word(copy (bee.at_board else return).word_id)
    3 if rng.chance(0.1) => bee.enter(["late"])
    else => {}
  }
}

test "corrections, swaps and latecomers can't repeat a word or crown the wrong student" (
  seed: u32,
) {
  largest_group = each(1, 4)
  var rng = random.new(seed), bee = contest_of("a b c", word_count: 400), words_read = List<Text>()
  for step in 0..400 {
    earlier = copy bee.at_board
    if step % 2 == 0 {
      _ = take_step(edit bee, edit rng, largest_group) catch _ {}
    } else {
      interrupt(edit bee, edit rng) catch _ {}
    }

    if bee.at_board is some(reading) and not is_same_reading(bee, earlier, reading) {
      expect not words_read.has(reading.word_id) and not bee.deck.has(reading.word_id)
      words_read.push(reading.word_id)
    }

    expect can_go_on(bee) and not bee.remaining().is_empty()
    if bee.champion_refusal() is none { expect was_never_beaten(bee, bee.remaining()[0]) }
    for id in champions_if_shared(bee) else [] { expect was_never_beaten(bee, id) }
  }
}

// Whether this is the word that was at the board, with the same writers but for any who have left.
fn is_same_reading(bee: Contest, earlier: Reading?, reading: Reading) -> Bool {
  was = earlier else return false
  student_ids = was.group.student_ids.filter(id => not bee.withdrawn.has(id))
  reading.word_id == was.word_id and reading.group == Group { ..was.group, student_ids }
}

// Whether they were right in every round that anyone was.
fn was_never_beaten(bee: Contest, student_id: Str) -> Bool {
  right = bee.turns.filter(turn => turn.is_right()).map(turn => turn.slot)
  right.all(slot => right.has(Slot { student_id, round: slot.round }))
}

// A student's standing, and every word that they've written, with its verdict and any appeal.
fn results_of(bee: Contest, student_id: Str) -> (Standing, List<Turn>) {
  (bee.standing(student_id), bee.turns.filter(turn => turn.slot.student_id == student_id))
}

test "whatever happens after a stand-in is seated, their results stay as they were" (seed: u32) {
  largest_group = each(1, 4)
  var rng = random.new(seed), bee = contest_of("a b c d e", word_count: 400)
  var seated = Map<Text, (Standing, List<Turn>)>()
  for _ in 0..400 {
    if rng.chance(0.1) {
      id = copy bee.contestants[rng.below(bee.contestants.size)]
      (standing, turns) = results_of(bee, id)
      may_judge = standing is :out(_) | :withdrawn and turns.all(it => it.outcome() != :pending)
      expect (bee.stand_in(id) fails _) != may_judge
      if may_judge { seated[id] = (standing, turns) }
    }

    if rng.chance(0.5) {
      _ = take_step(edit bee, edit rng, largest_group) catch _ {}
    } else {
      interrupt(edit bee, edit rng) catch _ {}
    }

    expect can_go_on(bee) and not bee.remaining().is_empty()
    for id, results in seated {
      expect results_of(bee, id) == results and not bee.is_writing(id)
    }
  }
}
