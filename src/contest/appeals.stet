// Appeals, and the makeup words that follow one that's upheld.
part of contest

pub type Ground = variant_form | misjudged | unclear_word | other

pub type Note = Text where it.char_count() <= 300, "Keep it to 300 characters."

pub type Outcome = pending | upheld | denied

pub data Ruling { is_upheld: Bool, reply: Note }
pub data Appeal { ground: Ground, note: Note, ruling: Ruling? = none }

// This is none if the turn hasn't been appealed.
pub fn Turn.outcome(self) -> Outcome? {
  ruling = (try @appeal).ruling else return :pending
  if ruling.is_upheld { :upheld } else { :denied }
}

pub fn Contest.is_appealing(self, student_id: Str) -> Bool {
  @turns.any(turn => turn.slot.student_id == student_id and turn.outcome() == :pending)
}

// Says why this student can't appeal this turn, if they can't.
pub fn Contest.appeal_refusal(self, student_id: Str, turn: Turn) -> Text? {
  if turn.slot.student_id != student_id { return "You can only appeal your own words." }
  if @stand_ins.has(student_id) { return "You've judged in this bee, so you can't appeal." }
  if turn.verdict is :right { return "That word was marked right." }
  if turn.appeal is not none { return "You've appealed that word already." }
  if turn.slot.round < @round() and not @puts_out(turn) {
    return "Everyone missed in that round, so it didn't put you out."
  }

  none
}

pub fn Contest.appeal(edit self, student_id: Str, turn_index: Int, ground: Ground, note: Note) {
  claim if is_sound(old self) { is_sound(self) }

  turn = @turns.get(turn_index) else fail calls.not_found("There's no such word in this bee.")
  if @appeal_refusal(student_id, turn) is some(reason) { fail calls.invalid(reason) }
  @turns[turn_index].appeal = Appeal { ground, note }
}

pub fn Contest.decide(edit self, turn_index: Int, ruling: Ruling) {
  claim if is_sound(old self) { is_sound(self) }

  // If somebody was right in that round already, no decision can put anyone out.
  claim if (old @turns).get(turn_index) is some(turn)
      and fair_play.anyone_was_right(old self, turn.slot.round) {
    every id in @contestants {
      if fair_play.is_left(old self, id) { fair_play.is_left(self, id) }
    }
  }

  appeal = @turns.get(turn_index)?.appeal else fail calls.not_found("There's no such appeal.")
  if appeal.ruling is not none { fail calls.invalid("That appeal has been decided already.") }
  @turns[turn_index].appeal = Appeal { ..appeal, ruling }
}

// The rounds that a student has to make up before they rejoin, oldest first.
pub fn Contest.rounds_owed(self, student_id: Str) -> List<Int> {
  // Every missed round that somebody got right is listed.
  claim every i, lineup in @lineups {
    if fair_play.is_left(self, student_id)
        and not lineup.has(student_id)
        and fair_play.anyone_was_right(self, i + 1) {
      result.has(i + 1) or fair_play.has_written(self, student_id, i + 1)
    }
  }

  // Nobody writes twice for one round, or makes up a round that everyone missed.
  claim every round in result {
    1 <= round <= @lineups.size
      and not @lineups[round - 1].has(student_id)
      and not fair_play.has_written(self, student_id, round)
  }

  claim every round in result {
    fair_play.anyone_was_right(self, round)
      or (round == @round() and not @yet_to_write().is_empty())
  }

  // `begin_round`'s proof uses this to tell that a student with nothing to make up isn't held back.
  claim if result.first() is some(round) and @yet_to_write().is_empty() {
    fair_play.anyone_was_right(self, round) and not fair_play.owes_nothing(self, student_id)
  }

  if @remains(student_id) { @rounds_missed(student_id) } else { [] }
}

// For a student who is out, this is what they'd owe if they came back now.
pub fn Contest.rounds_missed(self, student_id: Str) -> List<Int> {
  @rounds().filter(round => @needs_makeup(Slot { student_id, round }))
}

fn Contest.needs_makeup(self, slot: Slot) -> Bool {
  @is_makeup(slot) and not @everyone_missed(slot.round) and not @is_written(slot)
}

pub fn Contest.is_makeup(self, slot: Slot) -> Bool { not @was_lined_up(slot) }

pub fn Contest.is_for_makeup(self, group: Group) -> Bool {
  group.student_ids.any(student_id => @is_makeup(Slot { student_id, round: group.round }))
}

fn Contest.makeups_owed(self) -> List<Slot> {
  @contestants.flat_map(id => @rounds_owed(id).map(round => Slot { student_id: id, round }))
}

// Says why a makeup word that's owed has to wait, if it does.
fn Contest.makeup_refusal(self, slot: Slot) -> Text? {
  if @rounds_owed(slot.student_id).first() != slot.round {
    return "An earlier makeup word comes first."
  }

  // If everyone goes on to miss, this word won't be owed at all.
  if not @has_right_answer(slot.round) {
    return "This waits until someone gets round {slot.round} right."
  }

  none
}
