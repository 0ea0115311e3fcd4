// Who is in, and who is out.
part of contest

pub type Standing =
  | still_in
  | at_risk  // They've missed, but so has everyone else so far in this round.
  | making_up(rounds: List<Int>)
  | out(round: Int)
  | withdrawn

pub fn Contest.standing(self, student_id: Str) -> Standing {
  // One miss puts a student out, unless nobody is right in that round.
  claim (result is :out(_) | :withdrawn) == not fair_play.is_left(self, student_id)
  claim (result is :withdrawn) == @withdrawn.has(student_id)

  // Nobody goes out in a round that everyone missed, or on a word whose appeal they won.
  claim if result is :out(round) {
    fair_play.anyone_was_right(self, round) and any turn in @turns {
      turn.slot == Slot { student_id, round }
        and turn.verdict is :wrong
        and turn.appeal?.ruling?.is_upheld != true
    }
  }

  if @withdrawn.has(student_id) { return :withdrawn }
  if @round_put_out(student_id) is some(round) { return :out(round) }
  owed = @rounds_owed(student_id)
  if not owed.is_empty() { return :making_up(owed) }

  slot = Slot { student_id, round: @round() }
  has_missed = @turns.any(turn => turn.slot == slot and not turn.is_right())
  if has_missed and not @everyone_missed(@round()) { :at_risk } else { :still_in }
}

// The students who can still win.
pub fn Contest.remaining(self) -> List<Text> { @contestants.filter(id => @remains(id)) }

fn Contest.remains(self, student_id: Str) -> Bool {
  not @withdrawn.has(student_id) and @round_put_out(student_id) is none
}

fn Contest.round_put_out(self, student_id: Str) -> Int? {
  @turns.first_where(turn => turn.slot.student_id == student_id and @puts_out(turn))?.slot.round
}

fn Contest.puts_out(self, turn: Turn) -> Bool {
  not turn.is_right() and @has_right_answer(turn.slot.round)
}

pub fn Contest.has_right_answer(self, round: Int) -> Bool {
  @turns.any(turn => turn.slot.round == round and turn.is_right())
}

pub fn Contest.everyone_missed(self, round: Int) -> Bool {
  not @has_right_answer(round) and (round < @round() or @yet_to_write().is_empty())
}

// The students whom the current round is waiting for, including one who is at the board.
fn Contest.yet_to_write(self) -> List<Text> {
  lineup = @lineups.last() else return []
  lineup.filter(student_id => {
    not @withdrawn.has(student_id) and not @is_written(Slot { student_id, round: @round() })
  })
}
