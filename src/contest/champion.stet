// Ending the bee.
part of contest

// Says why no champion can be named yet, if none can.
pub fn Contest.champion_refusal(self) -> Text? {
  if @round() == 0 { return "The bee hasn't begun." }
  if @has_pending_appeal() {
    return "No champion can be named while an appeal is waiting."
  }

  if @contestants.any(id => not @rounds_owed(id).is_empty()) {
    return "No champion can be named while a makeup word is owed."
  }

  if @at_board is not none or not @yet_to_write().is_empty() {
    return "Round {@round()} isn't over yet."
  }

  if @remaining().size != 1 { return "More than one student is still in." }
  none
}

pub fn Contest.has_pending_appeal(self) -> Bool { @turns.any(turn => turn.outcome() == :pending) }

// The caller says whom they expect, so that a screen that's out of date can't crown someone else.
pub fn Contest.name_champion(edit self, student_id: Str) {
  claim if is_sound(old self) { is_sound(self) }
  claim if is_sound(old self) and fair_play.have_won(old self, [student_id]) { succeeds }
  claim if succeeds { fair_play.have_won(self, [student_id]) }

  proof if is_sound(self) and fair_play.have_won(self, [student_id]) {
    nothing_holds_winners_back(self, [student_id])
  }

  if @champion_refusal() is some(reason) { fail calls.invalid(reason) }
  if not @remaining().has(student_id) { fail calls.invalid("They aren't the last student in.") }
  prove @remaining() == [student_id]
  prove every id in @contestants { fair_play.is_left(self, id) == @remaining().has(id) }
  prove fair_play.owes_nothing(self, student_id) and fair_play.is_round_over(self)
  @champion_ids = [student_id]
}
