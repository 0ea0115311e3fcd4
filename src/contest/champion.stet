// Ending the bee.
part of contest

// Says why no lone champion can be named yet, if none can. The order decides which reason is given.
// What's outstanding comes before the round, since it could bring a rival back.
pub fn Contest.champion_refusal(self) -> Text? {
  if @round() == 0 { return "The bee hasn't begun." }
  if @outstanding_refusal() is some(reason) { return reason }
  if not @is_between_rounds() { return "Round {@round()} isn't over yet." }
  if @remaining().size != 1 { return "More than one student is still in." }
  none
}

// Says why the students who are in can't share the title, if they can't. Here what's outstanding
// comes last, since the teacher has no button to press until two or more are in after a round.
pub fn Contest.sharing_refusal(self) -> Text? {
  if @round() == 0 { return "The title can't be shared before round 1." }
  if not @is_between_rounds() {
    return "The title can't be shared until round {@round()} is over."
  }

  if @remaining().size < 2 {
    return "Only one student is still in, so the title can't be shared."
  }

  @outstanding_refusal()
}

// An appeal or a makeup word holds back either ending.
fn Contest.outstanding_refusal(self) -> Text? {
  if @has_pending_appeal() {
    return "No champion can be named while an appeal is waiting."
  }

  // Between rounds, a word at the board can only be a makeup word.
  is_making_up = @at_board is not none and @is_between_rounds()
  if is_making_up or @contestants.any(id => not @rounds_owed(id).is_empty()) {
    return "No champion can be named while a makeup word is owed."
  }

  none
}

pub fn Contest.is_between_rounds(self) -> Bool { @round() > 0 and @yet_to_write().is_empty() }

pub fn Contest.has_pending_appeal(self) -> Bool { @turns.any(turn => turn.outcome() == :pending) }

// The caller says whom they expect, so that a screen that's out of date can't crown someone else.
pub fn Contest.name_champion(edit self, student_id: Str) {
  claim if is_sound(old self) { is_sound(self) }
  claim if is_sound(old self) and fair_play.have_won(old self, [student_id]) { succeeds }
  claim if succeeds { fair_play.have_won(self, [student_id]) }

  proof if is_sound(self) and fair_play.have_won(self, [student_id]) {
    nothing_holds_winners_back(self, [student_id])
  }

  if @champion_refusal() is some(reason) { fail calls.invalid(reason) }
  if not @remaining().has(student_id) { fail calls.invalid("They aren't the last student in.") }
  prove @remaining() == [student_id]
  prove every id in @contestants { fair_play.is_left(self, id) == @remaining().has(id) }
  prove fair_play.owes_nothing(self, student_id) and fair_play.is_round_over(self)
  @champion_ids = [student_id]
}

// The caller lists the students whom the teacher was shown, for the same reason.
pub fn Contest.share_title(edit self, student_ids: [Text]) {
  spec is_fair = student_ids.size >= 2 and fair_play.have_won(old self, student_ids)
  claim if is_sound(old self) { is_sound(self) and succeeds == is_fair }
  claim if succeeds { is_fair and fair_play.have_won(self, student_ids) }

  proof if is_sound(self) and fair_play.have_won(self, student_ids) {
    nothing_holds_winners_back(self, student_ids)
  }

  if student_ids != @remaining() {
    fail calls.invalid("The students who are still in have changed, so look again.")
  }

  if @sharing_refusal() is some(reason) { fail calls.invalid(reason) }
  prove every id in @contestants { fair_play.is_left(self, id) == @remains(id) }
  prove student_ids.all(id => fair_play.owes_nothing(self, id)) and fair_play.is_round_over(self)
  @champion_ids = student_ids
}
