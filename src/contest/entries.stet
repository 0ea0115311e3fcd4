// Who is competing.
part of contest

pub const max_contestants = 60

// Someone who is entered late wasn't in the earlier lineups, so they owe makeup words for those.
pub fn Contest.enter(edit self, student_ids: [Text]) {
  claim if is_sound(old self) { is_sound(self) }

  // These students are entered, and nobody else is.
  claim if succeeds { student_ids.all(id => @contestants.has(id)) }
  claim every id in @contestants { (old @contestants).has(id) or student_ids.has(id) }

  var entered = copy @contestants
  for done, id in student_ids {
    invariant if has_no_repeats(@contestants) { has_no_repeats(entered) }
    invariant student_ids[..done].all(it => entered.has(it))
    invariant every it in @contestants { entered.has(it) }
    invariant every it in entered { @contestants.has(it) or student_ids.has(it) }

    if not entered.has(id) { entered.push(id) }
  }

  if entered.size > max_contestants {
    fail calls.invalid("A bee has room for {max_contestants} contestants.")
  }

  @contestants = entered
}

pub fn Contest.take_off(edit self, student_id: Str) {
  claim if is_sound(old self) { is_sound(self) }

  claim if succeeds {
    @contestants == (old @contestants).filter(id => id != student_id)
  }

  if @round() > 0 and @contestants.has(student_id) {
    fail calls.invalid("The bee has begun, and they're competing in it.")
  }

  @contestants.retain(id => id != student_id)
}

// Says why this contestant can't take the judge's seat once the bee has begun, if they can't.
pub fn Contest.stand_in_refusal(self, student_id: Str) -> Text? {
  if @remains(student_id) { return "The bee has begun, and they're competing in it." }
  if @is_appealing(student_id) { return "They can't judge while their appeal is waiting." }
  none
}

pub fn Contest.stand_in(edit self, student_id: Str) {
  claim if is_sound(old self) { is_sound(self) }

  if @stand_in_refusal(student_id) is some(reason) { fail calls.invalid(reason) }
  if not @stand_ins.has(student_id) { @stand_ins.push(student_id) }

  // The latest verdicts may include their own miss, or the one right answer that has put them out.
  @is_verdict_fresh = false
}
