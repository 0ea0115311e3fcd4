// Who is competing.
part of contest

pub const max_contestants = 60

// Someone who is entered late wasn't in the earlier lineups, so they owe makeup words for those.
pub fn Contest.enter(edit self, student_ids: [Text]) {
  var entered = copy @contestants
  for id in student_ids {
    if not entered.has(id) { entered.push(id) }
  }

  if entered.size > max_contestants {
    fail calls.invalid("A bee has room for {max_contestants} contestants.")
  }

  @contestants = entered
}

pub fn Contest.take_off(edit self, student_id: Str) {
  if @round() > 0 and @contestants.has(student_id) {
    fail calls.invalid("The bee has begun, and they're competing in it.")
  }

  @contestants.retain(id => id != student_id)
}
