// Beginning a round, reading out its words, and judging them.
part of contest

// Says why the next round can't begin, if it can't.
pub fn Contest.next_round_refusal(self) -> Text? {
  if not @yet_to_write().is_empty() { return "Round {@round()} isn't over yet." }
  if @next_lineup().size < 2 { return "A round needs at least two students who are in." }

  // If that appeal is upheld, somebody was right after all, and the others are out.
  is_appealed = @turns.any(turn => turn.slot.round == @round() and turn.outcome() == :pending)
  if is_appealed and @everyone_missed(@round()) {
    return "Decide the appeals from round {@round()} first. They settle whether everyone missed."
  }

  none
}

// The students who are in, and have nothing to make up.
pub fn Contest.next_lineup(self) -> List<Text> {
  claim every id in result {
    @contestants.has(id)
      and fair_play.is_left(self, id)
      and (not @yet_to_write().is_empty() or fair_play.owes_nothing(self, id))
  }

  @remaining().filter(id => @rounds_owed(id).is_empty())
}

// The caller names the round, so that a screen that's out of date can't begin a later one.
pub fn Contest.begin_round(edit self, round: Int) {
  claim if is_sound(old self) { is_sound(self) }

  // Nobody joins a round while they're out, or before they've made up what they missed.
  claim if succeeds {
    every id in @lineups[round - 1] {
      fair_play.is_left(old self, id) and fair_play.owes_nothing(old self, id)
    }
  }

  // Everyone else does.
  claim every id in @contestants {
    if succeeds and fair_play.is_left(old self, id) and fair_play.owes_nothing(old self, id) {
      @lineups[round - 1].has(id)
    }
  }

  if round != @round() + 1 { fail calls.invalid("Round {round} isn't the next round.") }
  if @next_round_refusal() is some(reason) { fail calls.invalid(reason) }

  // Anyone who is still at the board is making up a word, so they aren't in the new round.
  prove if is_sound(self) and @at_board is some(reading) {
    every student_id in reading.group.student_ids {
      not @was_lined_up(Slot { student_id, round: reading.group.round })
        and not fair_play.owes_nothing(self, student_id)
    }
  }

  @lineups.push(@next_lineup())
  @is_verdict_fresh = false
  prove every id in @lineups[round - 1] {
    fair_play.is_left(old self, id) and fair_play.owes_nothing(old self, id)
  }

  proof if is_sound(old self) { new_round_is_sound(old self, self, @lineups[round - 1]) }
}

// The caller names the whole group, so that a screen that's out of date can't call another.
pub fn Contest.call_to_board(edit self, group: Group) {
  claim if is_sound(old self) { is_sound(self) }
  claim if succeeds { draws_word(old self, self) and @at_board?.group == group }

  if @at_board is not none { fail calls.invalid("Someone is at the board already.") }
  place = @queue().find(group)
    else fail calls.invalid("The list has changed, so choose again whom to call.")
  if @call_refusal(group, place) is some(reason) { fail calls.invalid(reason) }
  prove if is_sound(self) {
    every id in group.student_ids { fair_play.is_left(self, id) }
  }

  prove if is_sound(self) {
    every student_id in group.student_ids {
      slot = Slot { student_id, round: group.round }
      soundness.is_current(self, slot)
        and (@was_lined_up(slot) or fair_play.anyone_was_right(self, group.round))
    }
  }

  @at_board = Reading { group, word_id: draw(edit @deck, place) }
  @is_verdict_fresh = false
}

fn draw(edit deck: List<Text>, place: Int) -> Text {
  claim result == (old deck)[place] and deck.all(word_id => (old deck).has(word_id))
  claim if has_no_repeats(old deck) { has_no_repeats(deck) and not deck.has(result) }

  word_id = deck.remove(place)
  prove deck.count(it => it == word_id) == (old deck).count(it => it == word_id) - 1
  word_id
}

// A word is only read once, so its id says exactly which reading a screen was showing.
fn Contest.reading_of(self, word_id: Str) -> Reading {
  if @at_board is some(reading) and reading.word_id == word_id { return reading }
  fail calls.invalid("That word is no longer at the board.")
}

// The new word is the first that isn't listed for another group, or else the last that is.
pub fn Contest.swap_word(edit self, word_id: Str) {
  claim if is_sound(old self) { is_sound(self) }
  claim if succeeds {
    draws_word(old self, self) and @at_board?.group == (old @at_board)?.group
  }

  group = @reading_of(word_id).group
  if @deck.is_empty() { fail calls.invalid("There's no word left to swap it for.") }
  place = min(@queue().size, @deck.size - 1)
  @at_board = Reading { group, word_id: draw(edit @deck, place) }
}

// The marks may come in any order.
pub fn Contest.record(edit self, word_id: Str, word: Word, marks: [Mark]) {
  claim if is_sound(old self) { is_sound(self) }

  group = @reading_of(word_id).group
  writers = group.student_ids
  is_complete = writers.all(id => marks.count(mark => mark.student_id == id) == 1)
  if not is_complete or not marks.all(mark => writers.has(mark.student_id)) {
    fail calls.invalid("Give one mark to each student who is at the board now.")
  }

  proof if is_sound(self) { all_places_differ(writers) }
  @turns.append(List.filled_by(writers.size, place => {
    student_id = writers[place]
    Turn {
      slot: Slot { student_id, round: group.round },
      word,
      verdict: if marks.has(Mark { student_id, verdict: :right }) { :right } else { :wrong },
      place_in_group: place,
    }
  }))

  @at_board = none
  @is_verdict_fresh = true
}

// How many of the last turns are the latest group's. It's 0 once the bee has moved on from them.
pub fn Contest.fresh_turn_count(self) -> Int {
  if @is_verdict_fresh and @turns.last() is some(last) { last.place_in_group + 1 } else { 0 }
}

pub fn Contest.can_correct(self, turn_index: Int) -> Bool {
  turn = @turns.get(turn_index) else return false
  turn_index >= @turns.size - @fresh_turn_count() and turn.appeal is none
}

pub fn Contest.correct(edit self, turn_index: Int, verdict: Verdict) {
  claim if is_sound(old self) { is_sound(self) }

  if not @can_correct(turn_index) { fail calls.invalid("It's too late to correct that verdict.") }
  @turns[turn_index].verdict = verdict
}

// Only a student who is due to write can be withdrawn. Otherwise the one whose right answer has
// put the others out could leave, and nobody would be left.
pub fn Contest.withdraw(edit self, student_id: Str) {
  claim if is_sound(old self) { is_sound(self) }

  // Everyone else who was at the board goes on writing the same word.
  claim if old @at_board is some(reading) {
    every id in reading.group.student_ids {
      id == student_id or (fair_play.is_writing(self, id) and @at_board?.word_id == reading.word_id)
    }
  }

  if not @is_writing(student_id) and not @queue().any(it => it.student_ids.has(student_id)) {
    fail calls.invalid("Only a student who is due to write can be withdrawn.")
  }

  others = @remaining().filter(id => id != student_id)
  if not others.any(id => @was_lined_up(Slot { student_id: id, round: @round() })) {
    fail calls.invalid("They're the last student in this round, so they can't be withdrawn.")
  }

  // They're due to write, so it isn't their answer that has put anyone out of this round.
  prove if is_sound(self) and @was_lined_up(Slot { student_id, round: @round() }) {
    not fair_play.has_written(self, student_id, @round())
  }

  @withdrawn.push(student_id)
  if @at_board is some(reading) { @at_board = reading.without(student_id) }
}

// This is none if nobody else is writing the word, which is then spent.
fn Reading.without(self, student_id: Str) -> Reading? {
  student_ids = @group.student_ids.filter(id => id != student_id)
  if student_ids.is_empty() { return none }
  Reading { group: Group { student_ids, round: @group.round }, word_id: @word_id }
}
