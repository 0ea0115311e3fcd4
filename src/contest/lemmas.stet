// Steps of the contest's longer proofs, kept out of the way of its code.
part of contest

proof fn nothing_holds_winners_back(bee: Contest, student_ids: [Text]) {
  require is_sound(bee) and fair_play.have_won(bee, student_ids)

  claim bee.remaining() == student_ids and bee.yet_to_write().is_empty()
  claim every id in bee.contestants { bee.rounds_owed(id).is_empty() }
}

// Rounds that are past stay as they were, so those who begin the new one owe nothing for them.
proof fn new_round_is_sound(was: Contest, now: Contest, lineup: [Text]) {
  require is_sound(was) and now.turns == was.turns and now.lineups.size == was.lineups.size + 1
  require now.lineups[..was.lineups.size] == was.lineups and now.lineups[was.lineups.size] == lineup
  require every id in lineup {
    fair_play.is_left(was, id) and fair_play.owes_nothing(was, id)
  }

  claim every round: Int {
    fair_play.anyone_was_right(now, round) == fair_play.anyone_was_right(was, round)
  }

  claim every id in lineup { fair_play.owes_nothing(now, id) }
  claim every turn in now.turns { turn.slot.round < now.lineups.size }
}

proof fn parts_have_no_repeats(parts: [List<Text>]) {
  require has_no_repeats(parts.flat_map(part => part))

  claim every part in parts { has_no_repeats(part) }

  if parts.last() is some(last) {
    earlier = parts[..parts.size - 1]
    prove parts.flat_map(part => part) == earlier.flat_map(part => part) + last
    prove has_no_repeats(last)
    parts_have_no_repeats(earlier)
  }
}

proof fn all_places_differ(ids: [Text]) {
  require has_no_repeats(ids)

  claim every i, id in ids {
    every j in 0..i { ids[j] != id }
  }

  prove every i, id in ids { not ids[..i].has(id) } by {
    prove ids == ids[..i] + ids[i..]
    count_join(ids[..i], ids[i..], it => it == id)
    prove ids[i..][0] == id
    prove ids[i..].count(it => it == id) >= 1
  }
}
