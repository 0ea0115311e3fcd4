// Who is waiting for a word, and with whom they'll write it.
part of contest

// The groups that are waiting for a word. The first gets the top of the deck, and so on down.
pub fn Contest.queue(self) -> List<Group> {
  // Nobody is listed who isn't due to write that word, and a makeup word is written alone.
  claim every group in result {
    1 <= group.student_ids.size <= @group_size and every student_id in group.student_ids {
      slot = Slot { student_id, round: group.round }
      is_due(self, slot) and (@was_lined_up(slot) or group.student_ids.size == 1)
    }
  }

  // Nobody is in one group twice.
  claim if is_sound(self) {
    every group in result { has_no_repeats(group.student_ids) }
  }

  round = @round()
  makeups = @makeups_owed().filter(slot => not @is_at_board(slot))
  waiting = @yet_to_write().filter(student_id => not @is_at_board(Slot { student_id, round }))
  prove every slot in makeups { is_due(self, slot) }
  prove every student_id in waiting {
    is_due(self, Slot { student_id, round }) and @was_lined_up(Slot { student_id, round })
  }

  prove if is_sound(self) { has_no_repeats(waiting) }
  makeups.map(alone) + cut(waiting, @group_size).map(student_ids => Group { student_ids, round })
}

spec fn is_due(bee: Contest, slot: Slot) -> Bool {
  not fair_play.has_written(bee, slot.student_id, slot.round)
    and not bee.withdrawn.has(slot.student_id)
    and if bee.was_lined_up(slot) {
      slot.round == bee.round()
    } else {
      bee.rounds_owed(slot.student_id).has(slot.round)
    }
}

fn cut(student_ids: [Text], size: GroupSize) -> List<List<Text>> {
  // The students keep their order, and only the last group may be smaller.
  claim result.flat_map(part => part) == student_ids
  claim every i, part in result {
    1 <= part.size <= size and (part.size == size or i == result.size - 1)
  }

  claim if has_no_repeats(student_ids) {
    every part in result { has_no_repeats(part) }
  }

  var parts = List<List<Text>>()
  for part in student_ids.chunks(size) { parts.push(part) }
  proof if has_no_repeats(student_ids) { parts_have_no_repeats(parts) }
  parts
}

// Says why the word at this place in the queue can't be read now, if it can't.
pub fn Contest.call_refusal(self, group: Group, place: Int) -> Text? {
  if place >= @deck.size { return "There's no word left for them. Add more words." }
  if not @is_for_makeup(group) { return none }
  @makeup_refusal(Slot { student_id: group.student_ids[0], round: group.round })
}
