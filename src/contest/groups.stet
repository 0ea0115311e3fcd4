// Who is waiting for a word, and with whom they'll write it.
part of contest

// The groups that are waiting for a word. The first gets the top of the deck, and so on down.
pub fn Contest.queue(self) -> List<Group> {
  // Nobody is listed who has written that word already, or who isn't due to. A makeup word is
  // written alone.
  claim every group in result {
    1 <= group.student_ids.size <= @group_size and every student_id in group.student_ids {
      not fair_play.has_written(self, student_id, group.round)
        and not @withdrawn.has(student_id)
        and if @was_lined_up(Slot { student_id, round: group.round }) {
          group.round == @round()
        } else {
          @rounds_owed(student_id).has(group.round) and group.student_ids.size == 1
        }
    }
  }

  round = @round()
  makeups = @makeups_owed().filter(slot => not @is_at_board(slot)).map(alone)
  waiting = @yet_to_write().filter(student_id => not @is_at_board(Slot { student_id, round }))
  makeups + cut(waiting, @group_size).map(student_ids => Group { student_ids, round })
}

fn cut(student_ids: [Text], size: GroupSize) -> List<List<Text>> {
  // The students keep their order, and only the last group may be smaller.
  claim result.flat_map(part => part) == student_ids
  claim every i, part in result {
    1 <= part.size <= size and (part.size == size or i == result.size - 1)
  }

  var parts = List<List<Text>>()
  for part in student_ids.chunks(size) { parts.push(part) }
  parts
}

// Says why the word at this place in the queue can't be read now, if it can't.
pub fn Contest.call_refusal(self, group: Group, place: Int) -> Text? {
  if place >= @deck.size { return "There's no word left for them. Add more words." }
  if not @is_for_makeup(group) { return none }
  @makeup_refusal(Slot { student_id: group.student_ids[0], round: group.round })
}
