import server/scenarios
import ./classroom {
  all_sent_to, call_up, class_of_five, hand_in, listed, play_word, standings, verdicts,
}
import ./desk
import ./judging
import ./main { play }

with scenarios

test "each group has one word, which the class sees once it's judged" {
  play(() => {
    (room, dalia, eshe) = class_of_five(2)
    expect listed(room) == ["amina baraka 一", "chege dalia 二", "eshe 三"]
    call_up(room, room.chege)
    expect room.judge.client.send(Server.judging.answer(room.id))?.word.characters == "二"
    for student in [room.amina, room.baraka, room.chege, dalia, eshe] {
      expect not all_sent_to(room, student).contains("二")
    }

    expect listed(room) == ["amina baraka 一", "eshe 三"]
    hand_in(room, missed_by: [dalia])
    expect verdicts(room) == ["chege 二 right", "dalia 二 wrong"]
    expect all_sent_to(room, eshe).contains("二")
    expect standings(room) == [:still_in, :still_in, :still_in, :out(1), :still_in]
    expect room.teacher.send(Server.desk.plan(room.id)).words_left == 9
  })
}

test "it's the round, and not the group, that decides whether everyone missed" {
  play(() => {
    (room, dalia, eshe) = class_of_five(3)
    play_word(room, room.amina, missed_by: [room.amina, room.baraka, room.chege])
    expect standings(room) == [:at_risk, :at_risk, :at_risk, :still_in, :still_in]

    is_eshe_right = each(false, true)
    play_word(room, dalia, missed_by: if is_eshe_right { [dalia] } else { [dalia, eshe] })
    expect standings(room)[..4].all(it => it == if is_eshe_right { :out(1) } else { :still_in })
    expect standings(room)[4] is :still_in
    expect room.teacher.send(Server.desk.plan(room.id)).everyone_missed == not is_eshe_right
  })
}
