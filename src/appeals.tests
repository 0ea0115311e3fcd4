import tasks
import server/scenarios
import ./account { signed_in }
import ./classroom { after_three_rounds, board_of }
import ./desk
import ./main { play }

with scenarios

test "only the student appeals, and only their own teacher decides" {
  play(() => {
    room = after_three_rounds()
    filing = Server.appeals.file(room.id, 2, :other, "")
    expect room.amina.client.send(filing) fails e
      and e.message == "You can only appeal your own words."
    for caller in [room.judge.client, room.teacher] {
      expect caller.send(filing) fails e and e.message == "Only a contestant can appeal."
    }

    room.chege.client.send(filing)
    upholding = Server.appeals.decide(room.id, 2, true, "")
    for caller in [room.judge.client, room.chege.client] {
      expect caller.send(upholding) fails e and e.message == "Only the teacher decides appeals."
    }

    expect signed_in("admin").send(upholding) fails e and e.kind is :not_found
  })
}

test "when an appeal races the naming of the champion, only one of them happens" {
  play(() => {
    room = after_three_rounds()
    simulate(only: [], () => {
      replies = tasks.map_index(2, i => if i == 0 {
        room.baraka.client.post_call(Server.appeals.file(room.id, 6, :misjudged, ""))
      } else {
        room.teacher.post_call(Server.desk.name_champion(room.id, room.amina.id))
      })

      expect replies.count(reply => reply.status() == 200) == 1
      expect board_of(room).entrants[1].is_appealing == board_of(room).champions.is_empty()
    })
  })
}

test "once the champion is named, nobody is offered an appeal or can make one" {
  play(() => {
    room = after_three_rounds()
    room.teacher.send(Server.desk.name_champion(room.id, room.amina.id))
    expect room.baraka.client.send(Server.appeals.docket(room.id)).appealable.is_empty()
    expect room.baraka.client.send(Server.appeals.file(room.id, 6, :other, "")) fails e
      and e.message.starts_with("This bee is over.")
  })
}
