import server/scenarios
import ./account { signed_in }
import ./classroom { after_three_rounds }
import ./desk
import ./main { play }

with scenarios

test "only the student appeals, and only their own teacher decides" {
  play(() => {
    room = after_three_rounds()
    filing = Server.appeals.file(room.id, 2, :other, "")
    expect room.amina.client.send(filing) fails e
      and e.message == "You can only appeal your own words."
    for caller in [room.judge.client, room.teacher] {
      expect caller.send(filing) fails e and e.message == "Only a contestant can appeal."
    }

    room.chege.client.send(filing)
    upholding = Server.appeals.decide(room.id, 2, true, "")
    for caller in [room.judge.client, room.chege.client] {
      expect caller.send(upholding) fails e and e.message == "Only the teacher decides appeals."
    }

    expect signed_in("admin").send(upholding) fails e and e.kind is :not_found
  })
}

test "once the champion is named, nobody is offered an appeal or can make one" {
  play(() => {
    room = after_three_rounds()
    room.teacher.send(Server.desk.name_champion(room.id, room.amina.id))
    expect room.baraka.client.send(Server.appeals.docket(room.id)).appealable.is_empty()
    expect room.baraka.client.send(Server.appeals.file(room.id, 6, :other, "")) fails e
      and e.message.starts_with("This bee is over.")
  })
}
