import tasks
import test_tabs { css }
import server/scenarios { wait }
import ./account { signed_in }
import ./classroom { after_three_rounds, board_of, new_classroom, play_round, standings, write }
import ./desk
import ./main { play }

with scenarios

test "a student appeals, and is told which rounds they owe but not the words" with test_tabs {
  play(() => {
    room = after_three_rounds()
    chege = room.chege.client.open_tab("/bees/{room.id}")
    chege.click("Appeal")
    chege.type("Anything to add?", "I used the banker's form.")
    chege.click("Send appeal")
    expect chege.is_visible("Your appeal is with your teacher.") and not chege.is_visible("Appeal")

    teacher = room.teacher.open_tab("/bees/{room.id}")
    expect teacher.is_visible("No champion can be named while an appeal is waiting.")
    teacher.click("Decide 1 appeal")
    expect teacher.is_visible("I used the banker's form.")
    expect teacher.is_visible("If this is upheld now, chege makes up rounds 2 and 3.")
    teacher.type("Reply to chege (optional)", "Well argued.")
    teacher.click("Uphold chege's appeal")
    teacher.click("Uphold it")
    expect teacher.texts(css(".owed li > div, .owed .hanzi")) == ["Round 2", "八", "Round 3", "九"]

    wait(3s)
    expect chege.is_visible("Before you rejoin, you owe 2 makeup words, for rounds 2 and 3.")
    expect chege.texts(css(".remaining strong, .remaining small"))
      == ["amina", "chege", "Owes 2 words"]
    chege.click("Appeals")
    expect chege.is_visible("Well argued.") and not chege.received_text().contains("八")
  })
}

test "the teacher is warned when upholding would put others out, and may deny" with test_tabs {
  play(() => {
    room = new_classroom()
    play_round(room, missed_by: ["amina", "baraka", "chege"])
    room.amina.client.send(Server.appeals.file(room.id, 0, :misjudged, "Look again."))
    classmate = room.baraka.client.open_tab("/bees/{room.id}/appeals")
    expect classmate.is_visible("Waiting") and not classmate.is_visible("Uphold amina's appeal")

    tab = room.teacher.open_tab("/bees/{room.id}/appeals")
    expect tab.has_text(css(".stakes"), "the others who missed are out")
    tab.click("Deny amina's appeal")
    tab.click("Deny it")
    wait(3s)
    expect classmate.is_visible("Denied") and not classmate.received_text().contains("Look again")
    expect standings(room) == [:still_in, :still_in, :still_in]
  })
}

test "a student who wins two appeals has what they owe listed once" with test_tabs {
  play(() => {
    room = after_three_rounds()
    room.chege.client.send(Server.appeals.file(room.id, 2, :variant_form, ""))
    room.teacher.send(Server.appeals.decide(room.id, 2, true, ""))
    write(room, "chege", :wrong)
    room.chege.client.send(Server.appeals.file(room.id, 7, :misjudged, ""))
    room.teacher.send(Server.appeals.decide(room.id, 7, true, ""))
    tab = room.chege.client.open_tab("/bees/{room.id}/appeals")
    expect tab.texts(css(".case hgroup p")) == ["Makeup for round 2", "Round 1"]
    expect tab.texts(css(".case .alert")) == ["Still to make up: round 3."]
  })
}

test "only the student appeals, and only their own teacher decides" {
  play(() => {
    room = after_three_rounds()
    filing = Server.appeals.file(room.id, 2, :other, "")
    expect room.amina.client.send(filing) fails e
      and e.message == "You can only appeal your own words."
    for caller in [room.judge.client, room.teacher] {
      expect caller.send(filing) fails e and e.message == "Only a contestant can appeal."
    }

    room.chege.client.send(filing)
    upholding = Server.appeals.decide(room.id, 2, true, "")
    for caller in [room.judge.client, room.chege.client] {
      expect caller.send(upholding) fails e and e.message == "Only the teacher decides appeals."
    }

    expect signed_in("admin").send(upholding) fails e and e.kind is :not_found
  })
}

test "when an appeal races the naming of the champion, only one of them happens" {
  play(() => {
    room = after_three_rounds()
    simulate(only: [], () => {
      replies = tasks.map_index(2, i => if i == 0 {
        room.baraka.client.post_call(Server.appeals.file(room.id, 6, :misjudged, ""))
      } else {
        room.teacher.post_call(Server.desk.name_champion(room.id, room.amina.id))
      })

      expect replies.count(reply => reply.status() == 200) == 1
      expect board_of(room).entrants[1].is_appealing == board_of(room).champions.is_empty()
    })
  })
}

test "once the champion is named, nobody is offered an appeal or can make one" {
  play(() => {
    room = after_three_rounds()
    room.teacher.send(Server.desk.name_champion(room.id, room.amina.id))
    expect room.baraka.client.send(Server.appeals.docket(room.id)).appealable.is_empty()
    expect room.baraka.client.send(Server.appeals.file(room.id, 6, :other, "")) fails e
      and e.message.starts_with("This bee is over.")
  })
}
