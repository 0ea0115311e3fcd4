// Sharing the title, on each person's page.
import test_tabs { css }
import server/scenarios { kill, start }
import ./classroom { Classroom, board_of, large_class, new_classroom, play_round, share }
import ./desk
import ./main { play }

with scenarios

fn expect_amina_and_baraka_shown(room: Classroom) {
  badge = "Joint champions: amina and baraka"
  projector = room.teacher.open_tab("/projector/{room.id}")
  expect projector.texts(css(".champions li")) == ["amina", "baraka"]
    and projector.is_visible(badge)

  for person in [
    room.teacher,
    room.judge.client,
    room.amina.client,
    room.baraka.client,
    room.chege.client,
  ] {
    tab = person.open_tab("/")
    expect tab.is_visible(badge)
    tab.visit("/bees/{room.id}")
    expect tab.is_visible("Joint champions · 并列冠军") and tab.is_visible(badge)
    expect tab.texts(css(".champions li")) == ["amina", "baraka"]
    expect tab.texts(css(".gone strong, .gone small")) == ["chege", "Out in round 1"]
    tab.click("Rounds")
    expect tab.texts(css("tbody tr > :first-child"))
      == ["amina Joint champion", "baraka Joint champion", "chege Out in round 1"]
    tab.close()
  }
}

test "every screen shows the joint champions, and does after a restart" with test_tabs {
  set_time_limit(2m)
  play(() => {
    room = new_classroom()
    play_round(room, missed_by: ["chege"])
    share(room, [room.amina, room.baraka])
    expect_amina_and_baraka_shown(room)
    kill()
    start([])
    expect_amina_and_baraka_shown(room)
  })
}

test "three joint champions with full names fit a phone" with test_tabs {
  play(() => {
    room = large_class(6)
    play_round(room, missed_by: ["amina", "baraka", "chege"])
    room.teacher.send(
      Server.desk.share_title(room.id, board_of(room).entrants[3..].map(it => it.id))
    )
    tab = room.teacher.open_tab(each("/", "/bees/{room.id}"))
    tab.resize(360, 740)
    expect tab.is_visible("Joint champions: Wanjiru Kamau, Otieno Kamau and Akinyi Kamau")
    expect not tab.overflows_horizontally(css(each("html", ".progress")))
  })
}
