// Sharing the title, on each person's page.
import test_tabs { css }
import server/scenarios { kill, start, wait }
import ./classroom { Classroom, board_of, large_class, new_classroom, play_round, set_size, share }
import ./desk
import ./group_pages { are_within, open_projector }
import ./main { play }

with scenarios

// ## The class

fn expect_amina_and_baraka_shown(room: Classroom) {
  badge = "Joint champions: amina and baraka"
  projector = room.teacher.open_tab("/projector/{room.id}")
  expect projector.texts(css(".champions li")) == ["amina", "baraka"]
    and projector.is_visible(badge)

  for person in [
    room.teacher,
    room.judge.client,
    room.amina.client,
    room.baraka.client,
    room.chege.client,
  ] {
    tab = person.open_tab("/")
    expect tab.is_visible(badge)
    tab.visit("/bees/{room.id}")
    expect tab.is_visible("Joint champions · 并列冠军") and tab.is_visible(badge)
    expect tab.texts(css(".champions li")) == ["amina", "baraka"]
    expect tab.texts(css(".gone strong, .gone small")) == ["chege", "Out in round 1"]
    tab.click("Rounds")
    expect tab.texts(css("tbody tr > :first-child"))
      == ["amina Joint champion", "baraka Joint champion", "chege Out in round 1"]
    tab.close()
  }
}

test "every screen shows the joint champions, and does after a restart" with test_tabs {
  set_time_limit(2m)
  play(() => {
    room = new_classroom()
    play_round(room, missed_by: ["chege"])
    share(room, [room.amina, room.baraka])
    expect_amina_and_baraka_shown(room)
    kill()
    start([])
    expect_amina_and_baraka_shown(room)
  })
}

test "the projector names a whole class as joint champions, without scrolling" with test_tabs {
  set_time_limit(2m)
  play(() => {
    count = each(30, 60)
    room = large_class(count)
    set_size(room, 60)
    play_round(room)
    (tab, entrants) = (open_projector(room), board_of(room).entrants)
    room.teacher.send(Server.desk.share_title(room.id, entrants.map(it => it.id)))
    wait(3s)
    expect tab.texts(css(".champions li")) == entrants.map(it => it.name)
    expect are_within(tab, ".stage, .champions li", ".front")
      and are_within(tab, ".names li", ".names")
    expect tab.is_visible("Joint champions: amina and {count - 1} others")

    // The scoresheet sorts by words right, on which they all tie.
    tab.visit("/bees/{room.id}/rounds")
    expect tab.texts(css("tbody tr > :first-child"))
      == entrants.map(it => "{it.name} Joint champion")
  })
}

test "three joint champions with full names fit a phone" with test_tabs {
  play(() => {
    room = large_class(6)
    play_round(room, missed_by: ["amina", "baraka", "chege"])
    room.teacher.send(
      Server.desk.share_title(room.id, board_of(room).entrants[3..].map(it => it.id))
    )
    tab = room.teacher.open_tab(each("/", "/bees/{room.id}"))
    tab.resize(360, 740)
    expect tab.is_visible("Joint champions: Wanjiru Kamau, Otieno Kamau and Akinyi Kamau")
    expect not tab.overflows_horizontally(css(each("html", ".progress")))
  })
}
