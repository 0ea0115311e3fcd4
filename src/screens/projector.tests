// The projector.
import test_tabs { BrowserTab, css }
import server/scenarios { wait }
import ../appeals
import ../classroom {
  Classroom, Pupil, board_of, call_up, hand_in, large_class, new_classroom, play_round, set_size,
  start_round,
}
import ../main { play }
import ./tabs { open_desk, open_projector }

with scenarios, test_tabs

test "the projector is sent no word before it's judged, even as the teacher" {
  play(() => {
    room = new_classroom()
    tab = open_projector(room)
    start_round(room, 1)
    call_up(room, room.amina)
    wait(3s)
    expect tab.texts(css(".stage h2")) == ["amina"] and not tab.received_text().contains("一")
    hand_in(room)
    wait(3s)
    expect tab.texts(css(".square")) == ["一"] and not tab.received_text().contains("二")
  })
}

test "the class is told why the last student in isn't the champion yet" {
  play(() => {
    room = new_classroom()
    play_round(room, missed_by: [room.baraka, room.chege])
    tab = open_projector(room)
    expect tab.is_visible("amina is the last one in. Any appeals?")
    room.chege.client.send(Server.appeals.file(room.id, 2, :other, ""))
    wait(3s)
    expect tab.is_visible("No champion can be named while an appeal is waiting.")
  })
}

// ## Fitting a whole class

// Whether all of these are inside that part of the projector, and the part is inside the screen.
fn are_within(tab: BrowserTab, items: Str, part: Str) -> Bool {
  box = tab.bounding_box(css(part))
  box.y + box.height <= 720.0
    and box.x + box.width <= 1280.0
    and tab.bounding_boxes(css(items)).all(it => {
      it.y >= box.y
        and it.y + it.height <= box.y + box.height + 1.0
        and it.x >= box.x
        and it.x + it.width <= box.x + box.width + 1.0
    })
}

// The students who come after Chege, at these places among every 30.
fn spread_out(room: Classroom, places: [Int]) -> List<Pupil> {
  (places + places.map(place => place + 30)).filter_map(place => copy room.others.get(place))
}

test "the projector names a whole class, and then gives each verdict, without scrolling" {
  set_time_limit(2m)
  play(() => {
    (count, line) = each(
      (30, "一, yi1"),
      (
        60,
        "中华人民共和国/中華人民共和國, zhong1hua2 ren2min2 gong4he2guo2, the People's Republic of China",
      ),
    )
    room = large_class(count, pasted: line)
    set_size(room, 60)
    start_round(room, 1)
    (tab, entrants) = (open_projector(room), board_of(room).entrants)
    call_up(room, room.amina)
    wait(3s)
    expect tab.texts(css(".writers li")) == entrants.map(it => it.name)
      and are_within(tab, ".stage, .writers li", ".front")

    missed_by = [room.baraka] + spread_out(room, [1, 23])
    hand_in(room, missed_by: missed_by)
    wait(3s)
    expect tab.texts(css(".verdict")) == entrants.map(entrant => {
      "{entrant.name} {if missed_by.any(it => it.id == entrant.id) { "Wrong" } else { "Right" }}"
    })

    expect tab.count(css(".squares")) == 1 and are_within(tab, ".stage, .verdict", ".front")
  })
}

test "the standings fill the projector, and never overflow it" {
  set_time_limit(2m)
  play(() => {
    // A name's line used to be 12 pixels high in both.
    (count, least_height) = each((30, 16.0), (60, 12.0))
    room = large_class(count)
    set_size(room, 10)
    start_round(room, 1)
    tab = open_projector(room)
    for step in 0..3 {
      if step == 1 { call_up(room, room.amina) }
      if step == 2 {
        hand_in(room, missed_by: [room.baraka, room.chege] + spread_out(room, [1]))
      }

      wait(3s)
      (space, tiles) = (tab.bounding_box(css(".names")), tab.bounding_boxes(css(".names li")))
      expect tiles.size == count and are_within(tab, ".names li", ".names")
      expect tiles.any(it => it.y + it.height > space.y + 0.95 * space.height)
      expect tab.bounding_box(css(".names strong", text: "amina")).height >= least_height
    }
  })
}

test "the projector names a whole class as joint champions, without scrolling" {
  set_time_limit(2m)
  play(() => {
    count = each(30, 60)
    room = large_class(count)
    set_size(room, 60)
    play_round(room)
    (phone, entrants) = (open_desk(room), board_of(room).entrants)
    phone.resize(360, 740)
    phone.click("End and share the title")
    expect entrants.all(it => phone.has_text(css("dialog"), it.name))
    phone.click("End the bee")

    tab = open_projector(room)
    wait(3s)
    expect tab.texts(css(".champions li")) == entrants.map(it => it.name)
    expect are_within(tab, ".stage, .champions li", ".front")
      and are_within(tab, ".names li", ".names")
    expect tab.is_visible("Joint champions: amina and {count - 1} others")

    // The scoresheet sorts by words right, on which they all tie.
    tab.visit("/bees/{room.id}/rounds")
    expect tab.texts(css("tbody tr > :first-child"))
      == entrants.map(it => "{it.name} Joint champion")
  })
}
