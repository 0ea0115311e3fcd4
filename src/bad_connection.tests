// What a page shows as marked or chosen is what's saved, or the person is told. The first two press
// things at random while the connection comes and goes, and go only by what the page showed.
import random { Rng }
import test_tabs { BrowserTab, css }
import server/scenarios { wait }
import ./appeals
import ./classroom { board_of, call_up, new_classroom, play_round, pupil, set_size }
import ./desk
import ./main { play }
import ./word_list { pick }

with scenarios, test_tabs

// Each run takes up to a second in a browser.
type Seed = Int where 0 <= it < 40

fn trouble_network(edit rng: Rng, tab: BrowserTab) {
  match rng.below(4) {
    0 => tab.set_network(:offline)
    1 => tab.set_network(:late_request(5s), optional: true)
    2 => tab.set_network(:late_reply(5s), optional: true)
    else => tab.set_network(:lost_reply(3), optional: true)
  }
}

fn press_if_able(tab: BrowserTab, target: Str) {
  if tab.is_visible(target) and tab.is_enabled(target) { tab.click(target) }
}

// After 30 seconds, the page gives up on a save.
fn pause(edit rng: Rng) {
  wait(if rng.chance(0.1) { 35s } else { 600ms })
}

test "the marks that are saved are the last that the judge's sheet showed" (seed: Seed) {
  set_time_limit(2m)
  play(() => {
    var rng = random.new(u32(seed)), shown = List.filled(3, true)
    (room, names) = (new_classroom(), ["amina", "baraka", "chege"])
    set_size(room, 3)
    room.teacher.send(Server.desk.begin_round(room.id, 1))
    call_up(room, "amina")
    tab = room.judge.client.open_tab("/bees/{room.id}")
    for name in names { tab.click("Mark {name} right") }
    trouble_network(edit rng, tab)
    tab.click("Hand in the marks")
    for _ in 0..12 {
      match rng.below(8) {
        0 => tab.set_network(:ok)
        1 => press_if_able(tab, pick(edit rng, ["Rounds", "Live"]))
        2 | 3 => press_if_able(tab, "Hand in the marks")
        else =>
          press_if_able(tab, "Mark {pick(edit rng, names)} {pick(edit rng, ["right", "wrong"])}")
      }

      if tab.is_visible(css(".sheet")) {
        shown = tab.texts(css(".sheet [aria-pressed=true]")).map(mark => mark == "Right")
      }

      pause(edit rng)
    }

    // If nothing has been saved by now, the sheet is open, and still has his marks.
    tab.set_network(:ok)
    wait(45s)
    if board_of(room).latest.is_empty() {
      tab.click("Live")
      tab.click("Hand in the marks")
    }

    expect board_of(room).latest.map(it => it.is_right) == shown
  })
}

test "the students who were last shown as ticked are entered, or are still ticked" (seed: Seed) {
  set_time_limit(2m)
  play(() => {
    var rng = random.new(u32(seed)), shown = Map.of(["dalia"], name => (Text(name), true))
    (room, names) = (new_classroom(), ["dalia", "eshe", "faraji"])
    for name in names { _ = pupil(name) }
    tab = room.teacher.open_tab("/bees/{room.id}/students")
    trouble_network(edit rng, tab)
    for label in ["Select dalia", "Enter ticked students"] { tab.click(label) }
    for _ in 0..12 {
      match rng.below(8) {
        0 => tab.set_network(:ok)
        1 => press_if_able(tab, pick(edit rng, ["Select all rows shown", "Clear selection"]))
        2 | 3 => press_if_able(tab, "Enter ticked students")
        else => press_if_able(tab, "Select {pick(edit rng, names)}")
      }

      for name in names {
        if tab.is_visible("Select {name}") { shown[name] = tab.is_checked("Select {name}") }
      }

      pause(edit rng)
    }

    tab.set_network(:ok)
    wait(45s)
    press_if_able(tab, "Enter ticked students")
    expect board_of(room).entrants[3..].map(it => it.name).sorted()
      == names.filter(name => shown[name]).map(name => Text(name))
  })
}

test "the reply to an appeal can't be changed while the decision is on its way" {
  play(() => {
    (room, field) = (new_classroom(), "Reply to chege (optional)")
    play_round(room, missed_by: ["chege"])
    room.chege.client.send(Server.appeals.file(room.id, 2, :other, ""))
    tab = room.teacher.open_tab("/bees/{room.id}/appeals")
    tab.set_network(:offline)
    tab.type(field, "Well spotted.")
    for label in ["Uphold chege's appeal", "Uphold it"] { tab.click(label) }
    expect tab.attribute(field, "readonly") is not none
    wait(45s)
    expect tab.attribute(field, "readonly") is none and tab.value(field) == "Well spotted."
  })
}
