// What a page shows as marked or chosen is what's saved, or the person is told. The first two press
// things at random while the connection comes and goes, and go only by what the page showed.
import random
import test_tabs
import server/scenarios { wait }
import ./classroom { board_of, new_classroom, pupil }
import ./main { play }
import ./word_list { pick }
import ./screens/bad_connection { Seed, pause, press_if_able, trouble_network }

with scenarios, test_tabs

test "the students who were last shown as ticked are entered, or are still ticked" (seed: Seed) {
  set_time_limit(2m)
  play(() => {
    var rng = random.new(u32(seed)), shown = Map.of(["dalia"], name => (Text(name), true))
    (room, names) = (new_classroom(), ["dalia", "eshe", "faraji"])
    for name in names { _ = pupil(name) }
    tab = room.teacher.open_tab("/bees/{room.id}/students")
    trouble_network(edit rng, tab)
    for label in ["Select dalia", "Enter ticked students"] { tab.click(label) }
    for _ in 0..12 {
      match rng.below(8) {
        0 => tab.set_network(:ok)
        1 => press_if_able(tab, pick(edit rng, ["Select all rows shown", "Clear selection"]))
        2 | 3 => press_if_able(tab, "Enter ticked students")
        else => press_if_able(tab, "Select {pick(edit rng, names)}")
      }

      for name in names {
        if tab.is_visible("Select {name}") { shown[name] = tab.is_checked("Select {name}") }
      }

      pause(edit rng)
    }

    tab.set_network(:ok)
    wait(45s)
    press_if_able(tab, "Enter ticked students")
    expect board_of(room).entrants[3..].map(it => it.name).sorted()
      == names.filter(name => shown[name]).map(name => Text(name))
  })
}
