import test_tabs { css }
import server/scenarios
import ./classroom { new_classroom, play_round }
import ./main { play }

with scenarios

test "a student follows who remains, and is told when everyone has missed" with test_tabs {
  play(() => {
    room = new_classroom()
    play_round(room, missed_by: ["baraka"])
    play_round(room, missed_by: ["amina", "chege"])
    tab = room.baraka.client.open_tab("/bees/{room.id}")
    expect tab.is_visible("Round 2 · 2 of 3 left") and tab.is_visible("You went out in round 1.")
    expect tab.texts(css(".standings h2")) == ["Still in (2)", "Out (1)"]
    expect tab.texts(css(".remaining strong")) == ["amina", "chege"]
    expect tab.texts(css(".gone strong, .gone small")) == ["baraka", "Out in round 1"]
    expect tab.is_visible("Everyone missed in round 2, so it puts nobody out.")
  })
}
