// The Students screen.
import random
import test_tabs { BrowserTab, css }
import server/scenarios { wait }
import ../account { signed_in }
import ../bees
import ../chance { pick }
import ../classroom { after_amina_misses, board_of, call_up, new_classroom, pupil, start_round }
import ../desk
import ../main { play }
import ./bad_connection { Seed, pause, press_if_able, trouble_network }
import ./tabs { open_live }

with scenarios, test_tabs

test "a teacher enters students and picks a judge, and the bee appears for them" {
  play(() => {
    phones = ["chege", "amina", "baraka", "dalia"].map(name => pupil(name).client.open_tab("/"))
    tab = signed_in("admin").open_tab("/")
    tab.type("Name a new bee", "Form 2")
    tab.click("Set it up")
    tab.click("Students")
    tab.click(css("thead input"))
    tab.click("Enter ticked students")
    tab.click("Make baraka the judge")
    tab.click("Take dalia off")
    expect tab.texts(css(".entered strong")) == ["amina", "chege"]
    expect tab.texts(css(".judge strong")) == ["baraka"]
    wait(5s)
    expect phones[2].is_visible("You're the judge")
    expect phones[0].is_visible("Form 2") and not phones[3].is_visible("Form 2")
  })
}

test "the page offers the seat to those who have finished, and asks first" {
  play(() => {
    room = after_amina_misses()
    tab = room.teacher.open_tab("/bees/{room.id}/students")
    amina = open_live(room, room.amina)
    expect tab.count(css(".entered button")) == 1 and amina.is_visible("Appeal")
    tab.click("Make amina the judge")
    expect tab.has_text(
      css("dialog"),
      "This ends their contest for good. They can't appeal or come back",
    )
    tab.click("Cancel")
    expect tab.texts(css(".judge strong")) == ["juma"]

    tab.click("Make amina the judge")
    tab.click("Make them the judge")
    expect tab.texts(css(".judge strong")) == ["amina"] and tab.count(css(".entered button")) == 0
    expect tab.texts(css(".entered strong")) == ["amina", "baraka", "chege"]
    wait(3s)
    expect amina.has_text(css("main"), "You're the judge.")
    expect not amina.is_visible("Appeal") and not amina.is_visible("Change it to right")

    start_round(room, 2)
    for (student, verdict) in [(room.baraka, "Right"), (room.chege, "Wrong")] {
      call_up(room, student)
      wait(3s)
      amina.click(verdict)
    }

    // Juma isn't in the contest, so there's nothing to ask.
    tab.click("Make juma the judge")
    wait(3s)
    expect amina.is_visible("You went out in round 1.") and not amina.is_visible("Appeal")
    expect tab.count(css(".entered button")) == 2

    room.teacher.send(Server.desk.name_champion(room.id, room.baraka.id))
    wait(3s)
    expect tab.count(css(".entered button")) == 0
    expect amina.texts(css(".gone strong, .gone small"))
      == ["amina", "Out in round 1", "chege", "Out in round 2"]
  })
}

// ## Ticking

fn open_new_bee() -> BrowserTab {
  teacher = signed_in("admin")
  teacher.open_tab("/bees/{teacher.send(Server.bees.create("Form 2"))}/students")
}

fn search_for(tab: BrowserTab, name: Str) {
  tab.type("Search", name)
  wait(1s)
}

test "a tick stays while a search hides it, and is entered with the rest" {
  play(() => {
    for name in ["amina", "baraka", "chege", "dalia"] { _ = pupil(name) }
    tab = open_new_bee()
    for name in ["amina", "chege"] {
      search_for(tab, name)
      expect tab.count(css("tbody tr")) == 1
      tab.click("Select {name}")
    }

    expect tab.is_visible("2 ticked")

    // The box at the top only ticks or unticks those who are shown.
    search_for(tab, "dalia")
    tab.click("Select all rows shown")
    expect tab.is_visible("3 ticked")
    tab.click("Select all rows shown")
    search_for(tab, "")
    expect tab.is_checked("Select amina") and not tab.is_checked("Select dalia")

    // Whoever is made the judge no longer counts.
    tab.click("Select baraka")
    tab.click("Make baraka the judge")
    search_for(tab, "nobody")
    expect tab.is_visible("2 ticked")
    tab.click("Enter ticked students")
    expect tab.texts(css(".entered strong")) == ["amina", "chege"]
    expect tab.is_visible("0 ticked") and tab.is_disabled("Enter ticked students")
  })
}

test "a run of students, or all of them on every page, can be ticked at once" {
  play(() => {
    for number in 10..37 { _ = pupil("s{number}") }
    tab = open_new_bee()
    tab.click("Select s11")
    tab.key_down("shift")
    tab.click("Select s14")
    tab.key_up("shift")
    expect tab.is_visible("4 ticked") and tab.count(css("tbody input:checked")) == 4
    tab.click("Clear selection")
    expect tab.count(css("input:checked")) == 0

    tab.click("Select all rows shown")
    expect tab.is_visible("25 ticked")
    tab.click("Select all 27")
    tab.click("Enter ticked students")
    expect tab.is_visible("Contestants (27)")
  })
}

test "a student who is ticked while others are being entered stays ticked" {
  play(() => {
    for name in ["amina", "baraka"] { _ = pupil(name) }
    tab = open_new_bee()
    tab.set_network(:offline)
    for label in ["Select amina", "Enter ticked students", "Select baraka"] { tab.click(label) }
    tab.set_network(:ok)
    wait(10s)
    expect tab.texts(css(".entered strong")) == ["amina"]
    expect tab.is_checked("Select baraka") and tab.is_visible("1 ticked")
    tab.click("Enter ticked students")
    expect tab.texts(css(".entered strong")) == ["amina", "baraka"]
  })
}

test "the students who were last shown as ticked are entered, or are still ticked" (seed: Seed) {
  set_time_limit(2m)
  play(() => {
    var rng = random.new(u32(seed)), shown = Map.of(["dalia"], name => (Text(name), true))
    (room, names) = (new_classroom(), ["dalia", "eshe", "faraji"])
    for name in names { _ = pupil(name) }
    tab = room.teacher.open_tab("/bees/{room.id}/students")
    trouble_network(edit rng, tab)
    for label in ["Select dalia", "Enter ticked students"] { tab.click(label) }
    for _ in 0..12 {
      match rng.below(8) {
        0 => tab.set_network(:ok)
        1 => press_if_able(tab, pick(edit rng, ["Select all rows shown", "Clear selection"]))
        2 | 3 => press_if_able(tab, "Enter ticked students")
        else => press_if_able(tab, "Select {pick(edit rng, names)}")
      }

      for name in names {
        if tab.is_visible("Select {name}") { shown[name] = tab.is_checked("Select {name}") }
      }

      pause(edit rng)
    }

    tab.set_network(:ok)
    wait(45s)
    press_if_able(tab, "Enter ticked students")
    expect board_of(room).entrants[3..].map(it => it.name).sorted()
      == names.filter(name => shown[name]).map(name => Text(name))
  })
}
