// What goes around a bee's screens: its heading, its badge and the teacher's menu.
import test_tabs { css }
import server/scenarios { wait }
import ../bees
import ../classroom {
  board_of, empty_classroom, entered, large_class, new_classroom, play_round, play_word,
  start_round,
}
import ../desk
import ../main { play }
import ../people
import ./tabs { open_desk, open_live }

with scenarios, test_tabs

// ## The heading

test "a student with no namesake isn't told their name, whatever it has in it" {
  play(() => {
    room = new_classroom()
    (zuri, maryam) = (entered(room, "zuri", "Zuri Kamau (Form 2)"), entered(room, "maryam", "مريم"))
    for student in [zuri, maryam] {
      tab = open_live(room, student)
      expect tab.texts(css(".remaining strong"))[3] == "Zuri Kamau (Form 2)"
      expect tab.texts(css(".remaining .face"))[3] == "ZK"
      expect not tab.screen().contains("in this bee")
    }
  })
}

// ## The menu

test "a teacher renames a bee and deletes it, and a student who is watching is told" {
  play(() => {
    room = new_classroom()
    tab = open_desk(room)
    amina = open_live(room, room.amina)
    tab.click("More")
    tab.click("Rename")
    tab.type("Name of this bee", "The final")
    tab.click("Save")
    expect tab.texts(css("h1")) == ["The final"]

    tab.click("More")
    tab.click("Delete")
    tab.click("Delete it")
    wait(3s)
    expect tab.address() == "/" and tab.count(css(".bee-cards li")) == 0
    expect amina.is_visible("That bee has been deleted, or you aren't in it.")
  })
}

test "a new bee for the same class has everyone back in, but for those who left" {
  play(() => {
    room = new_classroom()
    play_round(room, missed_by: [room.amina])
    room.teacher.send(Server.people.set_disabled(room.chege.id, true))
    tab = open_desk(room)
    tab.click("More")
    tab.click("New bee with this class")
    tab.type("Name of the new bee", "Term 2")
    tab.click("Set it up")
    expect tab.texts(css("h1")) == ["Term 2"] and tab.is_visible("With li, judged by juma")
    expect tab.texts(css(".remaining strong")) == ["amina", "baraka"]
  })
}

test "a bee's own name doesn't turn the question about it backward" {
  play(() => {
    teacher = empty_classroom().teacher
    tab = teacher.open_tab("/bees/{teacher.send(Server.bees.create("Form\u{202e} 2"))}")
    for label in ["More", "Delete"] { tab.click(label) }
    expect tab.texts(css("dialog h2")) == ["Delete Form 2?"]
  })
}

// ## The badge, which the list of bees has too

test "three joint champions with full names fit a phone" {
  play(() => {
    room = large_class(6)
    play_round(room, missed_by: [room.amina, room.baraka, room.chege])
    room.teacher.send(
      Server.desk.share_title(room.id, board_of(room).entrants[3..].map(it => it.id))
    )
    tab = room.teacher.open_tab(each("/", "/bees/{room.id}"))
    tab.resize(360, 740)
    expect tab.is_visible("Joint champions: Wanjiru Kamau, Otieno Kamau and Akinyi Kamau")
    expect not tab.overflows_horizontally(css(each("html", ".progress")))
  })
}

test "the badge doesn't push a champion's number off a phone" {
  play(() => {
    (room, name) = (empty_classroom(), "Brian Otieno Odhiambo Wekesa Cheruiyot")
    (winner, loser) = (entered(room, "one", name), entered(room, "other", name))
    start_round(room, 1)
    play_word(room, winner, missed_by: [loser])
    room.teacher.send(Server.desk.name_champion(room.id, winner.id))
    tab = winner.client.open_tab(each("/", "/bees/{room.id}"))
    tab.resize(360, 740)
    expect tab.is_visible("Won by {name} (1)")
    expect not tab.overflows_horizontally(css(each("html", ".progress")))
  })
}
