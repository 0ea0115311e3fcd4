// What a bee calls its people, on each person's page.
import random { Rng }
import test_tabs { BrowserTab, css }
import server/scenarios { kill, start, wait }
import ./appeals
import ./bees
import ./board
import ./classroom { Classroom, Pupil, call_up, empty_classroom, entered, hand_in }
import ./desk
import ./judging
import ./main { play }
import ./people { invited }
import ./students
import ./word_list { pick }

with scenarios

fn names_in(room: Classroom) -> List<Text> {
  room.teacher.send(Server.board.now(room.id)).entrants.map(it => it.name)
}

// Plays a bee between Amina and two students with these names. Returns all that each screen and
// question showed on the way, with the labels of its buttons.
fn all_screens(one: Str, other: Str) -> List<Text> {
  room = empty_classroom()
  (winner, loser) = (entered(room, "one", one), entered(room, "other", other))
  room.teacher.send(Server.students.enter(room.id, [room.amina.id]))
  room.teacher.send(Server.desk.begin_round(room.id, 1))
  (names, live) = (names_in(room), "/bees/{room.id}")
  tab = room.teacher.open_tab(live)
  tabs = [
    tab,
    room.teacher.open_tab("/projector/{room.id}"),
    room.judge.client.open_tab(live),
    winner.client.open_tab(live),
  ]

  var seen = List<Text>()
  ask(tab, "Withdraw {names[0]}", "Cancel", edit seen)
  call_up(room, "amina")
  look_at(tabs, edit seen)
  hand_in(room, missed_by: [names[0][..], names[1][..]])
  wait(3s)
  tabs[2].click("Correct a mark")
  winner.client.send(Server.appeals.file(room.id, 0, :other, ""))
  tab.click("Rounds")
  look_at(tabs, edit seen)
  tab.visit("{live}/appeals")
  ask(tab, "Uphold {names[0]}'s appeal", "Uphold it", edit seen)
  tab.click("Live")
  ask(tab, "End and share the title", "Cancel", edit seen)

  room.teacher.send(Server.desk.begin_round(room.id, 2))
  call_up(room, "amina")
  hand_in(room, missed_by: ["amina"])
  tab.click("Students")
  ask(tab, "Make {names[1]} the judge", "Make them the judge", edit seen)
  tab.click("Live")
  tabs_left = [tab, tabs[1], tabs[3], loser.client.open_tab(live), room.amina.client.open_tab("/")]
  look_at(tabs_left, edit seen)
  ask(tab, "Name {names[0]} the champion", "End the bee", edit seen)
  look_at(tabs_left, edit seen)
  seen
}

fn look_at(tabs: [BrowserTab], edit seen: List<Text>) {
  wait(3s)
  for tab in tabs { seen.push(tab.screen()) }
}

fn ask(tab: BrowserTab, button: Str, answer: Str, edit seen: List<Text>) {
  look_at([tab], edit seen)
  tab.click(button)
  look_at([tab], edit seen)
  tab.click(answer)
}

// ## Namesakes

// Two Brian Otienos are at the board, with Amina between them. Returns the class, and those two.
fn two_brians() -> (Classroom, Pupil, Pupil) {
  room = empty_classroom()
  first = entered(room, "brian", "Brian Otieno")
  room.teacher.send(Server.students.enter(room.id, [room.amina.id]))
  second = entered(room, "otieno", "Brian Otieno")
  room.teacher.send(Server.desk.begin_round(room.id, 1))
  call_up(room, "amina")
  (room, first, second)
}

test "namesakes are numbered in their listed order, and latecomers change no number"
    with test_tabs {
  play(() => {
    (room, first, second) = two_brians()
    judge = room.judge.client.open_tab("/bees/{room.id}")
    expect judge.texts(css(".sheet strong")) == ["Brian Otieno (1)", "amina", "Brian Otieno (2)"]
    for mark in ["Brian Otieno (1) wrong", "amina right", "Brian Otieno (2) right"] {
      judge.click("Mark {mark}")
    }

    judge.click("Hand in the marks")
    expect room.teacher.open_tab("/projector/{room.id}").texts(css(".gone strong"))
      == ["Brian Otieno (1)"]

    phone = second.client.open_tab("/bees/{room.id}")
    phone.resize(360, 740)
    expect phone.is_visible("You're Brian Otieno (2) in this bee.")
    expect phone.is_visible("You're still in.") and not phone.received_text().contains("brian@")
    expect phone.texts(css(".face")) == ["a", "BO", "BO"]
    expect room.amina.client.open_tab("/bees/{room.id}").count(css(".my-name")) == 0

    tab = room.teacher.open_tab("/bees/{room.id}")
    tab.click("End and share the title")
    expect tab.texts(css("dialog p"))[0].starts_with("amina and Brian Otieno (2) will be joint")
    tab.click("Cancel")
    tab.click("Students")
    expect tab.texts(css(".entered strong, .entered small")) == [
      "Brian Otieno (1)", "brian@example.com",
      "amina", "amina@example.com",
      "Brian Otieno (2)", "otieno@example.com",
    ]

    other_id = room.teacher.send(Server.students.rematch(room.id, "Term 2"))
    room.teacher.send(Server.students.take_off(other_id, first.id))
    expect names_in(Classroom { ..room, id: other_id }) == ["amina", "Brian Otieno"]

    four: List<Text> = ["Brian Otieno (1)", "amina", "Brian Otieno (2)", "brian otieno (3)"]
    _ = entered(room, "late", "brian otieno")
    expect names_in(room) == four
    kill()
    start([])
    expect names_in(room) == four
    _ = entered(room, "prank", "Brian Otieno (2)")
    expect names_in(room) == four + ["Brian Otieno (2) (1)"]
  })
}

test "no screen, button or question names a namesake without their number" with test_tabs {
  set_time_limit(2m)
  play(() => {
    for screen in all_screens("Brian Otieno", "Brian Otieno") {
      expect screen.contains("Brian Otieno") or screen.starts_with("at /\n")
      expect not screen
        .replace("Brian Otieno (1)", "")
        .replace("Brian Otieno (2)", "")
        .contains("Brian")
    }
  })
}

test "the badge doesn't push a champion's number off a phone" with test_tabs {
  play(() => {
    (room, name) = (empty_classroom(), "Brian Otieno Odhiambo Wekesa Cheruiyot")
    (winner, _) = (entered(room, "one", name), entered(room, "other", name))
    room.teacher.send(Server.desk.begin_round(room.id, 1))
    call_up(room, "{name} (1)")
    hand_in(room, missed_by: ["{name} (2)"[..]])
    room.teacher.send(Server.desk.name_champion(room.id, winner.id))
    tab = winner.client.open_tab(each("/", "/bees/{room.id}"))
    tab.resize(360, 740)
    expect tab.is_visible("Won by {name} (1)")
    expect not tab.overflows_horizontally(css(each("html", ".progress")))
  })
}

// Each row has names that read the same, and no two rows do.
const spellings: [[Str]] = [
  [
    "Brian Otieno",
    "BRIAN  otieno",
    " BrianOtieno",
    "Brian\u{a0}Oti\u{ad}eno\u{200b}",
    "Brian\u{2800}Otieno\u{3164}",
  ],
  ["Zoë Groß", "ZOE\u{308} GROSS", "Zoe\u{34f}\u{308} Groß", "\u{ff3a}oë\u{3000}Groß"],
  ["Zoe Groß"],
]

// A name as it reads: a row of `spellings`, and any numbers that the student typed after it.
data Reading { row: Int, numbers: List<Int> }

fn spell(edit rng: Rng, reading: Reading) -> Text {
  var name = pick(edit rng, spellings[reading.row])
  for n in reading.numbers {
    name.add(pick(edit rng, [" ({n})", "({n})", " ( {n} )", "（{n}）"]))
  }

  name
}

// A name needs a number if it's shared, or if it's what another student is shown as.
fn needs_number(class: [Reading], reading: Reading) -> Bool {
  if class.count(it => it == reading) > 1 { return true }
  var shorter = copy reading
  last = shorter.numbers.pop() else return false
  class.count(it => it == shorter) >= last and needs_number(class, shorter)
}

test "in any class, just those who need a number have one, and every reply gives the same" (
  seed: u32,
) {
  set_time_limit(2m)
  play(() => {
    room = empty_classroom()
    var rng = random.new(seed)
    var class = List<Reading>()
    var typed = List<Text>()
    var pupils = List<Pupil>()
    for place in 0..2 + rng.below(7) {
      numbers = List.filled_by(rng.below(2) + rng.below(2), _ => 1 + rng.below(2))
      class.push(Reading { row: rng.below(2) * rng.below(3), numbers })
      typed.push(spell(edit rng, class[place]))
      pupils.push(entered(room, "s{place}", typed[place]))
    }

    expected = List.filled_by(class.size, place => {
      number = class[..=place].count(it => it == class[place])
      if needs_number(class, class[place]) { "{typed[place]} ({number})" } else { typed[place] }
    })

    teacher = room.teacher
    expect names_in(room) == expected and Set.of(expected).size == class.size
    teacher.send(Server.desk.begin_round(room.id, 1))
    plan = teacher.send(Server.desk.plan(room.id))
    expect plan.queue[0].writers.map(it => it.name) == expected
    expect plan.sharing.students.map(it => it.name) == expected
    call_up(room, expected[0])
    expect teacher.send(Server.judging.answer(room.id))?.writers.map(it => it.name) == expected

    // The first goes out, and the others keep their numbers.
    hand_in(room, missed_by: [expected[0][..]])
    expect names_in(room) == expected
    expect teacher.send(Server.board.history(room.id)).attempts.map(it => it.name) == expected
    expect teacher.send(Server.students.roster(room.id)).contestants.map(it => it.name) == expected
    teacher.send(Server.students.make_judge(room.id, pupils[0].id))
    winners = pupils[1..].map(it => it.id)
    if winners is [only] {
      teacher.send(Server.desk.name_champion(room.id, only))
    } else {
      teacher.send(Server.desk.share_title(room.id, winners))
    }

    summary = teacher.send(Server.bees.summary(room.id))
    expect summary.judge == expected[0] and summary.champions == expected[1..]
  })
}

// ## Direction

// These follow Unicode's rules for bidirectional text (UAX 9).
const direction_controls =
  "\u{61c}\u{200e}\u{200f}\u{202a}\u{202b}\u{202c}\u{202d}\u{202e}\u{2066}\u{2067}\u{2068}\u{2069}"

const paragraph_ends = "\n\r\u{1c}\u{1d}\u{1e}\u{85}\u{2029}"

// Arabic, with a digit and a ligature, and then Hebrew, N'Ko and Adlam.
const leftward = "محمدعلي\u{663}\u{fdf2}\u{5d0}\u{7ca}\u{1e900}"

// Whether all that could move other text is between U+2068 and U+2069, and can't get out.
fn keeps_to_itself(text: Str) -> Bool {
  var is_inside = false
  for letter in text.chars {
    if letter == if is_inside { '\u{2069}' } else { '\u{2068}' } {
      is_inside = not is_inside
    } else if direction_controls.contains("{letter}")
        or (if is_inside { paragraph_ends } else { leftward }).contains("{letter}") {
      return false
    }
  }

  not is_inside
}

test "no name can move the text around it, on any screen or in any question" with test_tabs {
  set_time_limit(2m)
  play(() => {
    (one, other) =
      each(("Zuri\u{202e}", "\u{2067}Eshe\u{200f}"), ("محمد علي", "\u{2069}محمد\u{2029}علي"))
    for screen in all_screens(one, other) {
      expect keeps_to_itself(screen.replace("مع", ""))  // Initials have a box of their own.
    }
  })
}

// Returns a name, and the letters and joiners in it.
fn any_name(edit rng: Rng) -> (Text, Text) {
  var name = "", letters = ""
  for at in 0..1 + rng.below(6) {
    kind = if at == 0 { rng.below(3) } else { rng.below(4) }
    choices = [direction_controls, leftward, "Zuri(1)\u{200c}", paragraph_ends][kind]
    letter = "{choices.chars.list()[rng.below(choices.char_count())]}"
    name.add(letter)
    if kind is 1 | 2 { letters.add(letter) }
  }

  // Nobody can join under a blank name, and a joiner by itself counts as blank.
  if name.is_blank() { any_name(edit rng) } else { (name, letters) }
}

test "whatever a name has in it, it's sent with all its letters, and keeps to itself" (seed: u32) {
  set_time_limit(2m)
  play(() => {
    var rng = random.new(seed)
    (room, (name, letters)) = (empty_classroom(), any_name(edit rng))
    (teacher, (client, id)) = (room.teacher, invited("zuri", shown_as: name))
    teacher.send(Server.account.rename(name))
    var sent: List<Text> = [client.send(Server.account.my_name())]
    sent.append(teacher.send(Server.people.list()).filter(it => it.id == id).map(it => it.name))
    sent.append(
      teacher.send(Server.students.roster(room.id)).others
        .filter(it => it.id == id)
        .map(it => it.name)
    )
    teacher.send(Server.students.enter(room.id, [id]))
    sent.append(names_in(room) + [client.send(Server.bees.summary(room.id)).teacher])
    expect sent.size == 5
    for shown in sent {
      expect keeps_to_itself(shown)
      expect unicode.split_where(shown, it => it is ' ' | '\u{2068}' | '\u{2069}').join("")
        == letters
    }

    _ = entered(room, "namesake", name)
    expect names_in(room).all(shown => keeps_to_itself(shown))
  })
}

test "a bee's own name doesn't turn the question about it backward" with test_tabs {
  play(() => {
    teacher = empty_classroom().teacher
    tab = teacher.open_tab("/bees/{teacher.send(Server.bees.create("Form\u{202e} 2"))}")
    for label in ["More", "Delete"] { tab.click(label) }
    expect tab.texts(css("dialog h2")) == ["Delete Form 2?"]
  })
}
