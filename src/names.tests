import random { Rng }
import server/scenarios
import ./bees
import ./board
import ./chance { pick }
import ./classroom {
  Classroom, Pupil, call_up, empty_classroom, entered, hand_in, names_in, pupil, start_round,
}
import ./desk
import ./judging
import ./main { play }
import ./people { invited }
import ./students

with scenarios

// ## Namesakes

test "the judge isn't numbered, and a namesake who is entered again comes last" {
  play(() => {
    (room, name) = (empty_classroom(), "Brian Otieno")
    brians = ["one", "two", "three"].map(login => entered(room, login, name))
    room.teacher.send(Server.students.make_judge(room.id, pupil("four", name: name).id))
    expect shown_as(room, brians) == ["{name} (1)", "{name} (2)", "{name} (3)"]
    expect room.teacher.send(Server.bees.summary(room.id)).judge == name

    room.teacher.send(Server.students.take_off(room.id, brians[0].id))
    expect shown_as(room, brians[1..]) == ["{name} (1)", "{name} (2)"]
    room.teacher.send(Server.students.enter(room.id, [brians[0].id]))
    expect shown_as(room, brians) == ["{name} (3)", "{name} (1)", "{name} (2)"]
  })
}

fn shown_as(room: Classroom, pupils: [Pupil]) -> List<Text> {
  pupils.map(it => it.client.send(Server.bees.summary(room.id)).my_name)
}

// Each row has names that read the same, and no two rows do.
const spellings: [[Str]] = [
  [
    "Brian Otieno",
    "BRIAN  otieno",
    " BrianOtieno",
    "Brian\u{a0}Oti\u{ad}eno\u{200b}",
    "Brian\u{2800}Otieno\u{3164}",
  ],
  ["Zoë Groß", "ZOE\u{308} GROSS", "Zoe\u{34f}\u{308} Groß", "\u{ff3a}oë\u{3000}Groß"],
  ["Zoe Groß"],
]

// A name as it reads: a row of `spellings`, and any numbers that the student typed after it.
data PlainName { row: Int, numbers: List<Int> }

fn spell(edit rng: Rng, plain: PlainName) -> Text {
  var name = pick(edit rng, spellings[plain.row])
  for n in plain.numbers {
    name.add(pick(edit rng, [" ({n})", "({n})", " ( {n} )", "（{n}）"]))
  }

  name
}

// A name needs a number if it's shared, or if it's what another student is shown as.
fn needs_number(class: [PlainName], plain: PlainName) -> Bool {
  if class.count(it => it == plain) > 1 { return true }
  var shorter = copy plain
  last = shorter.numbers.pop() else return false
  class.count(it => it == shorter) >= last and needs_number(class, shorter)
}

test "in any class, just those who need a number have one, and every reply gives the same" (
  seed: u32,
) {
  set_time_limit(2m)
  play(() => {
    room = empty_classroom()
    var rng = random.new(seed)
    var class = List<PlainName>()
    var typed = List<Text>()
    var pupils = List<Pupil>()
    for place in 0..2 + rng.below(7) {
      numbers = List.filled_by(rng.below(2) + rng.below(2), _ => 1 + rng.below(2))
      class.push(PlainName { row: rng.below(2) * rng.below(3), numbers })
      typed.push(spell(edit rng, class[place]))
      pupils.push(entered(room, "s{place}", typed[place]))
    }

    expected = List.filled_by(class.size, place => {
      number = class[..=place].count(it => it == class[place])
      if needs_number(class, class[place]) { "{typed[place]} ({number})" } else { typed[place] }
    })

    teacher = room.teacher
    expect names_in(room) == expected and Set.of(expected).size == class.size
    start_round(room, 1)
    plan = teacher.send(Server.desk.plan(room.id))
    expect plan.queue[0].writers.map(it => it.name) == expected
    expect plan.sharing.students.map(it => it.name) == expected
    call_up(room, pupils[0])
    expect teacher.send(Server.judging.answer(room.id))?.writers.map(it => it.name) == expected

    // The first goes out, and the others keep their numbers.
    hand_in(room, missed_by: [pupils[0]])
    expect names_in(room) == expected
    expect teacher.send(Server.board.history(room.id)).attempts.map(it => it.name) == expected
    expect teacher.send(Server.students.roster(room.id)).contestants.map(it => it.name) == expected
    teacher.send(Server.students.make_judge(room.id, pupils[0].id))
    winners = pupils[1..].map(it => it.id)
    if winners is [only] {
      teacher.send(Server.desk.name_champion(room.id, only))
    } else {
      teacher.send(Server.desk.share_title(room.id, winners))
    }

    summary = teacher.send(Server.bees.summary(room.id))
    expect summary.judge == expected[0] and summary.champions == expected[1..]
  })
}

// ## Direction

// These follow Unicode's rules for bidirectional text (UAX 9).
const direction_controls =
  "\u{61c}\u{200e}\u{200f}\u{202a}\u{202b}\u{202c}\u{202d}\u{202e}\u{2066}\u{2067}\u{2068}\u{2069}"

const paragraph_ends = "\n\r\u{1c}\u{1d}\u{1e}\u{85}\u{2029}"

// Arabic, with a digit and a ligature, and then Hebrew, N'Ko and Adlam.
const leftward = "محمدعلي\u{663}\u{fdf2}\u{5d0}\u{7ca}\u{1e900}"

// Whether all that could move other text is between U+2068 and U+2069, and can't get out.
pub fn keeps_to_itself(text: Str) -> Bool {
  var is_inside = false
  for letter in text.chars {
    if letter == if is_inside { '\u{2069}' } else { '\u{2068}' } {
      is_inside = not is_inside
    } else if direction_controls.contains("{letter}")
        or (if is_inside { paragraph_ends } else { leftward }).contains("{letter}") {
      return false
    }
  }

  not is_inside
}

// Returns a name, and the letters and joiners in it.
fn any_name(edit rng: Rng) -> (Text, Text) {
  var name = "", letters = ""
  for at in 0..1 + rng.below(6) {
    kind = if at == 0 { rng.below(3) } else { rng.below(4) }
    choices = [direction_controls, leftward, "Zuri(1)\u{200c}", paragraph_ends][kind]
    letter = "{choices.chars.list()[rng.below(choices.char_count())]}"
    name.add(letter)
    if kind is 1 | 2 { letters.add(letter) }
  }

  // Nobody can join under a blank name, and a joiner by itself counts as blank.
  if name.is_blank() { any_name(edit rng) } else { (name, letters) }
}

test "whatever a name has in it, it's sent with all its letters, and keeps to itself" (seed: u32) {
  set_time_limit(2m)
  play(() => {
    var rng = random.new(seed)
    (room, (name, letters)) = (empty_classroom(), any_name(edit rng))
    (teacher, (client, id)) = (room.teacher, invited("zuri", shown_as: name))
    teacher.send(Server.account.rename(name))
    var sent: List<Text> = [client.send(Server.account.my_name())]
    sent.append(teacher.send(Server.people.list()).filter(it => it.id == id).map(it => it.name))
    sent.append(
      teacher.send(Server.students.roster(room.id)).others
        .filter(it => it.id == id)
        .map(it => it.name)
    )
    teacher.send(Server.students.enter(room.id, [id]))
    sent.append(names_in(room) + [client.send(Server.bees.summary(room.id)).teacher])
    expect sent.size == 5
    for shown in sent {
      expect keeps_to_itself(shown)
      expect unicode.split_where(shown, it => it is ' ' | '\u{2068}' | '\u{2069}').join("")
        == letters
    }

    _ = entered(room, "namesake", name)
    expect names_in(room).all(shown => keeps_to_itself(shown))
  })
}
