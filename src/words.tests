import random { Rng }
import server/scenarios
import ./account { signed_in }
import ./bees
import ./chance { pick }
import ./classroom { board_of, call_up, deck_of, new_classroom, play_word, start_round, verdicts }
import ./main { play }

with scenarios

test "a bee has room for 500 unused words, which all differ" {
  play(() => {
    room = new_classroom(pasted: List.filled_by(500, i => "水{i}, shui3").join("\n"))
    expect room.teacher.send(Server.words.paste(room.id, "火, huo3")) fails e
      and e.message == "A bee has room for 500 unused words."

    deck = deck_of(room)
    copying = Server.words.update(room.id, deck[0].id, Edit.of(deck[0].word, deck[1].word))
    expect room.teacher.send(copying) fails e and e.message == "This bee has that word already."
  })
}

test "the class isn't shown an unused word as another word's accepted form" {
  play(() => {
    room = new_classroom(
      pasted: "学校/學校, xue2xiao4\n學校, xue2xiao4\n学\u{200b}校, xue2xiao4\n水, shui3"
    )
    start_round(room, 1)
    play_word(room, room.amina)
    expect board_of(room).latest.map(it => it.word.variants) == ["學校"]
    expect deck_of(room).map(it => it.word.characters) == ["水"]
  })
}

test "the class isn't shown an unused word that was pasted again with marks around it" {
  play(() => {
    room =
      new_classroom(pasted: "学校, xue2xiao4\n2. 学校, xue2xiao4\n学校。, xue2xiao4\n水, shui3")
    start_round(room, 1)
    play_word(room, room.amina)
    expect verdicts(room) == ["amina 学校 right"]
    expect deck_of(room).map(it => it.word.characters) == ["水"]
  })
}

test "list numbers are dropped, and a paste with brackets or quotation marks adds nothing" {
  play(() => {
    room = new_classroom(pasted: "1. 学校, xue2xiao4\n2、老师，lao3shi1\n3月, san1yue4")
    expect room.teacher.send(Server.words.paste(room.id, "学校。, xue2xiao4\n7) 老师, lao3shi1"))
      == Added { count: 0, skipped: 2 }

    for line in ["飞机（飛機）, fei1ji1", `"朋友","peng2you"`] {
      expect room.teacher.send(Server.words.paste(room.id, "水, shui3\n{line}")) fails e
        and e.message
          == "Line 2: Leave out quotation marks and brackets, and put any other form of the word after a slash."
    }

    expect deck_of(room).map(it => it.word.characters) == ["学校", "老师", "3月"]
  })
}

test "the editor is told of a mistake in the same words as a pasted line" {
  play(() => {
    room = new_classroom()
    top = copy deck_of(room)[0]
    change = Edit.of(top.word, Word { ..top.word, pinyin: "3" })
    expect room.teacher.send(Server.words.update(room.id, top.id, change)) fails e
      and e.kind is :invalid
      and e.message == "Give the pinyin after a comma, in up to 60 letters."
  })
}

test "a word that has been read can't be edited, removed or added again" {
  play(() => {
    room = new_classroom()
    top = copy room.teacher.send(Server.words.unused(room.id))[0]
    start_round(room, 1)
    call_up(room, room.amina)
    expect room.teacher.send(Server.words.paste(room.id, "一, yi1")).count == 0
    replies = [
      room.teacher.post_call(Server.words.remove(room.id, calls.Seen.of(top))),
      room.teacher.post_call(Server.words.move(room.id, top.id, none)),
      room.teacher.post_call(
        Server.words.update(room.id, top.id, calls.Edit.of(top.word, top.word))
      ),
    ]
    expect replies.all(reply => reply.contains("That word has been used or removed."))
  })
}

test "neither a contestant nor the judge can see or change the words" {
  play(() => {
    room = new_classroom()
    before = deck_of(room)
    top = before[0]
    for student in [room.amina.client, room.judge.client] {
      replies = [
        student.post_call(Server.words.unused(room.id)),
        student.post_call(Server.words.paste(room.id, "一, yi1")),
        student.post_call(Server.words.add_pack(room.id, :around_kenya)),
        student.post_call(Server.words.shuffle(room.id)),
        student.post_call(Server.words.move(room.id, top.id, none)),
        student.post_call(Server.words.update(room.id, top.id, Edit.of(top.word, top.word))),
        student.post_call(Server.words.remove(room.id, Seen.of(top))),
      ]
      expect replies.all(reply => reply.status() == 403)
    }

    expect deck_of(room) == before
  })
}

// ## Words that are the same

// Each row has ways in which one written form might be typed or copied.
const spellings: [[Str]] = [
  ["学校", "学 校", "学\u{200b}校"],
  ["學校", " 學校\u{3000}", "學\u{ad}校"],
  ["斈校", "\u{2060}斈校"],
  ["学", "学\u{fe00}"],
  ["里", "\u{2fa5}", "\u{f9e9}"],
  ["裡"],
  ["裏", "裏\u{e0100}"],
  ["T恤", "\u{ff34}恤"],
  ["3月", "\u{ff13}月", "3 月"],
  ["4月"],
  ["\u{2eae}"],  // Unicode counts these two radicals as symbols.
  ["\u{2e8c}"],
]

// Returns one of a row's spellings, perhaps with a list number, and punctuation before or after.
// It fits in a word's 8 characters.
fn any_spelling(edit rng: Rng, row: Int) -> Text {
  number = pick(edit rng, ["", "", "1.", "7.", "２．", "3。"])
  (before, after) =
    (pick(edit rng, ["", "", "•", "-", "*"]), pick(edit rng, ["", "。", "?", "！", "～"]))
  number + before + pick(edit rng, spellings[row]) + after
}

// Returns a word, and the rows of `spellings` that its forms are from.
fn any_word(edit rng: Rng) -> (Word, List<Int>) {
  rows = List.filled_by(1 + rng.below(3), _ => rng.below(spellings.size))
  typed = rows.map(row => any_spelling(edit rng, row))
  mark = ["/", " / ", "\u{ff0f}", "、", ", ", "，", "; "][rng.below(7)]
  remark = if rng.chance(0.3) { "{mark}traditional" } else { "" }
  (Word { characters: typed[0], pinyin: "zì", variants: typed[1..].join(mark) + remark }, rows)
}

test "a word is taken just if none of its forms is another's, however they're typed" (seed: u32) {
  play(() => {
    teacher = signed_in("admin")
    id = teacher.send(Server.bees.create("Form 2"))
    var rng = random.new(seed), saved = List<List<Int>>()
    for _ in 0..20 {
      (offered, rows) = any_word(edit rng)
      deck = teacher.send(Server.words.unused(id))
      expect deck.size == saved.size

      // One place past the end stands for adding a word.
      place = if rng.chance(0.5) { deck.size } else { rng.below(deck.size + 1) }
      is_repeat = any i in 0..saved.size { i != place and saved[i].any(row => rows.has(row)) }
      if deck.get(place) is some(unused) {
        editing = Server.words.update(id, unused.id, Edit.of(unused.word, offered))
        expect teacher.post_call(editing).status() == if is_repeat { 400 } else { 200 }
        if not is_repeat { saved[place] = rows }
      } else if not offered.variants.contains(",") and not offered.variants.contains("，") {
        added = teacher.send(Server.words.paste(id, "{offered.characters}/{offered.variants}, zi4"))
        expect added.skipped == if is_repeat { 1 } else { 0 }
        if not is_repeat { saved.push(rows) }
      }
    }
  })
}
