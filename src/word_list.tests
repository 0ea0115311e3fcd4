import random { Rng }
import ./chance { pick }
import ./typed_word { to_word }

test "a list can be typed with either comma, or pasted from a spreadsheet" {
  expect parse("学校/學校, xue2xiao4, school\n\n水，shuǐ\r\n 走\tzou3\tto walk, to leave") == [
    Word { characters: "学校", pinyin: "xuéxiào", meaning: "school", variants: "學校" },
    Word { characters: "水", pinyin: "shuǐ" },
    Word { characters: "走", pinyin: "zǒu", meaning: "to walk, to leave" },
  ]
}

test "a mistake is reported with its line" {
  expect parse("水, shui3\n\nhuo3, 火") fails e
    and e.message == "Line 3: Begin with the word in Chinese characters."
  expect parse(each("水", "水, 3", "水\t1\tshui3")) fails e
    and e.message.starts_with("Line 1: Give the pinyin")
  expect parse("水 shui3 water") fails e and e.message.starts_with("Line 1: Put a comma")
  expect parse("水, shui3, {"w".repeat(101)}") fails e and e.message.contains("meaning is too long")
}

test "a word that's too long is refused for that alone, if its line has a comma" {
  expect parse("一二三四五六七八九{each(", yi1", "，yi1", "\tyi1", ",", "/壹, yi1")}") fails e
    and e.message == "Line 1: A word can have up to 8 characters."
}

fn refusal_of(line: Str) -> Text? {
  _ = parse(line) catch refusal { return "{refusal.message}" }
  none
}

test "a line with several mistakes is refused for the one that's looked for first" {
  expect refusal_of("(一二三四五六七八九), 九")
    == "Line 1: Leave out quotation marks and brackets, and put any other form of the word after a slash."
  expect refusal_of("一二三四五六七八九, 九")
    == "Line 1: Give the pinyin in letters, and put any other form of the word after a slash."
  expect refusal_of("一二三四五六七八九, 3") == "Line 1: A word can have up to 8 characters."
}

fn line_of(forms: Size, letters: Size, meaning: Size) -> Text {
  "水/{"氵".repeat(forms)}, {"s".repeat(letters)}, {"w".repeat(meaning)}"
}

test "the other forms, the pinyin and the meaning can each be as long as their limit" {
  expect parse(line_of(40, 60, 100)).size == 1
  expect refusal_of(line_of(41, 60, 100)) == "Line 1: There are too many other forms."
  expect refusal_of(line_of(41, 60, 101)) == "Line 1: The meaning is too long."
  expect refusal_of(line_of(each(40, 41), 61, each(100, 101)))
    == "Line 1: Give the pinyin after a comma, in up to 60 letters."
}

test "with no tone number, v and u: become ü, and their capitals stay" {
  expect parse("绿, lv\n律, lu:\n路, LV\n率, LU:\n女, Nv3").map(it => it.pinyin)
    == ["lü", "lü", "LV", "LU:", "Nǚ"]
}

test "no part of a line is taken for another" {
  expect parse("你好，老师\tnǐ hǎo, lǎoshī\thello, teacher")
    == [Word { characters: "你好,老师", pinyin: "nǐ hǎo, lǎoshī", meaning: "hello, teacher" }]
  expect parse("学校\u{ff0f}學校，xue2xiao4")
    == [Word { characters: "学校", pinyin: "xuéxiào", variants: "學校" }]
  expect parse(each("水\t\twater", "水,,water", "学校\t學校\txue2xiao4\tschool")) fails e
    and e.message.starts_with("Line 1: Give the pinyin")
}

// Half of these are empty. A word processor puts a tab after its numbers.
fn any_list_number(edit rng: Rng) -> Text {
  if rng.chance(0.5) { return "" }
  pick(edit rng, ["1", "07", "500", "１２", " 3", "\u{feff}1"])
    + pick(edit rng, [".", "．", "。", "｡", "、", "､", ")", "）", "]", "】"])
    + pick(edit rng, ["", " ", "\u{3000}", "\t"])
}

test "a line or the editor gives back the word that was written, or refuses it" (seed: u32) {
  var rng = random.new(seed)
  for _ in 0..50 {
    gap = pick(edit rng, ["\t", ",", ", ", "，", ",\t"])

    // Only between tabs can the word or its pinyin have a comma.
    comma = if gap == "\t" { pick(edit rng, ["", ",", "，"]) } else { "" }
    characters = pick(edit rng, ["水", "T恤", "3月", "你好{comma}老师"])
    variants = pick(edit rng, ["", "學校", "裡/裏"])
    sound = pick(edit rng, ["shuǐ", "xíng{comma} háng", "", " ", "學校"])
    meaning = pick(edit rng, ["", "water", "to walk, to leave", "as in 水果"])

    slash = pick(edit rng, ["/", "\u{ff0f}"])
    forms = if variants.is_empty() { characters } else { "{characters}/{variants}" }
    typed = forms.replace("/", slash)
    line = any_list_number(edit rng)
      + [typed, sound, meaning].join(gap)
      + pick(edit rng, ["", "\t", gap])
    if sound.is_blank() or sound == "學校" {
      expect parse(line) fails e and e.message.starts_with("Line 1: Give the pinyin")
      expect to_word(typed, sound, meaning) fails e and e.message.starts_with("Give the pinyin")
      continue
    }

    written = Word { characters: characters.replace("，", ","), pinyin: sound, meaning, variants }
    expect parse(line) == [written]
    expect to_word(typed, sound, meaning) == written
    expect to_word(characters, sound, meaning, more_forms: variants) == written
  }
}

test "a quotation mark or a bracket is refused anywhere in a word's forms, and nowhere else" {
  for mark in "\"'`\u{ff02}＇“”‘’«»「」『』\u{301d}\u{301e}()（）[]［］【】〔〕\{}<>＜＞《》〈〉".chars {
    for forms in [
      "{mark}学校",
      "学{mark}校",
      "学校{mark}",
      "学校/{mark}學校",
      "学校/學校/斈校{mark}",
    ] {
      expect parse("{forms}, xue2xiao4") fails e and e.message.starts_with("Line 1: Leave out")
      expect to_word(forms, "xue2xiao4", "") fails e and e.message.starts_with("Leave out")
      expect to_word("水", "shui3", "", more_forms: forms) fails e
        and e.message.starts_with("Leave out")
    }

    expect parse("女儿, nǚ'ér, {mark}daughter")
      == [Word { characters: "女儿", pinyin: "nǚ'ér", meaning: "{mark}daughter" }]
  }
}

test "any text is either read or refused" (text: Text) {
  _ = parse(each("", "水,") + text) catch e { expect e.kind is :invalid }
}
