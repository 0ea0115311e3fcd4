test "a list can be typed with either comma, or pasted from a spreadsheet" {
  expect parse("学校/學校, xue2xiao4, school\n\n水，shuǐ\r\n 走\tzou3\tto walk, to leave") == [
    Word { characters: "学校", pinyin: "xuéxiào", meaning: "school", variants: "學校" },
    Word { characters: "水", pinyin: "shuǐ" },
    Word { characters: "走", pinyin: "zǒu", meaning: "to walk, to leave" },
  ]
}

test "a mistake is reported with its line" {
  expect parse("水, shui3\n\nhuo3, 火") fails e
    and e.message == "Line 3: Begin with the word in Chinese characters."
  expect parse("水") fails e and e.message.starts_with("Line 1: Give the pinyin")
  expect parse("水 shui3 water") fails e and e.message.starts_with("Line 1: Put a comma")
  expect parse("水, shui3, {"w".repeat(101)}") fails e and e.message.contains("meaning is too long")
}

test "any text is either read or refused" (text: Text) {
  _ = parse(each("", "水,") + text) catch e { expect e.kind is :invalid }
}
