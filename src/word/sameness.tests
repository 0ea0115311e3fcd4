// A bee from an earlier release may have words that could no longer be typed.
test "no punctuation makes a word differ from itself, wherever it's put" {
  marks = unicode.category_ranges("P") else panic("that's a category")
  plain = Word { characters: "学校", pinyin: "xuéxiào" }
  for range in marks.chunks(2) {
    for code in range[0]..=range[1] {
      mark = Char.of(code) else panic("that's a character")
      if has_chinese("{mark}") { continue }
      for typed in ["{mark}学校", "学{mark}校", "学校{mark}"] {
        characters = Characters.of(unicode.nfkc(typed)) else panic("that's short enough")
        expect Word { ..plain, characters }.is_like(plain)

        // A slash begins another form.
        if characters != "学/校" {
          expect Word { ..plain, characters: "學校", variants: characters }.is_like(plain)
        }
      }
    }
  }
}

test "a word from an earlier release is the same as each form in it" {
  saved = Word { characters: each("学校(學校)", `"學校"`, "2. 學校", "7) 學校"), pinyin: "xuéxiào" }
  expect saved.is_like(Word { characters: "學校", pinyin: "xuéxiào" })
  expect not saved.is_like(Word { characters: "學", pinyin: "xué" })
}
