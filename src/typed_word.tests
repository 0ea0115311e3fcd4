test "every character counts as one, and never makes a word differ from another way of typing it" {
  set_time_limit(2m)
  for code in 0..0x30000 {
    letter = Char.of(code) else continue
    typed = "一二三{letter}四五六七"
    plain = unicode.nfkc(typed)
    if plain == typed and code > 0xff { continue }  // Nothing tidies the others.
    added = to_word(typed, "yi1", "") catch e {
      expect e.message.starts_with("Leave out quotation marks and brackets")
      continue
    }

    if letter is '/' | '\u{ff0f}' { continue }  // That begins another form.
    expect added.characters == if plain.char_count() == 8 { plain } else { typed }
    expect to_word("{typed}八", "yi1", "") fails e and e.message.contains("up to 8 characters")

    short = to_word("学{letter}", "xue2", "")
    if Characters.of(unicode.nfkc(short.characters)) is some(characters) {
      expect short.is_like(Word { characters, pinyin: "xué" })
    }
  }
}
