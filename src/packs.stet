// Ready-made lists of words. They stay on the server, so a student can't read them in the page.
import ./word { Word }
import ./word_list

pub type Pack = first_characters | everyday_words | around_kenya

const first_characters: Str = embed "packs/first_characters.txt"
const everyday_words: Str = embed "packs/everyday_words.txt"
const around_kenya: Str = embed "packs/around_kenya.txt"

pub fn words_in(pack: Pack) -> List<Word> {
  word_list.parse(match pack {
    :first_characters => first_characters
    :everyday_words => everyday_words
    :around_kenya => around_kenya
  })
}

expect Pack.all.map(pack => words_in(pack).size) == [40, 40, 30]
