// The Words screen.
import test_tabs { css }
import server/scenarios { wait }
import ../classroom { deck_of, new_classroom, play_word, start_round }
import ../main { play }
import ../packs

with scenarios, test_tabs

test "a teacher pastes, edits, reorders and removes words" {
  play(() => {
    room = new_classroom(pasted: "")
    tab = room.teacher.open_tab("/bees/{room.id}/words")
    tab.type("One word on each line", "水, shui3\nfire")
    tab.click("Add these words")
    expect tab.is_visible("Line 2: Begin with the word in Chinese characters.")
    expect tab.is_visible("Unused words (0)")

    tab.type("One word on each line", "水, shui3\n火, huo2\n水, shui3\n山, shan1")
    tab.click("Add these words")
    expect tab.is_visible("Added 3 words. Skipped 1 that this bee already has.")

    tab.click("Edit 火")
    tab.type("Pinyin", "huo3")
    tab.click("Save")
    tab.click("Remove 山")
    expect tab.texts(css(".deck .pinyin")) == ["shuǐ", "huǒ"]

    tab.press_in(css(".deck li:first-child > button"), "enter")
    tab.press("arrowdown")
    tab.press("enter")
    expect deck_of(room).map(it => it.word.pinyin) == ["huǒ", "shuǐ"]
  })
}

test "a number in the pinyin becomes a tone mark or stays, pasted or edited" {
  play(() => {
    room = new_classroom(pasted: "")
    tab = room.teacher.open_tab("/bees/{room.id}/words")
    tab.type(
      "One word on each line",
      "绿, LV4\n女儿, NV3ER2\n嗯, ng4\n呣, m2\n3月, 3 yue4\n5月, 5 yue4\n妈妈, ma1ma5",
    )
    tab.click("Add these words")
    marked: List<Text> = ["LǛ", "NǙ'ÉR", "ǹg", "ḿ", "3 yuè", "5 yuè", "māma"]
    expect tab.texts(css(".deck .pinyin")) == marked

    tab.click("Edit 绿")
    tab.type("Pinyin", "LU:4")
    tab.click("Save")
    expect not tab.is_visible("Save") and deck_of(room).map(it => it.word.pinyin) == marked
  })
}

test "an ellipsis is kept as it's typed, and takes one square" {
  play(() => {
    room = new_classroom(
      pasted: "因为…所以…, yin1wei4 suo3yi3\n虽然……但是……, sui1ran2 dan4shi4\n太……了, tai4 le5"
    )
    typed: List<Text> = ["因为…所以…", "虽然……但是……", "太……了"]
    tab = room.teacher.open_tab("/bees/{room.id}/words")
    tab.type("One word on each line", "太...了, tai4 le5")
    tab.click("Add these words")
    expect tab.is_visible("Added 0 words. Skipped 1 that this bee already has.")
    tab.click("Edit 虽然……但是……")
    tab.type("Meaning", "although")
    tab.click("Save")
    expect tab.texts(css(".deck .hanzi")) == typed and tab.is_visible("although")

    start_round(room, 1)
    tab.click("Live")
    for place, (student, squares) in [(room.amina, 6), (room.baraka, 8), (room.chege, 4)] {
      play_word(room, student)
      wait(3s)
      expect tab.count(css(".square")) == squares
      expect tab.texts(css(".square")).join("") == typed[place]
    }
  })
}

test "a pack comes shuffled, and shuffling again keeps every word" {
  play(() => {
    room = new_classroom(pasted: "")
    tab = room.teacher.open_tab("/bees/{room.id}/words")
    tab.click("Add Around Kenya")
    first = deck_of(room)
    expect tab.is_visible("Unused words (30)")
    expect first.map(it => it.word) != packs.words_in(:around_kenya)
    tab.click("Shuffle")
    expect deck_of(room) != first and deck_of(room).sorted_by(it => it.id) == first
  })
}
