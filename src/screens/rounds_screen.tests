// The Rounds screen.
import test_tabs { BrowserTab, css }
import server/scenarios { wait }
import ../classroom { new_classroom, play_round, play_word, win_appeal }
import ../main { play }

with scenarios, test_tabs

fn column(tab: BrowserTab, number: Int) -> List<Text> {
  tab.texts(css("tbody tr > :nth-child({number})"))
}

test "the scoresheet has each word, and counts upheld appeals and makeups as right" {
  play(() => {
    room = new_classroom()
    tab = room.amina.client.open_tab("/bees/{room.id}/rounds")
    expect tab.is_visible("Each word appears here once it has been judged.")

    play_round(room, missed_by: [room.chege])
    play_round(room)
    play_round(room, missed_by: [room.amina, room.baraka])
    play_round(room, missed_by: [room.amina])
    win_appeal(room, room.chege, 2)
    play_word(room, room.chege)
    wait(3s)

    expect tab.texts(css("thead th"))[2..]
      == ["Round 1", "Round 2", "Round 3 (all missed)", "Round 4"]
    expect column(tab, 1) == ["baraka Still in", "amina Out in round 4", "chege Owes 1 word"]
    expect column(tab, 2) == ["3", "2", "2"]
    expect column(tab, 3) == ["二 èr Right", "一 yī Right", "三 sān Right, on appeal"]
    expect column(tab, 4) == ["五 wǔ Right", "四 sì Right", "十 shí Right Makeup"]
    expect column(tab, 6) == ["九 jiǔ Right", "八 bā Wrong", "Owed"]
  })
}
