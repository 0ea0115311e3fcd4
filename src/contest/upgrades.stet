// The shapes that earlier releases saved, and how each becomes today's as it's read.
part of contest

// This is how a Reading was saved before there were groups.
data LoneReading { slot: Slot, word_id: Text }

pub LoneReading is store.Row

pub Reading is store.Row {
  version = 2
  fn upgrade(take old: LoneReading) -> Reading {
    Reading { group: alone(old.slot), word_id: old.word_id }
  }
}

// This is how a Contest was saved before the title could be shared.
data OneChampionContest {
  contestants: List<Text> = [],
  withdrawn: List<Text> = [],
  deck: List<Text> = [],
  lineups: List<List<Text>> = [],
  at_board: Reading? = none,
  turns: List<Turn> = [],
  is_verdict_fresh: Bool = false,
  champion_id: Text? = none,
  stand_ins: List<Text> = [],
  group_size: GroupSize = 1,
}

pub OneChampionContest is store.Row

pub Contest is store.Row {
  version = 2
  fn upgrade(take old: OneChampionContest) -> Contest {
    Contest {
      contestants: old.contestants,
      withdrawn: old.withdrawn,
      deck: old.deck,
      lineups: old.lineups,
      at_board: old.at_board,
      turns: old.turns,
      is_verdict_fresh: old.is_verdict_fresh,
      champion_ids: if old.champion_id is some(id) { [id] } else { [] },
      stand_ins: old.stand_ins,
      group_size: old.group_size,
    }
  }
}
