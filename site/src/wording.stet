// Phrases that several screens use.
import ../../src/board { Attempt, Entrant, Writer }

pub fn round_label(round: Int, is_makeup: Bool) -> Text {
  if is_makeup { "Makeup for round {round}" } else { "Round {round}" }
}

pub fn verdict_label(attempt: Attempt) -> Text {
  match attempt.appeal {
    some(:pending) => "Wrong, under appeal"
    some(:upheld) => "Right, on appeal"
    some(:denied) => "Wrong, appeal denied"
    none => if attempt.is_right { "Right" } else { "Wrong" }
  }
}

pub fn standing_label(entrant: Entrant) -> Text {
  if entrant.is_appealing { return "Appealing" }
  match entrant.standing {
    :still_in => "Still in"
    :at_risk => "Missed, at risk"
    :making_up(rounds) => "Owes {rounds.size.with_noun("word", "words")}"
    :out(round) => "Out in round {round}"
    :withdrawn => "Withdrawn"
  }
}

pub fn name_group(writers: [Writer]) -> Text { name_few(writers.map(it => it.name)) }

// Gives up to three names, and counts the rest of a longer list.
pub fn name_few(names: [Text]) -> Text {
  if names.size > 3 { "{names[0]} and {names.size - 1} others" } else { name_all(names) }
}

pub fn name_all(names: [Text]) -> Text {
  last = names.last() else return "nobody"
  if names.size == 1 { last } else { "{names[..names.size - 1].join(", ")} and {last}" }
}

expect name_few(["Amina", "Baraka", "Chege"]) == "Amina, Baraka and Chege"
expect name_few(["Amina", "Baraka", "Chege", "Dalia"]) == "Amina and 3 others"

pub fn list_rounds(rounds: [Int]) -> Text {
  last = rounds.last() else return "no rounds"
  if rounds.size == 1 { return "round {last}" }
  "rounds {rounds[..rounds.size - 1].map(round => "{round}").join(", ")} and {last}"
}

expect list_rounds([2]) == "round 2"
expect list_rounds([2, 3, 5]) == "rounds 2, 3 and 5"
