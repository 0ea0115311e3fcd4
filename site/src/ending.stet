// How a bee has ended. A reply lists its champions, and the page reads that list only through this,
// since `Bee.is_over` stays on the server.

pub type Ending = not_yet | won(champion: Text) | shared(champions: List<Text>)

pub fn ending_of(champions: [Text]) -> Ending {
  match champions {
    [] => :not_yet
    [champion] => :won(champion)
    else => :shared(champions)
  }
}

pub fn is_over(champions: [Text]) -> Bool { ending_of(champions) is not :not_yet }

// This is none for anyone but a champion. No two of a bee's contestants are shown under one name.
pub fn Ending.title_of(self, name: Str) -> Str? {
  match self {
    :won(champion) if champion == name => "Champion"
    :shared(champions) if champions.has(name) => "Joint champion"
    else => none
  }
}

expect ending_of([]).title_of("Amina") is none
expect ending_of(["Amina"]).title_of("Amina") == "Champion"
expect ending_of(["Amina", "Baraka"]).title_of("Baraka") == "Joint champion"
expect ending_of(["Amina", "Baraka"]).title_of("Chege") is none
