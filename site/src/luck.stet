// Where a piece's stroll comes from. It's a port so that a page test can choose the kittens' keys.

pub port Luck {
  seed() -> Int
}

pub data Chance {}

pub Chance is Luck {
  fn seed(self) -> Int { Random.below(1_000_000_000) }
}
