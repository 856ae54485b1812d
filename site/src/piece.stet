// The three pieces on the program. Times are in milliseconds.
//
// A kitten hops every `hop_time`, after crouching for `crouch_time`, and a debt lasts `debt_time`.
// Miso takes the first `solo_hops` alone. `mischief` is the most voices that a kitten cares to put
// in debt at once.
pub table Piece | title: Str | blurb: Str | hops: Size | solo_hops: Size | hop_time: Size
    | crouch_time: Size | debt_time: Size | mischief: Size {
  lullaby   | "Lullaby"   | "Sleepy paws. Start here." | 12 | 4 | 6400 | 2400 | 6000 | 1
  promenade | "Promenade" | "A brisk, curious walk."   | 18 | 4 | 4400 | 2200 | 4000 | 2
  zoomies   | "Zoomies"   | "Nobody has had a nap."    | 28 | 3 | 2800 | 1400 | 3200 | 3
}

// There's always a warning before a landing, and a moment's peace after it.
claim every piece: Piece { 1000 <= piece.crouch_time < piece.hop_time }

// The next kitten crouches before a landing can go sour, so the coach has no line for that.
claim every piece: Piece { piece.hop_time - piece.crouch_time < piece.debt_time }

// Whatever the table says, there's time to see a debt and to reach for its voice.
claim every piece: Piece { piece.debt_time >= 3000 }
