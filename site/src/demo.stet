// The lullaby, playing itself in silence behind the menu. Times are in milliseconds.
import ./advice
import ./ensemble { Move }
import ./game { Game, Tick }
import ./stage/grip { Grip }

// These are slow enough to follow.
const reaches_after = 1500
const lets_go_after = 2500

pub type Demo { pub readonly game: Game, seed: Int, pondered: Int = 0 }

pub fn Demo.new(seed: Int) -> Demo {
  Demo { game: Game(:lullaby, seed, is_rehearsal: true), seed }
}

pub fn Demo.advance(edit self, tick: Tick) {
  if @game.is_over() { self = Demo(@seed + 1) }
  @game.advance(tick)
  move = advice.next_move(@game.ensemble) else return
  @pondered += tick
  if @pondered >= lets_go_after {
    @game.move(move.voice, move.to)
    @pondered = 0
  }
}

pub fn Demo.grips(self) -> List<Grip> {
  if @pondered < reaches_after { return [] }
  Move { voice, to } = advice.next_move(@game.ensemble) else return []
  [Grip { pointer: 0, voice, offset: 0.0, aim: to }]
}

// Which of the menu's three instructions it's acting out.
pub fn Demo.lesson(self) -> Int {
  if @game.hop is not none or @game.hops_made() == 0 { return 0 }
  if not @game.ensemble.is_in_harmony() and @pondered < reaches_after { 1 } else { 2 }
}
