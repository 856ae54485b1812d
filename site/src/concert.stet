// Which screen is showing, and what may happen to the game on each.
import ./game { Game, Tick }
import ./piece { Piece }
import ./pitch { Note }
import ./players { Voice }

// `encore` plays back the game that has just ended, `recalling` the duet that was kept, and
// `visiting` a duet from a link.
pub type Phase = choosing | playing | paused | encore | recalling | visiting

pub type Concert { pub readonly phase: Phase, pub readonly game: Game }
  // Nobody is reviewed on a piece that they haven't finished.
  claim if @phase == :encore { @game.is_over() }
  // Nothing changes during a pause: no voice, kitten, timer or score.
  claim every method {
    if old @phase == :paused { identical(@game, old @game) }
  }
  // Nor does it on any other screen, until a new piece starts.
  claim every method except [start] {
    if old @phase != :playing { identical(@game, old @game) }
  }
  claim every method except [resume] {
    if old @phase == :paused { @phase != :playing }
  }
  // In a piece, nothing but a move or Oops changes a voice's note, and nothing but a tick changes
  // the time.
  claim every method except [start, move, take_back] {
    every voice: Voice {
      @game.ensemble.part(voice).note == (old @game).ensemble.part(voice).note
    }
  }
  claim every method except [start, advance] { @game.now == (old @game).now }

pub fn Concert.new() -> Concert { Concert { phase: :choosing, game: Game(:lullaby, 0) } }

// A piece that's under way has to be left first.
pub fn Concert.start(edit self, piece: Piece, seed: Int) {
  claim if old @phase is :playing | :paused {
    identical(self, old self)
  } else {
    @phase == :playing and identical(@game, Game(piece, seed))
  }

  if @phase is :playing | :paused { return }
  self = Concert { phase: :playing, game: Game(piece, seed) }
}

pub fn Concert.move(edit self, voice: Voice, to: Note) {
  claim Game.move.calls.size == if old @phase == :playing { 1 } else { 0 }
  claim before Game.move(_, moved, note) { moved == voice and note == to }
  claim @phase == old @phase

  if @phase == :playing { @game.move(voice, to) }
}

pub fn Concert.take_back(edit self) {
  claim Game.take_back.calls.size == if old @phase == :playing { 1 } else { 0 }
  claim @phase == old @phase

  if @phase == :playing { @game.take_back() }
}

pub fn Concert.advance(edit self, tick: Tick) {
  claim if old @phase == :playing { @game.now == (old @game).now + tick }
  claim @phase == old @phase

  if @phase == :playing { @game.advance(tick) }
}

pub fn Concert.pause(edit self) {
  claim @phase == if old @phase == :playing { :paused } else { old @phase }
  claim identical(@game, old @game)

  if @phase == :playing { @phase = :paused }
}

pub fn Concert.resume(edit self) {
  claim @phase == if old @phase == :paused { :playing } else { old @phase }

  if @phase == :paused { @phase = :playing }
}

pub fn Concert.finish(edit self) {
  if @phase == :playing and @game.is_over() { @phase = :encore }
}

pub fn Concert.leave(edit self) { @phase = :choosing }

pub fn Concert.recall(edit self) { @phase = :recalling }

pub fn Concert.visit(edit self) { @phase = :visiting }
