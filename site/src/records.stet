// The best that has been done at each piece, in this browser.
import json { Json }
import storage
import ./piece { Piece }
import ./score { Score }

// The most stars and the most purrs may be from different performances.
pub data Best { stars: Int = 0, purrs: Int = 0 }
Best is Json

data Records { by_piece: Map<Text, Best> = Map() }
Records is Json

live records = storage.slot("records", Records {})

pub fn best_at(piece: Piece) -> Best? { @records.value.by_piece.get(piece.name) }

pub fn enter(piece: Piece, score: Score) {
  (stars, purrs) = (score.stars(), score.purrs)
  @records.change(it => {
    edit best = it.by_piece.get_or_insert(piece.name, Best {})
    best = Best { stars: max(best.stars, stars), purrs: max(best.purrs, purrs) }
  })
}
