// The figures above the stage.
import icons { Icon }
import ./chord
import ./game { Game }
import ./players { Sounding }
import ./score { Score }
import ./stage/kittens { PawPrint }

pub view ChordName(sounding: Sounding) {
  live heard = chord.of(sounding.notes())

  <div class="chord-name" class.clashing={not sounding.clashes().is_empty()}>
    if @heard is some(heard) {
      <strong>{heard.symbol()}</strong>
      <span>{heard.words()}</span>
    } else {
      <strong>"Silence"</strong>
    }
  </div>
}

// A paw print for each of the piece's `hops`, colored by how it went.
pub view Trail(score: Score, hops: Size) {
  <div
    class="trail"
    role="img"
    aria-label="{score.count(:intentional)} intentional and {score.count(:sour)} sour, of {hops} steps"
  >
    for i in 0..hops {
      <svg viewBox="-12 -12 24 24" data-verdict={score.verdicts.get(i)?.name() else "ahead"}>
        <PawPrint/>
      </svg>
    }
  </div>
}

pub view Purrs(score: Score) {
  <div class="purrs">
    <span class="multiplier" class.raised={score.multiplier() > 1}>
      "Streak {score.streak} · ×{score.multiplier()}"
    </span>
    <strong key={score.purrs}>"{score.purrs.with_commas()} purrs"</strong>
  </div>
}

const reviews: List<Text> = [
  "Clearly a cat on a piano.",
  "Daringly modern.",
  "The critics are purring.",
  "A born composer!",
]

pub view Review(score: Score) {
  <div class="review">
    <h2>"{score.percent_intentional()}% intentional"</h2>
    <p><Stars count={score.stars()}/>{reviews[score.stars()]}</p>
  </div>
}

pub view Greeting(title: Str) {
  <div class="review">
    <h2>{title}</h2>
    <p>"Press Listen. It was all on purpose."</p>
  </div>
}

pub view Stars(count: Int) {
  <span class="stars" role="img" aria-label="{count} of 3 stars">
    for star in 0..3 { <Icon name={icons.star} class.earned={star < count}/> }
  </span>
}

pub view Total(game: Game) {
  score = game.score

  <div class="total">
    <strong>"{score.purrs.with_commas()} purrs"</strong>
    <p>"{score.count(:intentional)} of {score.verdicts.size} steps saved"</p>
    <p>"{game.grants.size} of {game.wishful_landings.size.with_noun("wish", "wishes")} granted"</p>
  </div>
}
