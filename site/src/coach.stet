// One sentence on what's happening and what to do about it.
import ./advice
import ./game { Game }
import ./pitch
import ./plain_chord { Mood }
import ./players { Voice }
import ./wish { Wish }

pub fn says(game: Game) -> Text {
  ensemble = game.ensemble
  if advice.detour(ensemble) is some(move) {
    return "Boxed in! Move the {move.voice.name} to the dotted ring, and a green spot will open up."
  }

  if most_urgent(game) is some(voice) { return about_debt(game, voice) }
  if Voice.all.first_where(voice => ensemble.part(voice).standing == :silent) is some(voice) {
    return "The {voice.name} went sour, and is sulking. Move it to bring it back."
  }

  if game.hop is some(hop) {
    if ensemble.paw(hop.kitten) is none and hop.kitten == :pepper {
      return "Pepper has woken up, and wants to play too!"
    }

    return "{hop.kitten.title} is about to land on {pitch.name(hop.key)}. {about_threat(game)}"
  }

  if game.wish is some(wish) { return about_wish(game, wish) }
  if game.delight() is some(grant) {
    return "{grant.chord.words()}! {grant.kitten.title} is delighted, and gives you {grant.purrs} purrs."
  }

  if game.hops_made() == 0 { return "The voices are tuning up." }
  if game.hops_made() == game.piece.hops { return "Hold that last chord…" }

  // The latest landing can't be sour yet, since the next crouch comes first (see piece.stet).
  "That sounded like it was on purpose."
}

// Of the debts that a step would settle, the one that's due first.
fn most_urgent(game: Game) -> Voice? {
  Voice.all
    .filter(voice => not advice.ways_out(game.ensemble, voice).is_empty())
    .min_by(voice => game.ensemble.part(voice).next_deadline() else 0)
}

fn about_debt(game: Game, voice: Voice) -> Text {
  if game.ensemble.sounding().clashes_of(voice).first() is some(clash) {
    apart = clash.semitones().with_noun("semitone", "semitones")
    "The {voice.name} clashes with {clash.other.title()}, {apart} away. Drag it to a green spot!"
  } else {
    "The clash has gone, but the {voice.name} still owes a small step. Drag it to a green spot!"
  }
}

fn about_threat(game: Game) -> Text {
  names = Voice.all.filter(voice => game.is_threatened(voice)).map(voice => "the {voice.name}")
  match names.size {
    0 => "That will fit nicely."
    3 => "That will clash with everyone!"
    else => "That will clash with {names.join(" and ")}."
  }
}

fn about_wish(game: Game, wish: Wish) -> Text {
  asked = "{wish.kitten.title} wishes for {wish.chords.map(chord => chord.words()).join(" or ")}"
  signs = wish.signs(game.ensemble)
  shown = Mood.all.filter(mood => signs.any(sign => sign.chord.mood == mood))
  if shown.is_empty() { return "{asked}, but that's too far from here." }
  "{asked}. Step to {shown.map(mood => "a {mood.emblem}").join(" or ")}!"
}
