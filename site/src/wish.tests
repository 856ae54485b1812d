import random
import ./advice { imagine, imagine_landing }
import ./wish_model { Position }

fn offers(ensemble: Ensemble) -> List<Text> {
  of(:miso, ensemble)?.chords.map(chord => chord.words()) else []
}

fn signs_of(wish: Wish?, ensemble: Ensemble) -> List<Text> {
  signs = wish?.signs(ensemble) else []
  signs.map(sign => "{sign.move.voice.name} {sign.move.to} {sign.chord.mood.emblem}").sorted()
}

test "a way may not pass through another plain chord" {
  // The horn's A would lead on to F major or A major, but it makes A minor first.
  ensemble = imagine_landing(Ensemble(), :miso, 69)
  expect offers(ensemble) == ["F major", "A minor"]
  expect signs_of(of(:miso, ensemble), ensemble) == ["clarinet 77 sun", "horn 69 moon"]
}

test "of two chords that are as near, the one with the first root from C is offered" {
  // From C, E and A flat, one step makes C major or E major, and one makes C sharp minor or A
  // minor.
  ensemble = imagine(imagine_landing(Ensemble(), :miso, 76), :horn, 68)
  expect offers(ensemble) == ["C major", "C♯ minor"]
}

test "there's no wish when a plain chord is made, or when none has a way" {
  made = imagine_landing(Ensemble(), :miso, 72)
  expect made_by(made)?.words() == "C major" and offers(made).is_empty()
  apart = imagine_landing(imagine_landing(Ensemble(), :miso, 79), :pepper, 57)
  expect made_by(apart) is none and offers(apart).is_empty()
}

fn position_of(ensemble: Ensemble) -> Position {
  Position {
    notes: Voice.all.map(voice => Int(ensemble.part(voice).note)),
    owes: Voice.all.map(voice => ensemble.part(voice).owes()),
    keys: Kitten.all.filter_map(kitten => ensemble.paw(kitten).map(key => Int(key))),
  }
}

// Random notes are seldom near a plain chord, so the voices mostly take steps that fit.
test "the offers, the signs and what's made are the slow model's, wherever the voices go" (
  seed: u16,
) {
  var rng = random.new(seed), ensemble = Ensemble()
  var wish: Wish? = none
  for _ in 0..20 {
    voice = Voice.all[rng.below(3)]
    steps = advice.fitting_steps(ensemble, voice)
    key = pitch.keys[rng.below(pitch.keys.size)]
    match rng.below(4) {
      0 => {
        ensemble = imagine_landing(ensemble, Kitten.all[rng.below(2)], key)
        wish = of(:miso, ensemble)
      }
      1..=2 if not steps.is_empty() =>
        ensemble = imagine(ensemble, voice, steps[rng.below(steps.size)])
      else => ensemble = imagine(ensemble, voice, key)
    }

    position = position_of(ensemble)
    expect made_by(ensemble)?.words() == position.made()
    expect offers(ensemble) == position.offers()
    expect signs_of(wish, ensemble) == position.signs(wish?.chords.map(it => it.words()) else [])
  }
}
