// What would come of a move, for a pin that's held and for the arrow buttons.
import ./advice { Outlook }
import ./chord { Chord }
import ./ensemble { Ensemble }
import ./pitch { Note }
import ./players { Voice }
import ./wish { Wish }

pub data Forecast { note: Note, outlook: Outlook, chord: Chord, grants_wish: Bool }

pub fn of(ensemble: Ensemble, wish: Wish?, voice: Voice, to: Note) -> Forecast {
  require voice.can_reach(to)
  spec moved = advice.imagine(ensemble, voice, to)
  claim result.chord == chord.of(moved.sounding().notes())
  claim result.grants_wish
    == (wish is some(open) and any offered in open.chords { offered.is_made_by(moved) })

  after = advice.imagine(copy ensemble, voice, to)
  Forecast {
    note: to,
    outlook: advice.outlook(ensemble, voice, to),
    chord: chord.of(after.sounding().notes()) else panic("a voice that's moved is heard"),
    grants_wish: wish?.granted_by(after) is not none,
  }
}

// As in "A · Settles it · Sounds Am/C · Grants the wish".
pub fn Forecast.words(self) -> Text {
  var text = "{pitch.name(@note)} · {@outlook.words} · Sounds {@chord.symbol()}"
  if @grants_wish { text.add(" · Grants the wish") }
  text
}
