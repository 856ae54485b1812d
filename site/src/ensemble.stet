// The rules of debt: who owes for a clash, and what settles it. Times are in milliseconds.
import ./pitch { Note, clashes, is_small_step }
import ./players { Kitten, Sounding, Voice }

// A voice rests, in silence, from when its debt sours until it's moved or a kitten next lands.
pub type Standing = clear | owing(due_at: Int) | resting

pub data Part { note: Note, standing: Standing = :clear }

pub fn Part.owes(self) -> Bool {
  claim result == (@standing != :clear and @standing != :resting)

  @standing is :owing(_)
}

pub fn Part.is_overdue(self, now: Int) -> Bool { @standing is :owing(due_at) and due_at <= now }

pub fn Part.sound(self) -> Note? {
  // A voice that owes is still heard.
  claim if @standing is :clear | :owing(_) { result == @note } else { result is none }

  if @standing == :resting { none } else { @note }
}

fn rubs(a: Note?, b: Note?) -> Bool { a is some(x) and b is some(y) and clashes(x, y) }

pub type Ensemble { parts: [Part; 3], paws: [Note?; 2] }
  claim every voice: Voice { voice.can_reach(@parts[Int(voice)].note) }
  // No clash goes unowed. One with a kitten is owed by the voice, and one between two voices by at
  // least one of them.
  claim every part in @parts {
    every paw in @paws {
      if rubs(part.sound(), paw) { part.owes() }
    }
  }
  claim every a in @parts {
    every b in @parts {
      if rubs(a.sound(), b.sound()) { a.owes() or b.owes() }
    }
  }
  // The kittens never clash with each other, since no voice could put that right.
  claim not rubs(@paws[0], @paws[1])

// The claims above are written with `rubs`, so this says what they come to in what's heard.
pub proof fn every_clash_is_owed(ensemble: Ensemble, voice: Voice) {
  spec heard = ensemble.sounding()
  claim every kitten: Kitten {
    if heard.voice(voice) is some(note) and heard.paw(kitten) is some(key) and clashes(note, key) {
      ensemble.part(voice).owes()
    }
  }

  claim every other: Voice {
    if heard.voice(voice) is some(a) and heard.voice(other) is some(b) and clashes(a, b) {
      ensemble.part(voice).owes() or ensemble.part(other).owes()
    }
  }

  claim if heard.paw(:miso) is some(a) and heard.paw(:pepper) is some(b) { not clashes(a, b) }
}

// The voices begin on a chord of C major, with no kitten on the keys.
pub fn Ensemble.new() -> Ensemble {
  claim every voice: Voice { result.part(voice).standing == :clear }
  claim every kitten: Kitten { result.paw(kitten) is none }

  Ensemble { parts: [Part { note: 76 }, Part { note: 67 }, Part { note: 60 }], paws: [none; 2] }
}

pub fn Ensemble.part(self, voice: Voice) -> Part { @parts[Int(voice)] }

pub fn Ensemble.paw(self, kitten: Kitten) -> Note? { @paws[Int(kitten)] }

pub fn Ensemble.sounding(self) -> Sounding {
  claim every voice: Voice { result.voice(voice) == @part(voice).sound() }
  claim every kitten: Kitten { result.paw(kitten) == @paw(kitten) }

  Sounding { voices: [@parts[0].sound(), @parts[1].sound(), @parts[2].sound()], paws: @paws }
}

pub fn Ensemble.debtors(self) -> List<Voice> {
  claim every voice: Voice { result.has(voice) == @part(voice).owes() }

  Voice.all.filter(voice => @part(voice).owes())
}

// Whether everyone is playing, and nobody owes.
pub fn Ensemble.is_in_harmony(self) -> Bool {
  claim result
    == every voice: Voice { @part(voice).sound() is not none and not @part(voice).owes() }
  claim if result {
    every a in @sounding().notes() {
      every b in @sounding().notes() { not clashes(a, b) }
    }
  }

  @parts.all(part => part.standing == :clear)
}

// Whether `voice` could play `note` without clashing with anyone else who can be heard.
pub fn Ensemble.fits(self, voice: Voice, note: Note) -> Bool {
  claim result
    == ((every kitten: Kitten {
      if @paw(kitten) is some(key) { not clashes(note, key) }
    })
      and every other: Voice {
        if other != voice and @part(other).standing != :resting {
          not clashes(note, @part(other).note)
        }
      })

  is_clear_of(@parts, @paws, voice, note)
}

fn is_clear_of(parts: [Part; 3], paws: [Note?; 2], voice: Voice, note: Note) -> Bool {
  not paws.any(paw => rubs(note, paw))
    and not Voice.all.any(other => other != voice and rubs(note, parts[Int(other)].sound()))
}

// Whether moving `voice` to `note` would settle a debt, if it had one.
pub fn Ensemble.would_settle(self, voice: Voice, note: Note) -> Bool {
  claim result == (1 <= (note - @part(voice).note).abs() <= 2 and @fits(voice, note))

  is_small_step(@part(voice).note, note) and @fits(voice, note)
}

// Moves a voice. If that starts a clash, its debt falls due at `due_at`.
pub fn Ensemble.move(edit self, voice: Voice, to: Note, due_at: Int) {
  proved require voice.can_reach(to)
  spec before = old @part(voice)
  spec fits = (old self).fits(voice, to)
  claim @part(voice).note == to

  // A debt clears if, and only if, its voice moves one or two semitones to a note that fits. Any
  // other move leaves it with the same deadline.
  claim if before.owes() {
    if 1 <= (to - before.note).abs() <= 2 and fits {
      @part(voice).standing == :clear
    } else {
      @part(voice).standing == before.standing
    }
  }

  // A playing voice that's put back where it was has moved into nothing, even if another voice has
  // come to clash with it.
  spec stays = before.standing == :clear and to == before.note
  claim if not before.owes() {
    if fits or stays {
      @part(voice).standing == :clear
    } else {
      @part(voice).standing == :owing(due_at)
    }
  }

  claim every other: Voice { other == voice or @part(other) == (old self).part(other) }
  claim every kitten: Kitten { @paw(kitten) == (old self).paw(kitten) }

  part = @part(voice)
  standing: Standing = match part.standing {
    :owing(_) => if @would_settle(voice, to) { :clear } else { part.standing }
    :clear if to == part.note => :clear
    :clear | :resting => if @fits(voice, to) { :clear } else { :owing(due_at) }
  }

  @parts[Int(voice)] = Part { note: to, standing }
}

pub fn Ensemble.has_room_for(self, kitten: Kitten, key: Note) -> Bool {
  not rubs(key, @paw(kitten.other()))
}

// Puts a kitten on a key, and brings back any voice that was resting. New debts fall due at
// `due_at`.
pub fn Ensemble.land(edit self, kitten: Kitten, key: Note, due_at: Int) {
  proved require @has_room_for(kitten, key)
  claim @paw(kitten) == key and @paw(kitten.other()) == (old self).paw(kitten.other())
  claim every voice: Voice { @part(voice).note == (old self).part(voice).note }

  // A debt isn't forgiven because the kitten has walked away from it.
  claim every voice: Voice {
    if (old self).part(voice).owes() { @part(voice) == (old self).part(voice) }
  }

  // Nobody is put in debt without a clash, or given less time than anyone else.
  claim every voice: Voice {
    if not (old self).part(voice).owes() {
      @part(voice).standing == :clear
        or (@part(voice).standing == :owing(due_at) and not @fits(voice, @part(voice).note))
    }
  }

  // A voice that was playing answers only for the key that's landed on. One that comes back from a
  // rest also answers for the voices that were playing.
  claim every voice: Voice {
    before = (old self).part(voice)
    (if before.standing == :clear { @part(voice).owes() == clashes(before.note, key) })
      and if before.standing == :resting {
        every other: Voice {
          if (old self).part(other).sound() is some(note) and clashes(before.note, note) {
            @part(voice).owes()
          }
        }
      }
  }

  var paws = @paws
  paws[Int(kitten)] = key
  var parts = @parts
  parts[0] = after_landing(parts, paws, :clarinet, due_at)
  parts[1] = after_landing(parts, paws, :horn, due_at)
  parts[2] = after_landing(parts, paws, :cello, due_at)
  self = Ensemble { parts, paws }
}

// A voice that was playing answers only for the kittens. One that comes back from a rest is the
// newcomer, so it also answers for any clash with the other voices.
fn after_landing(parts: [Part; 3], paws: [Note?; 2], voice: Voice, due_at: Int) -> Part {
  part = parts[Int(voice)]
  is_clear = match part.standing {
    :owing(_) => return part
    :clear => not paws.any(paw => rubs(part.note, paw))
    :resting => is_clear_of(parts, paws, voice, part.note)
  }

  Part { note: part.note, standing: if is_clear { :clear } else { :owing(due_at) } }
}

// Sours each debt whose time is up, which silences its voice.
pub fn Ensemble.sour(edit self, now: Int) {
  claim every voice: Voice {
    before = (old self).part(voice)
    if before.standing is :owing(due_at) and due_at <= now {
      @part(voice) == Part { note: before.note, standing: :resting }
    } else {
      @part(voice) == before
    }
  }

  claim every kitten: Kitten { @paw(kitten) == (old self).paw(kitten) }

  @parts = [soured(@parts[0], now), soured(@parts[1], now), soured(@parts[2], now)]
}

fn soured(part: Part, now: Int) -> Part {
  if part.is_overdue(now) { Part { ..part, standing: :resting } } else { part }
}
