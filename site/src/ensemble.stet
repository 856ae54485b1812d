// The rules of debt: who owes for a clash, and what settles it. Times are in milliseconds.
import ./pitch { Note, clashes, is_small_step }
import ./players { Kitten, Sounding, Voice }

// When each of a voice's open debts falls due.
pub type Deadlines = List<Int> where not it.is_empty()

// A voice is silent from when its last debt sours until it's moved or a kitten next lands.
pub type Standing = clear | owing(Deadlines) | silent

pub data Part { note: Note, standing: Standing = :clear }

pub fn Part.owes(self) -> Bool {
  claim result == (@standing != :clear and @standing != :silent)

  @standing is :owing(_)
}

pub fn Part.deadlines(self) -> List<Int> {
  claim if @standing is :owing(deadlines) { result == deadlines } else { result.is_empty() }

  if @standing is :owing(deadlines) { deadlines } else { [] }
}

// When the debt that's due first runs out.
pub fn Part.next_deadline(self) -> Int? {
  claim (result is not none) == @owes()
  claim if result is some(first) {
    @deadlines().has(first) and every due_at in @deadlines() { first <= due_at }
  }

  @deadlines().min()
}

pub fn Part.sound(self) -> Note? {
  // A voice that owes is still heard.
  claim if @standing is :clear | :owing(_) { result == @note } else { result is none }

  if @standing == :silent { none } else { @note }
}

fn rubs(a: Note?, b: Note?) -> Bool { a is some(x) and b is some(y) and clashes(x, y) }

pub type Ensemble { parts: [Part; 3], paws: [Note?; 2] }
  claim every voice: Voice { voice.can_reach(@parts[Int(voice)].note) }
  // No clash goes unowed. One with a kitten is owed by the voice, and one between two voices by at
  // least one of them.
  claim every part in @parts {
    every paw in @paws {
      if rubs(part.sound(), paw) { part.owes() }
    }
  }
  claim every a in @parts {
    every b in @parts {
      if rubs(a.sound(), b.sound()) { a.owes() or b.owes() }
    }
  }
  // The kittens never clash with each other, since no voice could put that right.
  claim not rubs(@paws[0], @paws[1])

// The claims above are written with `rubs`, so this says what they come to in what's heard.
pub proof fn every_clash_is_owed(ensemble: Ensemble, voice: Voice) {
  spec heard = ensemble.sounding()
  claim every kitten: Kitten {
    if heard.voice(voice) is some(note) and heard.paw(kitten) is some(key) and clashes(note, key) {
      ensemble.part(voice).owes()
    }
  }

  claim every other: Voice {
    if heard.voice(voice) is some(a) and heard.voice(other) is some(b) and clashes(a, b) {
      ensemble.part(voice).owes() or ensemble.part(other).owes()
    }
  }

  claim if heard.paw(:miso) is some(a) and heard.paw(:pepper) is some(b) { not clashes(a, b) }
}

// The voices begin on a chord of C major, with no kitten on the keys.
pub fn Ensemble.new() -> Ensemble {
  claim every voice: Voice { result.part(voice).standing == :clear }
  claim every kitten: Kitten { result.paw(kitten) is none }

  Ensemble { parts: [Part { note: 76 }, Part { note: 67 }, Part { note: 60 }], paws: [none; 2] }
}

pub fn Ensemble.part(self, voice: Voice) -> Part { @parts[Int(voice)] }

pub fn Ensemble.paw(self, kitten: Kitten) -> Note? { @paws[Int(kitten)] }

pub fn Ensemble.sounding(self) -> Sounding {
  claim every voice: Voice { result.voice(voice) == @part(voice).sound() }
  claim every kitten: Kitten { result.paw(kitten) == @paw(kitten) }

  Sounding { voices: [@parts[0].sound(), @parts[1].sound(), @parts[2].sound()], paws: @paws }
}

pub fn Ensemble.debtors(self) -> List<Voice> {
  claim every voice: Voice { result.has(voice) == @part(voice).owes() }

  Voice.all.filter(voice => @part(voice).owes())
}

pub fn Ensemble.has_silent_voice(self) -> Bool {
  claim result == any voice: Voice { @part(voice).standing == :silent }

  @parts.any(part => part.standing == :silent)
}

// The latest deadline that has come by `now`, of the debts that are still open.
pub fn Ensemble.last_missed(self, now: Int) -> Int? {
  claim if result is some(last) {
    last <= now and any voice: Voice { @part(voice).deadlines().has(last) }
  }

  claim every voice: Voice {
    every due_at in @part(voice).deadlines() {
      due_at > now or (result is some(last) and due_at <= last)
    }
  }

  @parts.flat_map(part => part.deadlines()).filter(due_at => due_at <= now).max()
}

// Whether everyone is playing, and nobody owes.
pub fn Ensemble.is_in_harmony(self) -> Bool {
  claim result
    == every voice: Voice { @part(voice).sound() is not none and not @part(voice).owes() }
  claim if result {
    every a in @sounding().notes() {
      every b in @sounding().notes() { not clashes(a, b) }
    }
  }

  @parts.all(part => part.standing == :clear)
}

// Whether `voice` could play `note` without clashing with anyone else who can be heard.
pub fn Ensemble.fits(self, voice: Voice, note: Note) -> Bool {
  claim result
    == ((every kitten: Kitten {
      if @paw(kitten) is some(key) { not clashes(note, key) }
    })
      and every other: Voice {
        if other != voice and @part(other).standing != :silent {
          not clashes(note, @part(other).note)
        }
      })

  is_clear_of(@parts, @paws, voice, note)
}

fn is_clear_of(parts: [Part; 3], paws: [Note?; 2], voice: Voice, note: Note) -> Bool {
  not paws.any(paw => rubs(note, paw))
    and not Voice.all.any(other => other != voice and rubs(note, parts[Int(other)].sound()))
}

// Whether moving `voice` to `note` would settle a debt, if it had one.
pub fn Ensemble.would_settle(self, voice: Voice, note: Note) -> Bool {
  claim result == (1 <= (note - @part(voice).note).abs() <= 2 and @fits(voice, note))

  is_small_step(@part(voice).note, note) and @fits(voice, note)
}

// A voice, and the note that it goes to. It's a step if that's one or two semitones away, and a
// leap if it's further.
pub data Move { voice: Voice, to: Note }

// Moves a voice. If that starts a clash, its debt falls due at `due_at`.
pub fn Ensemble.move(edit self, voice: Voice, to: Note, due_at: Int) {
  proved require voice.can_reach(to)
  spec before = old @part(voice)
  spec fits = (old self).fits(voice, to)
  claim @part(voice).note == to

  // A voice's debts all clear if, and only if, it moves one or two semitones to a note that fits.
  // Any other move leaves it with the same deadlines, and no more.
  claim if before.owes() {
    if 1 <= (to - before.note).abs() <= 2 and fits {
      @part(voice).standing == :clear
    } else {
      @part(voice).standing == before.standing
    }
  }

  // A playing voice that's put back where it was has moved into nothing, even if another voice has
  // come to clash with it.
  spec stays = before.standing == :clear and to == before.note
  claim if not before.owes() {
    if fits or stays {
      @part(voice).standing == :clear
    } else {
      @part(voice).standing == :owing([due_at])
    }
  }

  claim every other: Voice { other == voice or @part(other) == (old self).part(other) }
  claim every kitten: Kitten { @paw(kitten) == (old self).paw(kitten) }

  part = @part(voice)
  standing: Standing = match part.standing {
    :owing(_) => if @would_settle(voice, to) { :clear } else { part.standing }
    :clear if to == part.note => :clear
    :clear | :silent => if @fits(voice, to) { :clear } else { :owing([due_at]) }
  }

  @parts[Int(voice)] = Part { note: to, standing }
}

pub fn Ensemble.has_room_for(self, kitten: Kitten, key: Note) -> Bool {
  not rubs(key, @paw(kitten.other()))
}

// Puts a kitten on a key, and brings back any voice that was silent. New debts fall due at
// `due_at`.
pub fn Ensemble.land(edit self, kitten: Kitten, key: Note, due_at: Int) {
  proved require @has_room_for(kitten, key)
  claim @paw(kitten) == key and @paw(kitten.other()) == (old self).paw(kitten.other())
  claim every voice: Voice { @part(voice).note == (old self).part(voice).note }

  // A debt isn't forgiven because the kitten has walked away from it, and a voice that owes gets
  // another if, and only if, it clashes with the key that's landed on.
  claim every voice: Voice {
    before = (old self).part(voice)
    if before.owes() {
      @part(voice).deadlines()
        == if clashes(before.note, key) {
          before.deadlines() + [due_at]
        } else {
          before.deadlines()
        }
    }
  }

  // Nobody is put in debt without a clash, or given less time than anyone else.
  claim every voice: Voice {
    if not (old self).part(voice).owes() {
      @part(voice).standing == :clear
        or (@part(voice).standing == :owing([due_at]) and not @fits(voice, @part(voice).note))
    }
  }

  // A voice that was playing answers only for the key that's landed on. One that comes back from
  // silence also answers for the voices that were playing.
  claim every voice: Voice {
    before = (old self).part(voice)
    (if before.standing == :clear { @part(voice).owes() == clashes(before.note, key) })
      and if before.standing == :silent {
        every other: Voice {
          if (old self).part(other).sound() is some(note) and clashes(before.note, note) {
            @part(voice).owes()
          }
        }
      }
  }

  var paws = @paws
  paws[Int(kitten)] = key
  var parts = @parts
  parts[0] = after_landing(parts, paws, :clarinet, key, due_at)
  parts[1] = after_landing(parts, paws, :horn, key, due_at)
  parts[2] = after_landing(parts, paws, :cello, key, due_at)
  self = Ensemble { parts, paws }
}

// A voice that was playing answers only for the `key` that's landed on. One that comes back from
// silence is the newcomer, so it answers for any clash at all.
fn after_landing(parts: [Part; 3], paws: [Note?; 2], voice: Voice, key: Note, due_at: Int) -> Part {
  part = parts[Int(voice)]
  has_new_debt = match part.standing {
    :clear | :owing(_) => clashes(part.note, key)
    :silent => not is_clear_of(parts, paws, voice, part.note)
  }

  if has_new_debt {
    return Part { ..part, standing: :owing(part.deadlines() + [due_at]) }
  }

  if part.owes() { part } else { Part { ..part, standing: :clear } }
}

// Whether `after` is `before` without the debts whose time is up, and silent if that's all of them.
pub spec fn has_soured(before: Part, after: Part, now: Int) -> Bool {
  after.note == before.note
    and after.deadlines() == before.deadlines().filter(due_at => due_at > now)
    and (after.standing == :clear) == (before.standing == :clear)
}

// Sours each debt whose time is up. That silences its voice, unless it has another debt open.
pub fn Ensemble.sour(edit self, now: Int) {
  claim every voice: Voice { has_soured((old self).part(voice), @part(voice), now) }
  claim every kitten: Kitten { @paw(kitten) == (old self).paw(kitten) }

  @parts = [soured(@parts[0], now), soured(@parts[1], now), soured(@parts[2], now)]
}

fn soured(part: Part, now: Int) -> Part {
  :owing(deadlines) = part.standing else return part
  open = deadlines.filter(due_at => due_at > now)
  Part { ..part, standing: if open.is_empty() { :silent } else { :owing(open) } }
}
