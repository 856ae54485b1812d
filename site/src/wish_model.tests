// A slow, plain model of wishes, from README.md's words. It uses none of the page's rules.
import ./page_tests/support/helpers { is_clash }

const ranges: List<(Int, Int)> = [(64, 84), (55, 75), (48, 68)]
const roots: List<Text> = ["C", "C♯", "D", "E♭", "E", "F", "F♯", "G", "A♭", "A", "B♭", "B"]

// Three voices that are all playing, from the clarinet down, and the kittens' keys.
pub data Position { notes: List<Int>, owes: List<Bool>, keys: List<Int> }

// Its first step takes the voice of `row` to `to`.
data Way { chord: Text, length: Int, row: Int, to: Int }

fn chords_of(kind: Str) -> List<Text> { roots.map(root => "{root} {kind}") }

pub fn Position.made(self) -> Text? {
  if @owes.has(true) { return none }
  for root, name in roots {
    above = Set.of((@notes + @keys).map(note => (note - root) % 12))
    if above.size == 3 and above.has(0) and above.has(7) {
      if above.has(4) { return "{name} major" }
      if above.has(3) { return "{name} minor" }
    }
  }

  none
}

fn Position.ways(self, rows: [Int] = [0, 1, 2]) -> List<Way> {
  var ways = List<Way>()
  for row in rows {
    others = [0, 1, 2].filter(it => it != row).map(it => @notes[it]) + @keys
    for to in [-2, -1, 1, 2].map(size => @notes[row] + size) {
      if to < ranges[row].0 or to > ranges[row].1 or others.any(it => is_clash(to, it)) { continue }
      var next = copy self
      next.notes[row] = to
      next.owes[row] = false
      if next.made() is some(chord) {
        ways.push(Way { chord, length: 1, row, to })
      } else {
        for rest in next.ways(rows: rows.filter(it => it != row)) {
          ways.push(Way { chord: rest.chord, length: rest.length + 1, row, to })
        }
      }
    }
  }

  ways
}

pub fn Position.offers(self) -> List<Text> {
  if @made() is not none { return [] }
  ways = @ways()
  ["major", "minor"].filter_map(kind => {
    ways
      .filter(way => chords_of(kind).has(way.chord))
      .min_by(way => (way.length, chords_of(kind).find(way.chord) else 0))?.chord
  })
}

// Each is written as "horn 69 moon", and they're sorted.
pub fn Position.signs(self, chords: [Text]) -> List<Text> {
  ways = @ways().filter(way => chords.has(way.chord))
  var signs = List<Text>()
  for way in ways {
    emblem = if way.chord.ends_with("major") { "sun" } else { "moon" }
    sign = "{helpers.voices[way.row]} {way.to} {emblem}"
    is_shortest = ways.all(other => other.chord != way.chord or other.length >= way.length)
    if is_shortest and not signs.has(sign) { signs.push(sign) }
  }

  signs.sorted()
}
