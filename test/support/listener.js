// Runs inside the page for test/sound.mjs. It gives the page a clock of its own and an audio
// context that records, so that the result doesn't depend on the speed of the machine.
const sampleRate = 22050
const frameSeconds = 0.05
let now = 0
let frameCallbacks = []
let context

// The kittens take the same stroll every time.
let seed = 1
Math.random = () => (seed = seed * 48271 % 2147483647) / 2147483647
crypto.getRandomValues = numbers => {
  const bytes = new Uint8Array(numbers.buffer, numbers.byteOffset, numbers.byteLength)
  bytes.forEach((_, i) => bytes[i] = Math.random() * 256)
  return numbers
}

window.requestAnimationFrame = callback => frameCallbacks.push(callback)
window.AudioContext = class extends OfflineAudioContext {
  constructor() {
    super(1, sampleRate * 160, sampleRate)
    context = this
  }
  get currentTime() { return now }
  async resume() {}
}

const all = selector => [...document.querySelectorAll(selector)]
const button = label => all("button").find(it => (it.ariaLabel ?? it.textContent).startsWith(label))
const shownNotes = () => [...new Set(all(".key.down").map(key => Number(key.dataset.note)))]

async function wait(seconds) {
  for (let frame = 0; frame < Math.round(seconds / frameSeconds); frame++) {
    await new Promise(resolve => setTimeout(resolve))
    now += frameSeconds
    for (const callback of frameCallbacks.splice(0)) callback(now * 1000)
  }
}

// Each check is of the next 0.4 seconds, in which the notes mustn't change.
const checks = []

async function expectNotes(what, notes = shownNotes()) {
  const before = shownNotes().join()
  checks.push({ what, notes, at: now })
  await wait(0.4)
  if (notes.length && shownNotes().join() !== before) throw Error(`The notes changed in ${what}.`)
}

// The bells are in the octave from note 88, and should have just the tones of `notes`.
async function expectBells(what, notes) {
  checks.push({ what, notes, at: now, isOfBells: true })
  await wait(1.2)
}

async function play() {
  button("Play Zoomies").click()
  await wait(0.8)
  await expectNotes("the opening chord", [60, 67, 76])
  await wait(0.3)
  for (let hop = 1; hop <= 6; hop++) {
    await wait(0.6)
    await expectNotes(`landing ${hop}`)
    for (let step = 0; step < 4; step++) {
      document.querySelector(".settles")?.click()
      await wait(0.05)
    }
    await wait(1)
    await expectNotes(`the chord after landing ${hop}`)
    await wait(0.2)
  }

  // A page test can't take the focus from the window, so that way of pausing is tried here. Each
  // wait ends in a stretch with no landing and no souring.
  const stops = [["Mute", "Mute", 0.6], ["Pause", "Carry on", 0.6], ["blur", "Carry on", 2]]
  for (const [stop, start, seconds] of stops) {
    if (stop === "blur") window.dispatchEvent(new Event("blur"))
    else button(stop).click()
    await wait(2.4)
    await expectNotes(stop, [])
    button(start).click()
    await wait(seconds)
    await expectNotes(`the end of ${stop}`)
  }

  // Nobody plays the rest, so the playback has sour notes in it too.
  while (!document.querySelector("#chords")) await wait(0.05)
  for (const index of [0, 4, -1]) {
    all("#chords button:not(.clashing)").at(index).click()
    await wait(0.45)
    await expectNotes(`sweet chord ${index} of the playback`)
  }

  // That button is off for a second of real time.
  while (button("Play Zoomies again").disabled) await new Promise(resolve => setTimeout(resolve, 50))
  button("Play Zoomies again").click()
  await wait(0.1)
  button("Cello down 2").click()
  await wait(0.3)
  button("Oops").click()
  await wait(0.5)
  await expectNotes("the chord after Oops", [60, 67, 76])
  await grantWish()
  await expectBells("a granted wish", shownNotes())
  button("Mute").click()
  await grantWish()
  await expectBells("a wish that's granted while muted", [])
}

// Waits for a wish, and follows the signs to its first chord.
async function grantWish() {
  while (!document.querySelector(".wish")) {
    if (document.querySelector("#chords")) throw Error("The piece ended with no wish.")
    await wait(0.05)
  }
  await wait(0.3)
  const emblem = document.querySelector(".wish .sun") ? ".sun" : ".moon"
  while (document.querySelector(".wish")) {
    document.querySelector(`.pads button:has(${emblem})`).click()
    await wait(0.05)
  }
}

// The amplitude at a note's frequency, in a Hann window.
function amplitude(samples, note) {
  const turn = 2 * Math.PI * 440 * 2 ** ((note - 69) / 12) / sampleRate
  let [real, imaginary] = [0, 0]
  samples.forEach((sample, i) => {
    const weighted = sample * Math.sin(Math.PI * i / samples.length) ** 2
    real += weighted * Math.cos(turn * i)
    imaginary += weighted * Math.sin(turn * i)
  })
  return 4 * Math.hypot(real, imaginary) / samples.length
}

const overtones = [12, 19, 24, 28, 31, 34, 36]
const audible = 0.012

// A key must be heard if it's shown, and otherwise not. The overtones of a lower note can't be told
// from notes of their own, so the keys that those fall on aren't judged.
function faults({ what, notes, at }, samples) {
  const heard = samples.subarray(at * sampleRate, (at + 0.4) * sampleRate)
  const found = []
  for (let key = 48; key <= 84; key++) {
    const isOvertone = notes.some(note => overtones.includes(key - note))
    const level = amplitude(heard, key)
    if (level > audible !== notes.includes(key) && !isOvertone) {
      found.push(`In ${what}, which shows [${notes}], note ${key} is at ${level.toFixed(4)}.`)
    }
  }
  return found
}

// The players' overtones are in that octave too, so a bell is a pitch that then dies away.
function faultsOfBells({ what, notes, at }, samples) {
  const from = start => samples.subarray(start * sampleRate, (start + 0.4) * sampleRate)
  const found = []
  for (let bell = 88; bell < 100; bell++) {
    const level = amplitude(from(at - 0.1), bell) - amplitude(from(at + 0.8), bell)
    if (level > audible !== notes.some(note => note % 12 === bell % 12)) {
      found.push(`In ${what}, bell ${bell} is at ${level.toFixed(4)}.`)
    }
  }
  return found
}

async function run() {
  while (!button("Play Zoomies")) await wait(0.05)
  await play()
  const samples = (await context.startRendering()).getChannelData(0)
  const peak = samples.reduce((most, sample) => Math.max(most, Math.abs(sample)))
  const found = checks.flatMap(check => (check.isOfBells ? faultsOfBells : faults)(check, samples))
  if (!(0.2 < peak && peak < 1)) found.push(`The loudest sample is ${peak}.`)
  return found.length ? `FAILED\n${found.join("\n")}` : `ok: ${checks.length} chords, peak ${peak}`
}

run().catch(error => `FAILED: ${error.stack}`).then(body => fetch("/", { method: "POST", body }))
