# Reviews

## 2027-01-09, at 215d608

I found two bugs, both on a phone. None was in the rules for clashes, debts, chord names, wishes or Oops.

### What I tried

All of it was on the built page in Chromium, with emulated touch. I had no real phone, and didn't check the sound.

- Thirty whole games, ten of each piece, with random keys, Backspace, hints followed or ignored, and uneven frames. A referee of my own followed the notes, timers, green spots, wishes, suns and moons, purrs, Oops and the playback. It differed only in one frame at the very end of two games, where the page had closed the wish before showing the review, as the rules allow.
- The names of the 2,094 chords in those games: each one's bass and strays, and all of its notes where the root was the bass.
- Oops twice, in a pause, under the help, at a rail's end, by a long press and by a wide finger on its edge. Also held keys, Caps Lock, drags of one semitone, turning the phone with a pin held, and over a dozen sizes of screen.
- Damaged links, a link of 3,000 chords, Back and Forward, two tabs, going offline, and storage that's full, refused or cut short.

### Bugs

1. **An arrow does nothing if another finger is down.**
   - *Input:* On a touch screen at 667x375, 844x390 or 390x800, start Lullaby. Put one thumb on "Cello down 2", and the other on "Clarinet up 1" just before the first lifts. Lift both.
   - *Right answer:* The cello is on 58 and the clarinet on 77, as when the taps don't overlap. Several voices can owe at once against a timer, so two thumbs are a natural way to play, and the pins and Oops already take a second finger.
   - *What it did:* Both presses were lost, with no sign. The voices stayed on 60 and 76.
   - *Also:* Hold the cello's pin over 52, tap "Cello down 2" with another finger, and let go. The ticket says that an arrow lets go of a held pin, so the cello should be on 58. The tap was lost, and it went to 52.

2. **On a phone that's on its side, "Copied" hides the clarinet in the next piece, and takes its touches.**
   - *Input:* At 667x375 or 844x390, finish Zoomies. Tap "Copy link", and a second later "Play Zoomies again". When Miso's first landing clashes with the clarinet, drag its pin or tap a green spot, as the coach says.
   - *Right answer:* The clarinet moves, and its debt is settled. The ticket and README.md have the whole stage in view at these sizes.
   - *What it did:* The message covered the clarinet's pin, timer and green spots, and at 667x375 the horn's pin too. Neither the drag nor the tap moved it. After those touches the message stayed until 7.4 seconds into the piece, and the debt was due at 4.6. The arrows weren't covered.

### For the owner to decide

README.md names the first four, and I saw each of them.

- **Should Oops cancel the debt that a long slip started?** Move the cello from 60 to 66 and press Oops. The chord is "C" again, but the timer runs on, so the slip can still end a streak.
- **Should a piece ask before it's left?** If an earlier address in the tab was a duet's link, Back in the middle of a piece opens that duet. Forward gives the menu, and the piece is gone.
- **Should a link that's cut short always be refused?** Cut to its first 20 letters, a duet of 32 chords opens as one of 4, with no warning.
- **Should smaller phones fit too?** At 568x320 the arrows are below the screen. README.md doesn't say that upright phones can have this too: at 390x664, which is about what a browser's bars leave, the cello's arrows are out of view.
- **Should a finger that lands on Oops while it's off count as a press?** Rest a thumb there, in the screen's corner, and tap the cello to 52 with another finger. When the thumb lifts, the cello goes back to 60.

## 2027-01-09, a second review, at 16261a2

I found two more bugs, both in what's in view. None was in the rules or the sound. The code hasn't changed since the review above, and I didn't try its bugs again.

### What I tried

I looked where that review didn't, on the built page in Chromium, with emulated touch and keyboards. I had no real phone, and measured the sound without hearing it.

- The sound, in real time: each note of each voice and of the piano, starting muted, the help, pausing, leaving, a link's playback, five players on one tone, and 25 seconds of random keys. The pitches were right, nothing clipped, and no note was left ringing.
- The symbols of 6,744 chords, each a different set of tones and bass, so inversions too. A reader of my own agreed with every playback card's symbol, notes and clash color.
- Eight whole games at four sizes, played on the stage. All 258 presses on the middle of a green spot, a sun, a moon or a dotted ring moved the right voice to its note.
- A pin that's held while its debt sours and a kitten lands, or let go outside the stage. Also Tab, a held Enter, keys after the focused button goes off, Escape through the help and the pause, and a double tap on "Got it".
- The menu and the review at eight sizes, a short link opened during a long one, pasting a copied link, going to another page and back in a piece, and high contrast.

### Bugs

1. **On a phone that's on its side, the end of a piece scrolls its result off the screen.**
   - *Input:* At 667x375 or 844x390, start Zoomies and let it end. Don't touch the screen.
   - *Right answer:* The player sees how they did: the percentage, the stars, the purrs and the wishes granted. They're what the piece was played for, and the ticket's complaint about these sizes is that what's off the screen is never found.
   - *What it did:* The page jumped down 143 pixels by itself, and stayed there. The whole result was above the top of the screen, with the playing chord's name in words, Mute and half of the clarinet's pin. "Play Zoomies again" and "Choose a piece" were in view, and both end the review for good. A friend's link opens with the same jump, which hides "A duet for you".

2. **An arrow's forecast covers the coach, and stays there for the rest of the piece.**
   - *Input:* At 1280x800, 667x375 or 844x390, start Lullaby. Click "Horn up 2" with a mouse, press A, and play on with the letter keys. Tabbing to one of the horn's arrows does it too.
   - *Right answer:* The coach can be read. Case 7 of the ticket and README.md have it in view at these sizes, with the arrows not covering it.
   - *What it did:* The clicked arrow's forecast appeared at the first key, and lay over the middle of the coach's sentence in each of the piece's 80 seconds. In Zoomies at 667x375, "The cello clashes with Miso, 11 semitones away" was cut to "The cello clashe", and the names of three sounding keys were hidden too. At 1280x800 it covers the lower half of the words.

### For the owner to decide

- **Should a tap that just misses a sun or a moon move another voice?** On a phone they're 12 to 14 pixels wide. At 390x800, with one on the horn's 69, a tap 7 pixels below its middle left the horn alone, and leapt the cello from 60 to 68.
- **Should a tap on the word "sour" bring its voice back where it was?** A tap on the pin does. At 390x800, a tap on the word leapt the horn from 67 to 71, and one on a timer's digit leapt the clarinet from 76 to 79.
- **Should the keys go by their place on the keyboard?** They go by letter. With a Russian layout, none of the twelve does anything. With a French one, the top row's first two keys move the horn and the cello, and not the clarinet.
