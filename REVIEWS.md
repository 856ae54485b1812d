# Reviews

## 2027-01-09, at 215d608

I found two bugs, both on a phone. None was in the rules for clashes, debts, chord names, wishes or Oops.

### What I tried

All of it was on the built page in Chromium, with emulated touch. I had no real phone, and didn't check the sound.

- Thirty whole games, ten of each piece, with random keys, Backspace, hints followed or ignored, and uneven frames. A referee of my own followed the notes, timers, green spots, wishes, suns and moons, purrs, Oops and the playback. It differed only in one frame at the very end of two games, where the page had closed the wish before showing the review, as the rules allow.
- The names of the 2,094 chords in those games: each one's bass and strays, and all of its notes where the root was the bass.
- Oops twice, in a pause, under the help, at a rail's end, by a long press and by a wide finger on its edge. Also held keys, Caps Lock, drags of one semitone, turning the phone with a pin held, and over a dozen sizes of screen.
- Damaged links, a link of 3,000 chords, Back and Forward, two tabs, going offline, and storage that's full, refused or cut short.

### Bugs

1. **An arrow does nothing if another finger is down.**
   - *Input:* On a touch screen at 667x375, 844x390 or 390x800, start Lullaby. Put one thumb on "Cello down 2", and the other on "Clarinet up 1" just before the first lifts. Lift both.
   - *Right answer:* The cello is on 58 and the clarinet on 77, as when the taps don't overlap. Several voices can owe at once against a timer, so two thumbs are a natural way to play, and the pins and Oops already take a second finger.
   - *What it did:* Both presses were lost, with no sign. The voices stayed on 60 and 76.
   - *Also:* Hold the cello's pin over 52, tap "Cello down 2" with another finger, and let go. The ticket says that an arrow lets go of a held pin, so the cello should be on 58. The tap was lost, and it went to 52.

2. **On a phone that's on its side, "Copied" hides the clarinet in the next piece, and takes its touches.**
   - *Input:* At 667x375 or 844x390, finish Zoomies. Tap "Copy link", and a second later "Play Zoomies again". When Miso's first landing clashes with the clarinet, drag its pin or tap a green spot, as the coach says.
   - *Right answer:* The clarinet moves, and its debt is settled. The ticket and README.md have the whole stage in view at these sizes.
   - *What it did:* The message covered the clarinet's pin, timer and green spots, and at 667x375 the horn's pin too. Neither the drag nor the tap moved it. After those touches the message stayed until 7.4 seconds into the piece, and the debt was due at 4.6. The arrows weren't covered.

### For the owner to decide

README.md names the first four, and I saw each of them.

- **Should Oops cancel the debt that a long slip started?** Move the cello from 60 to 66 and press Oops. The chord is "C" again, but the timer runs on, so the slip can still end a streak.
- **Should a piece ask before it's left?** If an earlier address in the tab was a duet's link, Back in the middle of a piece opens that duet. Forward gives the menu, and the piece is gone.
- **Should a link that's cut short always be refused?** Cut to its first 20 letters, a duet of 32 chords opens as one of 4, with no warning.
- **Should smaller phones fit too?** At 568x320 the arrows are below the screen. README.md doesn't say that upright phones can have this too: at 390x664, which is about what a browser's bars leave, the cello's arrows are out of view.
- **Should a finger that lands on Oops while it's off count as a press?** Rest a thumb there, in the screen's corner, and tap the cello to 52 with another finger. When the thumb lifts, the cello goes back to 60.
