# Reviews

## 2027-01-08, at cd75024

No fault was found in the simulation. There are two bugs in the page's controls.

### What was tried

- 1,200 days of random orders, additions, Undo, Cancel and Hurry, with about 170,000 labels. Each
  order that would be taken was flown on the real day, and compared with its label and its dots.
  All agreed, and no glider went below the ground. Calling it a day at random times never ran past
  sunset, or made a pilot land out who was already landing at home.
- The built page in Chromium: random keys and drags on all five days, with keys pressed in the
  middle of a drag. Nothing panicked or stalled.
- Best scores, after a worse score, a save that's cut short and storage that's full. The best is
  kept, the unreadable text is set aside, and the player is told of a failed save.
- Held keys, Caps Lock, and a phone both upright and on its side, by Chromium's touch emulation.

### Bugs

1. **On a phone that's on its side, the map traps the page's scrolling.**
   - *Input:* open the page at 844 by 390 with a touch screen, and flick up from the top bar to see
     the map. Then swipe up or down to get to the cards, or back to Pause.
   - *Right:* the whole map is in view and the controls can be reached. README.md says that it can
     be played by touch, and that "the whole map has to stay in view".
   - *Seen:* the map is 552 pixels high, so it never fits. Two flicks left the page scrolled by 126
     and 273 pixels, where the map fills the screen, and swipes on it then moved nothing. Only the
     8 pixels beside the map still scroll. Pause, Hurry, Undo and Home are all off the screen. It's
     the same at 667 by 375. At 932 by 430 the map fits.
2. **A key that's held down counts as many presses** (minor).
   - *Input:* in First Saturday, tow Ada and wait until 12:06. Hold H until the key repeats.
   - *Right:* Hurry is on. The ticket has one press turn it on, and only another turn it off.
   - *Seen:* each repeat turns it over, so one or three repeats leave it as it was. Likewise a held
     T goes back and forth between Tow and Cancel, and a held U took off all five stops.

### For the owner to decide

README.md gives each of these as a rule or a limit.

- **Should Undo take back a field?** In First Saturday press C, Enter, P, 2, C and Enter, which
  queues Bram for a cloud. Add Long Acre with Shift+L twice and Shift+Enter, and press U. The cloud
  goes and the field stays, though his card says just "Number 1 for a tow" and "No stops". Press C
  and Enter: the label is "Climb 565 m at 2.2 m/s", and after that climb he lands out at Long Acre.
- **Should a final glide have a Hurry button?** Tow Ada at noon, press Hurry at 12:06, and Home at
  12:10. She's on a hurried final glide, but her card has no button, so it can't be turned off, and
  nothing on the card shows that it's on. With Home at 12:16:16, she takes no orders from 12:21, and
  by README.md's rule even calling it a day then leaves it on. The ticket says that it turns it off
  "for everyone".
- **May a hurrying pilot divert to a field that isn't green?** The outline is for the hurried speed,
  and a diversion is flown at the usual one. Tow Ada at 12:20 in First Saturday, and press Hurry at
  the release. At 12:26 she diverts to Lark Down, which was shown as out of reach. That happened in
  57 of 1,298 flights that were hurried from the release. It errs on the safe side.

## 2027-01-08, a second review, at 28c633e

The code is as it was, so the bugs and questions above still stand. This review looked at the
evening, the warnings, the dialogs and the layout. It found one minor bug, and none in the
simulation.

### What was tried

- 300 days of random orders and Hurry, with relaunches. Each of 2,687 diversions was warned of, and
  came on the tick that was foretold. All 1,320 height traces had the true top, launch time and
  landing time. At 89,050 positions that were really flown, a field was green exactly when it was
  inside the outline. Name tags and the "+" stayed on the map and apart, at four sizes of map.
- The built page in Chromium, by day and in the evening, at 19 sizes from 320 by 568 to 3440 by
  1300, and with dark mode, forced colors and large text. The worst was a card's status being cut
  short, at 320 wide or with large text.
- Keys and clicks while a dialog is open, a held Enter, double clicks, a drag that's let go off the
  map, the right button in a drag, leaving the page and coming back, sorting the results, and
  storage that's blocked.
- The Club Cup with no GPU ran at 27 to 42 frames a second. With the processor four times slower it
  ran at 6, and the clock still kept its pace.

### Bugs

1. **On an upright phone the cards jump by themselves, so a tap can go to the wrong pilot** (minor).
   - *Input:* open First Saturday at 390 by 844 with a touch screen (here, Chromium's emulation).
     Tap Tow for Ada, Bram and Cleo. Tap where Bram's Cancel is, just as Ada releases at 12:03.
   - *Right:* Bram leaves the queue. The clock runs while the cards are used, so their buttons have
     to stay where they are.
   - *Seen:* a tip appears, and every card drops 61 pixels, which is nearly a whole card. The tap
     pressed Ada's Home, so she turned for Lark Down, and Bram stayed in the queue. The cards jump
     back when the tips end at 12:40.

### For the owner to decide

- **Should it be so easy to abandon a day from the keyboard?** Click Days and The Club Cup, which
  leaves the focus on Days, and press T. Then press Space twice, as if to pause and go on. The first
  opens the list with First Saturday in focus, and the second begins that day. One Enter too many
  does the same, as in C, Enter, Enter, C, Enter. The list does show a warning, but nothing asks,
  and the day can't be got back. README.md's limit that a day isn't saved has the same cost after a
  reload: up to ten minutes of the clock, and all the planning.
- **Should a double click on Tow call the pilot home?** In First Saturday, click Ada's Tow twice,
  0.15 to 0.3 seconds apart. The button has become Home by then, so she's towed up with no stops and
  lands again at 12:07. Her card says "On tow" and "No stops", with Resume in place of Home. At 0.08
  seconds the second click is Cancel.
- **Should a second launch forfeit the first flight's points?** In First Saturday, select Bram and
  click the cloud at 39.8, 41.7. Press Home when he rounds the Viaduct at 12:20. He lands at 12:35,
  which is worth 75 points. Tow him at 12:50 and call it a day: he gets 50, with "0 of 2 turns",
  and his trace shows both flights but no Viaduct. "How to play" says that a launch starts the task
  again, but neither it nor README.md says that only the last flight is scored.
