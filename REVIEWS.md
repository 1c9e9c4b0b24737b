# Reviews

## 2027-01-08, at cd75024

No fault was found in the simulation. There are two bugs in the page's controls.

### What was tried

- 1,200 days of random orders, additions, Undo, Cancel and Hurry, with about 170,000 labels. Each
  order that would be taken was flown on the real day, and compared with its label and its dots.
  All agreed, and no glider went below the ground. Calling it a day at random times never ran past
  sunset, or made a pilot land out who was already landing at home.
- The built page in Chromium: random keys and drags on all five days, with keys pressed in the
  middle of a drag. Nothing panicked or stalled.
- Best scores, after a worse score, a save that's cut short and storage that's full. The best is
  kept, the unreadable text is set aside, and the player is told of a failed save.
- Held keys, Caps Lock, and a phone both upright and on its side, by Chromium's touch emulation.

### Bugs

1. **On a phone that's on its side, the map traps the page's scrolling.**
   - *Input:* open the page at 844 by 390 with a touch screen, and flick up from the top bar to see
     the map. Then swipe up or down to get to the cards, or back to Pause.
   - *Right:* the whole map is in view and the controls can be reached. README.md says that it can
     be played by touch, and that "the whole map has to stay in view".
   - *Seen:* the map is 552 pixels high, so it never fits. Two flicks left the page scrolled by 126
     and 273 pixels, where the map fills the screen, and swipes on it then moved nothing. Only the
     8 pixels beside the map still scroll. Pause, Hurry, Undo and Home are all off the screen. It's
     the same at 667 by 375. At 932 by 430 the map fits.
2. **A key that's held down counts as many presses** (minor).
   - *Input:* in First Saturday, tow Ada and wait until 12:06. Hold H until the key repeats.
   - *Right:* Hurry is on. The ticket has one press turn it on, and only another turn it off.
   - *Seen:* each repeat turns it over, so one or three repeats leave it as it was. Likewise a held
     T goes back and forth between Tow and Cancel, and a held U took off all five stops.

### For the owner to decide

README.md gives each of these as a rule or a limit.

- **Should Undo take back a field?** In First Saturday press C, Enter, P, 2, C and Enter, which
  queues Bram for a cloud. Add Long Acre with Shift+L twice and Shift+Enter, and press U. The cloud
  goes and the field stays, though his card says just "Number 1 for a tow" and "No stops". Press C
  and Enter: the label is "Climb 565 m at 2.2 m/s", and after that climb he lands out at Long Acre.
- **Should a final glide have a Hurry button?** Tow Ada at noon, press Hurry at 12:06, and Home at
  12:10. She's on a hurried final glide, but her card has no button, so it can't be turned off, and
  nothing on the card shows that it's on. With Home at 12:16:16, she takes no orders from 12:21, and
  by README.md's rule even calling it a day then leaves it on. The ticket says that it turns it off
  "for everyone".
- **May a hurrying pilot divert to a field that isn't green?** The outline is for the hurried speed,
  and a diversion is flown at the usual one. Tow Ada at 12:20 in First Saturday, and press Hurry at
  the release. At 12:26 she diverts to Lark Down, which was shown as out of reach. That happened in
  57 of 1,298 flights that were hurried from the release. It errs on the safe side.
