# Reviews

## 2027-01-09, at 32da4d1

Two bugs, and neither loses work that Undo can't bring back. Pixels are in a window of 960 by 600,
with the opening camera and four frames a second. "Grown" is a first visit left for 70 seconds, with
303 fields.

**Tried,** in Chromium's software GPU unless it says otherwise:

- Four drawn sessions of 40 steps on the page, and 40 of 60 steps natively, with brushes, springs,
  leads, the flow, Undo, Redo and reloads. Every saved file was accepted again, and no stroke with
  the switch on changed a field. Natively, the mountain's earth always added up.
- Walling a spring in with "Spare the fields" on: 18 ways round 8 fields, and 36 natively round a
  new spring. The builders always found a way out, and used the water.
- Long strokes on the wild ground among the terraces, changing the tool or undoing during a press,
  letting go over the toolbar, two tabs, a lost GPU, and notices beside the switch at 44 sizes of
  window, with and without a touch screen.
- Not tried: a real GPU, a real phone, or another browser.

### Bugs

**1. Rock that's raised among the fields is drawn in pieces, and the fields that show through it
can't be touched.**

- Input: Grown, choose Raise and turn on "Spare the fields". Hold for 10 seconds at pixel (520, 390),
  which is the grove among the terraces at cell (207, 155). Choose Touch, press + seven times and the
  down arrow three times, and tap pixel (720, 315).
- Right: one solid rock, with its trees on it, that hides the fields behind it. A tap on a field that
  shows lights its chain, as SPEC.md says.
- Seen: the rock's upper part is mostly missing. A scrap of its top floats clear of the stump, trees
  hang in the air, and the terraces show through the gap. Field 52 is in plain view at that pixel,
  but the tap lights nothing and opens no card. So it is at (740, 310), (650, 350) and (610, 350).
  After Undo the same taps give fields 52, 52, 52 and 37. A stroke of 5 seconds already leaves trees
  in the air, and after 15 the gap is plain without zooming.

**2. A stroke's release stops or marks a spring, if Spring was chosen by its key meanwhile.**

- Input: Grown, choose Raise and turn on "Spare the fields". Hold the mouse still for 2 seconds at
  pixel (392, 214), on the spring. Press 2, and then let go.
- Right: the stroke ends, and the spring and all 303 fields stay. The press was a brush's, and README.md
  says that only a tap with the Spring tool stops a spring. The ticket says, "With the switch on, no
  stroke costs me a field."
- Seen: on letting go, the spring and all 303 fields go, and the heading says "No spring yet". Undo
  brings them back. On open ground, as at (600, 300) after New mountain, the same slip marks a spring
  that nobody asked for.

### For the owner to decide

- **Should a spring that's being led hold up the others?** After New mountain, lead one through pixels
  (630, 215), (300, 330), (830, 380) and (200, 450), and then mark another at (850, 300). The second
  builds nothing for over 40 seconds, with no word of why, and has 18 fields after 100. With no lead,
  it has 23 after 10 seconds and 138 after 100. Natively, a route of 67 stakes held it up for 110
  seconds. README.md promises only that waiting stakes hold up no other spring.
- **Should the wall limit cover the drop just beyond a wall?** Grown, with the switch on, 10 seconds of
  Lower at (520, 390) leaves a field one meter from a drop of 30 m. The proved 3 m is measured only to
  the next cell, which the brush leaves alone.
- **Should a step in an old tab replace newer work without a word?** Leave one tab open, grow a new
  mountain in a second, and close that. One nudge of the first tab's slider then replaces the new
  mountain for good. This is the rule as README.md gives it.
- **Should the page take taps while its GPU is lost?** It then says only "This page needs WebGPU", and
  has no Save or Undo. With Spring chosen, a click where the spring had been stopped it once the GPU
  came back, and all 303 fields went.

## 2027-01-09, a second review, at 0b2492c

Three more bugs. The code hasn't changed since the review above, so its two are still open. Pixels
and "Grown" are as they are there.

**Tried,** on the page in a test's tab unless it says otherwise:

- The picture with two springs, with a spring in a pit, on a phone that's turned on its side, and
  after two hours on the page's clock.
- The slider while stakes wait, a mouse together with a finger or the crosshair, and shortcuts with
  the focus on the switch or on a button that has just been disabled.
- Taps on 70 fields, on a phone at three times the density. Each opened the right card, with the right
  area, and a cut and a fill that were equal and matched the ground.
- A stroke, the lowest flow and Undo on the largest file, of 10,878 fields.
- Natively, 6,000 files with one byte changed and the checksum mended. The 825 that were accepted
  played on without a panic, and were accepted again once saved.
- Natively, 289 lone springs on 40 mountains. Each built a field, and its file was accepted.
- Not tried: a real GPU, a real phone, or another browser.

### Bugs

**1. A spring vanishes from the picture as fields grow round it, though it still waters them.**

- Input: as a first visit opens, choose Spring and tap pixel (600, 400). Wait 60 seconds. Or, with just
  one spring: press New mountain, tap (700, 400), and wait 5 seconds.
- Right: the spring's pool and red banner show until it's stopped. It's led by a drag from it and
  stopped by a tap on it, so it has to be seen.
- Seen: in the first case the pool and banner show at first, and are gone after 60 seconds, when the
  spring waters 154 fields. Its village is missing too, and a reload brings neither back. After 150
  seconds, a tap with Spring on what looks like plain terraces there stops the hidden spring, and 396
  fields become 294, until Undo. In the second case there are 17 fields, and no spring in sight.
- It's common. Natively, a field was built right behind 24 of 35 second springs that were marked as
  the page opened, and 3 of 43 lone ones. The two cases above are of that kind, and are the only ones
  that I looked at.

**2. Turning the flow up and back takes waiting stakes away, and Undo can't bring them back.**

- Input: Grown, choose Spring, and drag from the spring at (392, 214) to (880, 480) in eight equal
  moves, so that 8 stakes wait. Drag the slider from 500 to 800, hold it for a second, and drag it back
  to 500 before letting go. Press Undo.
- Right: all 8 stakes are waiting. README.md counts "each route and how far it has got" as work, and a
  drag of the slider as a step unless it changes nothing. So either the drag leaves the stakes alone,
  or one Undo restores them.
- Seen: after the drag there are still 303 fields, but 6 of the 8 stakes have gone. The drag isn't a
  step, so Undo takes back the lead and leaves no stakes, and Redo gives only the last 2. If the page
  is reloaded before the drag, Undo stays disabled. Pressing the right arrow on the slider, and the
  left half a second later, loses the same 6.

**3. A nudge of the mouse carries off a stroke that a finger or the keyboard is making.**

- Input: Grown, choose Raise, and leave the mouse resting at (392, 240). Hold a finger on the hilltop
  at (480, 130) for 2 seconds. Halfway through, move the mouse one pixel, with no button down.
- Right: only the ground under the finger rises, and all 303 fields stay, as they do without the nudge.
  Nothing was pressed on the fields.
- Seen: the brush jumps to the mouse and raises the ground there, and all 303 fields go. Undo brings
  them back. The same nudge takes all 303 while Enter is held on the crosshair, 20 steps above the
  middle, where it otherwise changes nothing.

### For the owner to decide

- **Should the page say when a spring has nowhere to flow?** Grown, hold Flatten on the spring at
  (392, 214) for 10 seconds. A minute later there are still no fields and no notice, though the hint
  says "Gentle ground gives broad pools." After 3 seconds of Lower there, just one field grows back. On
  an untouched mountain it's rare: 2 of the 289 springs stopped at three fields or fewer, such as the
  one at (300, 264) after seven presses of New mountain.
- **Should looking through new mountains be able to cost the finished one?** Grown, press New mountain
  31 times. Undo then reaches only bare mountains, and the browser's copy is bare too, so the 303
  fields are gone for good with no warning. This is the limit of 30 steps as README.md gives it.
