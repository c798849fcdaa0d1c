# Reviews

## 2027-01-09, at 32da4d1

Two bugs, and neither loses work that Undo can't bring back. Pixels are in a window of 960 by 600,
with the opening camera and four frames a second. "Grown" is a first visit left for 70 seconds, with
303 fields.

**Tried,** in Chromium's software GPU unless it says otherwise:

- Four drawn sessions of 40 steps on the page, and 40 of 60 steps natively, with brushes, springs,
  leads, the flow, Undo, Redo and reloads. Every saved file was accepted again, and no stroke with
  the switch on changed a field. Natively, the mountain's earth always added up.
- Walling a spring in with "Spare the fields" on: 18 ways round 8 fields, and 36 natively round a
  new spring. The builders always found a way out, and used the water.
- Long strokes on the wild ground among the terraces, changing the tool or undoing during a press,
  letting go over the toolbar, two tabs, a lost GPU, and notices beside the switch at 44 sizes of
  window, with and without a touch screen.
- Not tried: a real GPU, a real phone, or another browser.

### Bugs

**1. Rock that's raised among the fields is drawn in pieces, and the fields that show through it
can't be touched.**

- Input: Grown, choose Raise and turn on "Spare the fields". Hold for 10 seconds at pixel (520, 390),
  which is the grove among the terraces at cell (207, 155). Choose Touch, press + seven times and the
  down arrow three times, and tap pixel (720, 315).
- Right: one solid rock, with its trees on it, that hides the fields behind it. A tap on a field that
  shows lights its chain, as SPEC.md says.
- Seen: the rock's upper part is mostly missing. A scrap of its top floats clear of the stump, trees
  hang in the air, and the terraces show through the gap. Field 52 is in plain view at that pixel,
  but the tap lights nothing and opens no card. So it is at (740, 310), (650, 350) and (610, 350).
  After Undo the same taps give fields 52, 52, 52 and 37. A stroke of 5 seconds already leaves trees
  in the air, and after 15 the gap is plain without zooming.

**2. A stroke's release stops or marks a spring, if Spring was chosen by its key meanwhile.**

- Input: Grown, choose Raise and turn on "Spare the fields". Hold the mouse still for 2 seconds at
  pixel (392, 214), on the spring. Press 2, and then let go.
- Right: the stroke ends, and the spring and all 303 fields stay. The press was a brush's, and README.md
  says that only a tap with the Spring tool stops a spring. The ticket says, "With the switch on, no
  stroke costs me a field."
- Seen: on letting go, the spring and all 303 fields go, and the heading says "No spring yet". Undo
  brings them back. On open ground, as at (600, 300) after New mountain, the same slip marks a spring
  that nobody asked for.

### For the owner to decide

- **Should a spring that's being led hold up the others?** After New mountain, lead one through pixels
  (630, 215), (300, 330), (830, 380) and (200, 450), and then mark another at (850, 300). The second
  builds nothing for over 40 seconds, with no word of why, and has 18 fields after 100. With no lead,
  it has 23 after 10 seconds and 138 after 100. Natively, a route of 67 stakes held it up for 110
  seconds. README.md promises only that waiting stakes hold up no other spring.
- **Should the wall limit cover the drop just beyond a wall?** Grown, with the switch on, 10 seconds of
  Lower at (520, 390) leaves a field one meter from a drop of 30 m. The proved 3 m is measured only to
  the next cell, which the brush leaves alone.
- **Should a step in an old tab replace newer work without a word?** Leave one tab open, grow a new
  mountain in a second, and close that. One nudge of the first tab's slider then replaces the new
  mountain for good. This is the rule as README.md gives it.
- **Should the page take taps while its GPU is lost?** It then says only "This page needs WebGPU", and
  has no Save or Undo. With Spring chosen, a click where the spring had been stopped it once the GPU
  came back, and all 303 fields went.
