# Terraces Follow the Water

Lead a spring across a mountainside, and rice terraces grow along its contours. Each field is
leveled with its own earth and fed by a spillway from one above it. Steep ground gives thin ribbons,
and gentle ground gives broad pools. The water mirrors a sky whose day lasts two and a half minutes.
The rice turns green and then gold on every second day, and a village grows up by each spring.

## Try it

Run `stet run`, and open http://127.0.0.1:8080 in a browser that has WebGPU. A first visit shows
terraces that are already growing. To make your own:

1. Press **New mountain**. The slope is bare, and the Spring tool is chosen.
2. Tap the slope a little below the summit. A spring appears, and fields spread out from it.
3. While they spread, drag from the spring down and to the left. Stakes mark the line, and new
   fields follow them.
4. Choose **Touch** and tap a field. The chain that waters it lights up, and a card gives its
   figures.

| Tool | Key | What it does |
|-|-|-|
| Touch | 1 | Tap a field to light its chain. Drag to pan. |
| Spring | 2 | Tap open ground to mark a spring, or a spring to stop it. Drag from one to lead it. |
| Raise, Lower, Flatten | 3, 4, 5 | Hold to shape the ground. The fields there are lost, and grow back along the new contours. |

The slider sets every spring's flow. Scroll, pinch or press + and - to zoom, and use the arrows to
pan. With no mouse, Tab to the crosshair, move it with the arrows, and press or hold Enter. Undo and
Redo have buttons, and the keys Ctrl+Z and Ctrl+Shift+Z, or Cmd on a Mac. The browser keeps your
work between visits. Save downloads it as a file, and Open takes one.

## What is proved

`stet prove` proves the brief's four rules, for every hillside that the program can make or open.

1. **Earth cut equals earth filled** in every terrace, to the liter. Its floor is flat to within a
   millimeter, and the ground outside the fields is untouched, so the mountain keeps all of its
   earth.
2. **No wall is over 3 m.** A wall is measured to the next square meter, so a field may stand a
   meter from a much greater drop.
3. **Water passes only to lower fields.** Each field is in one piece, and a spillway joins it to a
   higher spring or to an older, higher field.
4. **A new field leaves no older one short,** of land or of water. Each square meter gets 10 liters
   a day, and no spring gives more than its flow. A plot is accepted if it's free, in one piece and
   fed from above with water to spare, and its floor is within 1.5 m of the original ground under
   and beside it. Otherwise nothing changes.

It proves the following too. These proofs begin once a press or a key has become a command, and end
before anything is drawn.

- **Fields aren't lost without cause.** Apart from Undo, Redo and Open, a field goes only by a brush
  that isn't sparing it, a stopped spring, too low a flow or a new mountain. After the first three,
  those that remain are old ones that no brush touched, and no other could have stayed beside them.
  A spring that isn't stopped keeps all of its fields, if it has the water and the brush stays off
  them and the cells beside them.
- **A stroke that spares the fields** leaves each as it was until it's lifted, and shapes just the
  cells that are in no field and beside none. If that moves no ground, nothing changes at all.
- **Springs keep their flow and their stakes.** Each has the flow that was last chosen, goes only
  when it's stopped or with its mountain, and moves only as a brush lifts. It keeps its route until
  it's led again, and a waiting stake stands until there's water.
- **Work comes back exactly.** Bringing it back puts out the chain, lifts the brush, and leaves the
  camera and the hour alone. A saved file holds all of the work, and gives just that if it's
  accepted, with at most six springs and a flow that the slider has. Between steps, Undo and Redo
  always give back what was recorded. Recording a step keeps at least the last 20, and leaves
  nothing to redo. A move of the slider is recorded as it ends, unless it has left every field and
  waiting stake.
- **The figures are the hillside's,** in the heading and on a card. The fields that are chosen to be
  lit are just the touched field's chain, and the thread of light's course crosses no wild ground.

Apart from finding that course, the proofs are about calls that return. An index, a sum or a
`require` that isn't proved safe is checked on each call, and would panic.

## What is only tested

The other rules are only tested. `stet test` takes up to half an hour, since it draws in software.

- The proofs would hold if the builders built nothing. Tests show that they follow the contours and
  the stakes and use the water, and check where a spring may be marked and when stakes begin to
  wait.
- Which fields stay when water is short, and what counts as a step, are compared with plain models
  on drawn sessions. Those sessions also look for a panic. Only tests show that every step is
  recorded, that 30 are kept, and that no stake goes just after an unrecorded move of the slider.
- Page tests check which command a mouse, finger or key sends, what's under a tap, and what a brush
  touches. They also read the notices and figures, and try the layout at 14 sizes of window.
- All of keeping is only tested, and so is Open's choice of files. It should accept every one that
  Save wrote, and refuse those that are damaged or beyond the other limits.
- The picture is tested by its pixels. It has only been run on Chromium's software GPU, with
  simulated fingers, so its frame rate on a real one is unknown.

## The rules in full

The land is a grid of square meters, with heights in whole millimeters. The picture smooths it into
curves, so a wall may be drawn a meter or so from its cells' edge.

**A spring** can be marked only where it can water a field, and never under the cloud. If a brush
leaves one with nowhere to flow, it moves to such a site close by, or else stays idle with no
notice. It shows until it's stopped, and at the map's edge it's drawn just inside the picture. No
field, house or cloud covers it. Higher ground can, and a tap where it would show still stops it.
Its village needs wild ground.

**Ground is solid at any height.** It carries its trees, and hides the fields, stakes and light
behind it. Touch finds the field that shows, and none from far up a rock's face.

**A spring's own fields come first.** After a stopped spring, a brush or a lower flow, the fields
are settled in two rounds, each oldest first.

1. A field stays as it was if the brush didn't touch it or spoil its walls, whatever fed it has
   stayed and is still higher, and its spring has the water.
2. The other untouched fields may take what's spare, from any spring and by any spillway, and one
   that can't be fed yet is tried again after the rest. They then count as the youngest.

**"Spare the fields"** is one switch for all three brushes, and shows while one is chosen. With it
on, a brush leaves alone every field, even one that's being built, and the cells beside it. It moves
other ground as usual, so a long stroke leaves a rock face, which the builders go round. A stroke
keeps the setting that it began with. The switch is off when the page opens. It's neither work nor a
step, so only you turn it.

**A press belongs to the pointer and the tool that began it.** Only that pointer moves its brush or
sets its stakes, and the brush stays on its ground while the camera moves. A second finger, another
press or choosing a tool ends the stroke or route for good, as one step. If it's a different tool,
letting go then does nothing. A mouse with no button down never ends a press. Two fingers move the
camera with any tool, so the first waits a quarter of a second before it brushes or leads. A tap
made while the GPU is lost takes effect when it returns.

**A stake** is passed when it's reached, or after four fields that don't reach it. A spring that's
following stakes is served before the others, which may build nothing meanwhile. When it can build
no more, what happens depends on whether it has 8,000 liters a day to spare, as the largest field
needs.

- If it has, the stakes ahead are given up. The page says so once for the route, and again if Undo
  brings them back and they're given up again.
- If it hasn't, they wait, though any next ones that stand in its own fields count as reached.
  Waiting stakes hold up no other spring, and they and the words about them show only with the
  Spring tool. They go if their spring is stopped or led again, or with the mountain.
- The wait ends when the spring has 8,000 to spare, or has gained water and can build a field. If a
  field fits the water that was left over, it's built near the first stake, and they wait on.

**Your work** is the ground, which mountain comes next, the springs, the flow, the routes and how
far they've got, and every field in order. When it comes back, its fields show finished, the
builders carry on, a lit chain goes out and no notice is repeated. Undo, Redo and Open leave the
camera, the tool and the hour alone.

**The last 30 steps can be undone,** so Save is the way to keep a mountain for good.

- A step is a stroke, marking or stopping a spring, a lead, a drag of the slider or key presses on
  it under a second apart, New mountain, or Open. Beginning one ends any that's under way.
- Whatever changes nothing isn't a step. A move of the slider that ends where it began is one if it
  has cost a field or a waiting stake, or leaves the builders free to pass one.
- Undo gives the work as it stood just before the step, even after a Redo, so newer fields go. Redo
  gives it as that Undo found it, and a new step leaves nothing to redo.
- Undo during a stroke or a drag ends it and takes it back, or the step before if it changed
  nothing.

**The browser keeps the work** after each step, Undo and Redo, and every 10 seconds while it grows,
but never in the middle of a step. The page opens with it, and with nothing to undo.

1. The tab that made the last step, Undo or Redo is kept, even over newer work in another. Another
   tab's growth is kept only once that tab has gone, and if nothing else has been kept since it
   opened.
2. If keeping fails, the page says so once, and tries again every 10 seconds.
3. A copy that can't be read is set aside before anything takes its place. The page says so, and
   opens as on a first visit.

**A file is opened whole or refused whole,** and is never repaired. A refusal changes nothing. A
file is refused if it isn't ours, fails its checksum, as it will if it's edited by hand, or breaks a
rule or a limit. The limits are six springs, a flow that the slider has, 80 stakes to a route, and
fields of 9 to 800 m² on one contour.

## The code

It's all in site/src, with each module's tests beside it.

- **rules/** has the four rules, in whole numbers. Start with hillside.stet. Other code can only
  propose a field, which the hillside accepts or refuses.
- **land/** makes the mountain and chooses where to build. estate.stet holds what the builders know,
  and its parts in estate/ do the building, leading, changing and saving. site.stet has the places
  to build, route.stet the stakes, and salvage.stet the two rounds. work.stet is the work as plain
  data, which is a saved type, so run `stet accept` after changing it.
- **picture/** draws it, with flat passes and quads. Start with scene.stet. plan.stet turns the
  cells into curves, sight.stet finds what shows at each pixel, and relief.stet says how high land
  is drawn.
- **app.stet** is the page. input.stet turns a press, whose states are in press.stet, into requests.
  session.stet groups those into steps for history.stet, and world.stet carries out their commands.
  pointing.stet finds what's under a tap, and report.stet works out the figures.
- **archive.stet** turns the work into bytes and back, and checks it against limits.stet. files.stet
  saves and opens those, and keeper.stet keeps them in the browser.
- The tests share tabs.tests and pointers.tests to drive the page, and worlds.tests to drive a
  world.

The page uses Stet's look, icons, toasts, shortcuts, uploads' FileButton and extra/gestures. It
leaves out these parts:

- extra/zoomable would stretch the canvas, which the camera draws afresh at any zoom.
- extra/undo would undo a redone step to the work as Redo found it, with the fields grown meanwhile.
- storage's slots and records make every tab follow the last save, and a slot can lose its last
  saves if the browser is killed.
- Tooltips don't reach a finger, so a line above the toolbar explains the tool. Menus aren't needed,
  since every control fits on a phone's toolbar.
