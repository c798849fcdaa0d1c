# Terraces Follow the Water

Rice terraces grow along the contours of a mountain, in the browser, drawn by WebGPU. Each field is
leveled with its own earth and fed by a spillway from one above it. Steep ground gives thin ribbons,
and gentle ground broad pools. The water mirrors a sky whose day lasts two and a half minutes. On
every second day the rice turns green and then gold, and a village grows up by each spring.

    stet run     # builds it, and serves it at http://127.0.0.1:8080
    stet prove   # proves the rules
    stet test    # runs the tests, which take up to half an hour as they draw in software

| Tool | Key | What it does |
|-|-|-|
| Touch | 1 | Tap a field to light the chain that waters it, and to see its figures. Drag to pan. |
| Spring | 2 | Tap open ground to mark a spring, or a spring to stop it. Drag from one to lead its water along a line of stakes. |
| Raise, Lower, Flatten | 3, 4, 5 | Hold to shape the ground. The fields there are lost, and grow back along the new contours, unless "Spare the fields" is on. |

The slider sets every spring's flow, and New mountain gives a bare one. Scroll or pinch to zoom, or
use the arrows, + and -. With no mouse, Tab to the crosshair, move it with the arrows, and press or
hold Enter.

Undo and Redo have buttons, and the keys Ctrl+Z and Ctrl+Shift+Z, or Cmd on a Mac. The browser keeps
your work from one visit to the next. Save downloads it as a file, and Open takes one.

## The rules

The land is a grid of square meters, with heights in whole millimeters.

**A spring's own fields come first.** After a stopped spring, a dab of a brush or a lower flow, the
fields are settled in two rounds, each oldest first.

1. A field stays, with its land, its spillway and its spring, if the brush didn't touch it or spoil
   its walls, whatever fed it has stayed and is still higher, and its spring has the water for it.
2. The others that the brush spared may take what's still spare, from any spring and by any
   spillway. One that can't be fed yet is tried again after the rest. From then on they count as
   younger than every field of the first round.

**A spring shows until it's stopped,** unless higher ground stands in front of it. No field, house or
cloud covers it, and one at the very edge of the map is drawn just inside the picture. Its village
needs wild ground, so a spring among fields may have none.

**Ground is solid at any height.** It carries its trees, and hides the fields, stakes and light behind
it. A tap with Touch finds the field that shows there, and none from far up a rock's face.

**With "Spare the fields" on, a brush goes round them,** even those that are still being built. Each
keeps its number, land, level, spillway and spring.

- The brush leaves alone the fields' cells, and those that share a side with one, since the walls
  stand on them. It moves every other cell just as it does with the switch off. So a long stroke
  beside the terraces leaves a rock face, which the builders go round as they do any steep ground.
- It's one switch for all three brushes, and shows above the toolbar while one is chosen. A stroke
  keeps the setting that it began with.
- It's off when the page opens. It isn't part of your work, and turning it isn't a step, so Undo,
  Redo, Open and New mountain leave it alone.

**A press belongs to the pointer and the tool that began it.**

- Only that pointer moves its brush or sets its stakes. If the camera moves meanwhile, the brush stays
  on its ground until the pointer next moves.
- A second finger or another press on the picture ends it. A mouse with no button down never does.
- Choosing another tool ends it too, and letting go then does nothing. The stroke or route so far
  stays, as one step.

**Stakes wait for water.** A stake is passed when it's reached, or after four fields that don't reach
it. When a spring can build no more, the stakes still ahead of it wait or are given up.

- With less than 8,000 liters a day to spare, which is what the largest field drinks, they wait. They
  hold up no other spring, and go if theirs is stopped or led again, or with the mountain. They show
  only while the Spring tool is chosen, and the page then says that they're waiting.
- If the water runs out along the way, and the next stakes already stand in that spring's fields,
  those count as reached.
- With 8,000 or more they're given up, and the page says so once for that route.
- The wait ends when the spring has 8,000 to spare, or has gained water and can build a field. The
  builders then go on from the first waiting stake. If they find room for a field with no more water
  than was left over, they build it as near that stake as they can, and the stakes wait on.

**Your work** is the ground, which mountain comes next, the springs, the flow, each route and how far
it has got, and every field in order. However it comes back, its fields show finished and the
builders carry on where they were. A lit chain goes out, and no notice is repeated. Undo, Redo and
Open leave the camera, the tool and the sky's hour alone.

**The last 30 steps can be undone.**

- A step is a brush stroke, marking or stopping a spring, a lead, a drag of the slider or key presses
  on it under a second apart, New mountain, or opening a file. Whatever changes nothing isn't one.
  Beginning a step ends any that's under way.
- A move of the slider that ends at the flow where it began is still a step if it has cost a field or
  a waiting stake, or if it leaves the builders free to pass one.
- Undo gives the work as it stood just before the step began, even after a Redo, so fields grown
  since then go. Redo gives it as it stood just before that Undo. A new step leaves nothing to redo.
- Undo in the middle of a stroke or drag ends it and takes it back. If it had changed nothing, the
  step before it is undone.
- If Undo brings back stakes that hadn't yet been given up, and they're given up again, the page
  says so again.

**The browser keeps the work** after each step, Undo and Redo, and every 10 seconds while it grows,
but never in the middle of a step. The page opens with it, and with nothing to undo.

- The tab that made the last step, Undo or Redo is the one that's kept. Another tab's growth is kept
  only once that tab has gone, and only if nothing else has been kept since it opened.
- If keeping fails, the page says so once, and tries again every 10 seconds.
- A copy that can't be read is set aside before anything takes its place, and the page opens as on a
  first visit and says so.

**A file is opened whole or refused whole.** It's refused if it's damaged, isn't ours, or breaks a
rule or a limit of the world, and nothing then changes. The limits are six springs, a flow that the
slider has, 80 stakes to a route, and fields of 9 to 800 m² that keep to one contour. A file has a
checksum, so one that's edited by hand counts as damaged.

### Limits

- A spring whose stakes are being followed is served before the others, which may build nothing
  meanwhile.
- The wall limit reaches only the next cell, so a field may stand a meter from a much greater drop.
- The last step in any tab is kept, even over newer work in another.
- Taps that are made while the GPU is lost take effect when it returns.
- A spring with nowhere to flow gets no notice.
- New mountain is one of the 30 steps like any other, so Save is the way to keep a mountain.
- A spring that's hidden behind higher ground is still stopped by a tap where it would show.

### Proved

The proofs begin once a press or a key has become a command, and end before anything is drawn. So
which command is sent, which field or spring is under a tap, and the picture are only tested.

Of every hillside that the program can make:

- **Earth cut equals earth filled** in every terrace, to the liter, and its floor is flat to within
  a millimeter. Ground outside the fields is untouched, so terracing never changes how much earth
  the mountain has.
- **No wall is over 3 m,** between a field's cell and any cell that shares a side with it. Wild
  ground a meter farther out may rise or drop by any amount.
- **Water passes only to lower fields.** Each field is fed by a higher spring or by an older, higher
  field, through a spillway that joins the two.
- **Each field is in one piece,** so water never jumps over wild ground.
- **No field is short.** Each takes in 10 liters a day for each square meter, and all that it passes
  on. No spring gives more than its flow, and what its fields don't drink is spare.
- **A new field takes no land or water from an older one.** A plot that the builders propose is
  accepted if it's free, in one piece and joined to a higher spring or field, there's water to spare
  for it, and its floor is within 1.5 m of the original ground under it and beside it. Otherwise it's
  refused, and nothing changes.

Of passing time and every command, apart from Undo, Redo and Open:

- **Every spring has the flow that was last chosen,** even on a new mountain.
- **Only four things can take a field away:** a brush, while it's held with the switch off; stopping
  a spring; turning the flow down below what some spring's fields drink; and a new mountain. Marking
  or leading a spring and turning the flow up leave every field with its land and its water.
- **A stroke that begins by sparing the fields spares them until it's lifted.** Each keeps its number,
  land, level, spillway, spring and water.
- A spring goes only when it's stopped, or with its mountain. Only the lifting of a brush can move one.
- **Each spring keeps its own route** until it's stopped or led again, even if it moves.
- **A waiting stake stands until there's water,** unless its spring is stopped or led again, or the
  mountain goes. The wait can end only if the spring has 8,000 liters a day to spare, or has gained
  water and built with it. That stakes begin to wait when they should, and are taken up again, is
  only tested.

Of each dab that spares the fields:

- **It shapes just the cells that are in no field and beside none,** giving each the height that the
  brush asks for. If that moves no ground, the dab changes nothing at all.

Of each other dab of a brush, stopped spring and change of flow:

- **Every field that remains is an old one,** on the same cells, none of which the brush touched.
- **No other field is lost without need.** One that the brush didn't touch goes only if it can't be
  walled or watered beside those that remain, by any spillway.
- **Stopping a spring takes no field that another was watering.** Each keeps its land, its spillway
  and its spring.
- A spring also keeps all of its fields if the brush stays off them and the cells beside them, or if
  the new flow is enough for them, whatever happens to the other springs.

Of work that's put by and brought back:

- **It comes back exactly,** with every height, spring, stake, field, level and spillway, and the same
  next mountain.
- **A saved file holds all of the work,** and gives just that if it's accepted. That Open accepts
  every file that Save wrote, and a reload every copy that the browser kept, is only tested.
- **Whatever is opened keeps the rules for earth, walls and water,** with at most six springs and a
  flow that the slider has. It's never repaired.
- **Undo and Redo can always bring the work back.** Between steps, Undo gives the work as it stood when
  the last recorded step began, and Redo the work as that Undo found it.
- **A move of the slider is recorded as it ends,** unless every field that it began with is still
  there, and every stake that was waiting still waits. When a move begins and ends, and that no stake
  goes just after one that wasn't recorded, is only tested.
- Recording a step leaves nothing to redo, and keeps at least the last 20. That it keeps 30, and that
  every other step is recorded, including New mountain, a stopped spring and Open, is only tested.
- Bringing work back puts out the chain, lifts the brush, and leaves the camera and the hour alone.

Of what's worked out for the page:

- The heading's figures are the hillside's: its fields, its farmed land, and the share of the
  springs' flow that this land doesn't drink, rounded down.
- So are a card's: its field's area, level, cut, fill, highest wall, what it drinks and passes on,
  and how many fields are above it in its chain.
- The fields chosen to be lit are just those in the touched field's chain, which runs from the spring
  with each feeding the next.
- The thread of light has a course that runs cell by cell from that spring to the field, over no wild
  ground, and finding it can't panic.

### Only tested

- **The rest of the two rounds:** which of a spring's fields stay when it's short of water or a brush
  reaches some of them, who gets what's spare, and their order afterward. On drawn hillsides this is
  compared with a plain model, and no field may lose its water to one that was cut off.
- That a spring is marked only where it can water a field, and never under the cloud. Lifting a
  brush moves a spring that has nowhere to flow to such a site, if there's one close by.
- That fields follow the contours, and that the builders use each spring's water, follow its stakes
  and take up a greater flow. The proofs would hold if they built nothing.
- When a stake is passed or given up, that waiting stakes hold up no other spring, and what the page
  shows and says of them.
- Which cells a brush touches and how far it moves them, and which field or spring is under a tap.
- That the builders take up ground that was shaped round the fields, and that away from them a brush
  does the same with the switch on or off. When the switch shows, and what leaves it alone.
- That the slider, keys, mouse and fingers send the right commands. Two fingers move the camera with
  any tool. The first waits a quarter of a second before it uses a brush or leads a spring, in case
  it's a pinch, and a second finger that comes later ends the stroke or the route for good.
- That a press keeps to its own pointer and tool.
- What counts as a step, Undo in the middle of one, and the builders' pace afterward. Drawn sessions
  are compared with a plain list of worlds.
- That damaged files, and those beyond the other limits, are refused, and that the page doesn't crash
  on one that's accepted.
- All of keeping: when it happens, which tab wins, full storage, and setting a damaged copy aside.
- The toolbar's height, and that no notice or card covers a control, at 14 sizes of window.
- How the figures are rounded, labeled and kept up to date on the page.
- The picture. Tests open the page with a GPU, and look for the sky and its reflection, walls,
  creeping fields, rice, spillways, trees, the spring, the village, egrets, the brush, stakes and a
  lit chain. They look for every spring in drawn crowds and at the map's edges. They check that
  nothing shows through drawn rocks, and that a tap finds each field that shows beside them. The
  picture smooths the grid into curves, so a wall may be drawn a meter or so from its cells' edge. It
  has only been run on Chromium's software GPU, with simulated fingers, so its frame rate on a real
  one hasn't been measured.

### Checked as it runs

Apart from the thread's course, the proofs are about calls that return. An index, a sum or a
`require` that isn't proved safe, such as that a new spring's cell is free, is checked on each call,
and would panic. Drawn sessions of commands look for such a panic.

## The code

It's all in site/src.

- rules/ has a hillside's rules, in whole numbers. Start with hillside.stet. Other code can only
  propose a field, which the hillside accepts or refuses.
- land/ makes the mountain, surveys its contours, and chooses where to build next. estate.stet and
  salvage.stet have the claims about changing the land, and route.stet decides when stakes wait.
  work.stet is the work as plain data.
- picture/ draws it, with flat passes and quads, and no meshes or images. Start with scene.stet.
  plan.stet turns the cells into curves, and sight.stet finds the place that shows at each pixel.
  Trees, stakes and taps go by relief.stet, which says how high the land is drawn.
- world.stet carries out a person's commands, report.stet works out the figures, and app.stet is the
  page. input.stet makes the commands, from a mouse, fingers or crosshair.stet.
- session.stet groups commands into steps for history.stet. archive.stet turns the work into bytes
  and back, and tests it against limits.stet. files.stet saves and opens those, and keeper.stet
  keeps them in the browser. The work is a saved type, so run `stet accept` after changing it.

The page uses Stet's look, icons, toasts, shortcuts, uploads' FileButton and extra/gestures. It leaves
these parts:

- extra/zoomable would stretch the canvas, where the camera draws it afresh at any zoom.
- Tooltips: a line above the toolbar explains the chosen tool to a finger as well as a mouse.
- extra/undo would undo a redone step to the work as Redo found it, with the fields grown meanwhile.
- storage's slots and records make every tab follow the last save, and each tab here has a mountain
  of its own. A slot can also lose its last saves if the browser is killed.
- Menus: Undo, Redo, Save and Open all fit on a phone's toolbar, one tap away.
