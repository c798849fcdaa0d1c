# Terraces Follow the Water

Rice terraces grow along the contours of a mountain, in the browser, drawn by WebGPU. Each field is
leveled with its own earth and fed by a spillway from one above it. Steep ground gives thin ribbons,
and gentle ground broad pools. The water mirrors a sky whose day lasts two and a half minutes. On
every second day the rice turns green and then gold, and a village grows up by each spring.

    stet run     # builds it, and serves it at http://127.0.0.1:8080
    stet prove   # proves the rules
    stet test    # runs the tests, which take a few minutes as they draw in software

| Tool | Key | What it does |
|-|-|-|
| Touch | 1 | Tap a field to light the chain that waters it, and to see its figures. Drag to pan. |
| Spring | 2 | Tap open ground to mark a spring, or a spring to stop it. Drag from one to lead its water along a line of stakes. |
| Raise, Lower, Flatten | 3, 4, 5 | Hold to shape the ground. The fields there are lost, and grow back along the new contours. |

The slider sets every spring's flow, and New mountain gives a bare one. Scroll or pinch to zoom, or
use the arrows, + and -. Nothing is saved.

## The rules

The land is a grid of square meters, with heights in whole millimeters. These rules are **proved**
of every hillside that the program can make:

- **Earth cut equals earth filled** in every terrace, to the liter, and its floor is flat to within
  a millimeter. Ground outside the fields is untouched, so terracing never changes how much earth
  the mountain has.
- **No wall is over 3 m,** between a field's cell and any cell that shares a side with it.
- **Water passes only to lower fields.** Each field is fed by a higher spring or by an older, higher
  field, through a spillway that joins the two.
- **No field is short.** Each takes in 10 liters a day for each square meter, and all that it passes
  on. No spring gives more than its flow.
- **A new field takes no land or water from an older one.** It's refused only if its plot isn't
  free or isn't joined to a source, it isn't lower than that source, the spring has too little to
  spare, or its floor would be more than about half the wall limit from the original ground under
  it or beside it. A refusal changes nothing.
- The list of fields in a chain runs from the spring to the field, each feeding the next.

Shaping the ground, stopping a spring or turning the flow down can take fields away. The program
then makes a new hillside and builds the old fields on it again, oldest first, so those that remain
keep the same rules. Which ones remain is only tested.

These are also **only tested**: that fields follow the contours and are each in one piece, that the
builders use a spring's water and follow its stakes, the figures on the page, and the picture. Tests
open the page with a GPU, and look for the sky and its reflection, walls, creeping fields, rice,
spillways, trees, the spring, the village, egrets, the brush, stakes and a lit chain. The picture
smooths the grid into curves, so a wall may be drawn a meter or so from its cells' edge. It has only
been run on Chromium's software GPU, so its frame rate on a real one hasn't been measured.

## The code

It's all in site/src.

- rules/ has the proved rules, in whole numbers. Start with hillside.stet. Other code can only
  propose a field, which `Hillside.build` accepts or refuses.
- land/ makes the mountain, surveys its contours, and chooses where to build next.
- picture/ draws it, with flat passes and quads, and no meshes or images. Start with scene.stet.
  plan.stet turns the cells into curves.
- world.stet carries out a person's commands, and app.stet is the page.

The page uses Stet's look, icons, toasts, shortcuts and extra/gestures. It leaves extra/zoomable,
which would stretch the canvas where the camera draws it afresh at any zoom, and tooltips, since a
line above the toolbar explains the chosen tool to a finger as well as a mouse.
