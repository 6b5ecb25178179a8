# cutaway

cutaway is for a tractor technician who needs to see where a buried part, such as a valve, sits
before taking off any panels. You give it the machine's 3D meshes, a place to look from and the name
of the part. It draws the machine with a window cut through to that part, and lists the parts that
it cut. It can also say what has to come off to bring the part into sight, and in what order.

## Try it
Run these from the project's top folder. They build the command, make a sample tractor, and look for
its valve without cutting the fuel line. You need Stet, and Python 3 for the sample.

    stet build -o tmp/cutaway
    python3 examples/tractor.py > tmp/tractor.obj
    tmp/cutaway tmp/tractor.obj --find valve --uncuttable fuel-line --steps \
      --eye 2.6,-4.2,2.5 --look-at 0.3,0,1.05 -o tmp/valve.png

The last command writes the picture to tmp/valve.png, and prints this, with tabs between the fields:

    cut	46250	hood
    sight	6962	0	valve
    step	1	6962	0	hood
    step	2	6962	75	heat-shield
    step	3	1519	97	fuel-line
    step	4	169	100	oil-pipes

So the window goes through the hood, and none of the valve is in sight to begin with. Once the hood
and the heat shield are off, 75% of it is. The fuel line and the oil pipes hide the rest.

## Using it
### The meshes and the view
Give as many OBJ or STL files as you like. Every part in them has to be closed. An OBJ names its
parts by `o` lines, or by `g` lines if it has none. An STL is one part, which is named for its file.
An OBJ is refused as cut short if no `f`, `l`, `p` or `curv` follows its last `v`.

`--find` names the part to show, which this page calls the chosen part. The view is from `--eye`,
toward that part unless you give `--look-at`. z is up unless you give `--up`. `--help` lists the other
options, which set the field of view, the window's taper and the picture's size.

### The picture
The chosen part is amber. The window is a funnel that widens from that part toward you, and whatever
lies in front of the funnel is cut away. Cut walls are hatched in red, and the opening has a red
outline.

`--uncuttable PART` keeps a part from being cut, and may be repeated. Such a part is a faint outline
if it blocks the view, and solid if it doesn't. Its border is dashed where it's behind what the picture
shows. If less than a quarter of that border shows, because the rest is on black lines or between
dashes, the chosen part is also shaded wherever that part is in front of it.

`-o` names the picture, which is a PNG. It replaces any file of that name, but the name can't be an
input's. Nor can it end in .obj or .stl, in any case, even if there's no such file.

### The list
The list has a line for each part that lost visible pixels. The line has `cut` or `outlined`, the
pixels that the part lost, and its name. In the example, only the hood could be seen before the cut,
so it's the only part listed. `--list-hidden` adds the parts that are cut or outlined behind others,
each with 0 pixels. What's seen through an outline is visible, so with `--uncuttable hood` the heat
shield is listed as cut.

### What has to come off
`--steps` adds the `sight` and `step` lines. The `sight` line has the pixels of the chosen part, and
the percent of them in sight with nothing removed. Each part in front of it has a `step` line, with
its step, the pixels that it hides, and the percent in sight once that whole step is done. Percents
are rounded down. `--uncuttable` and `--taper` never change the steps.

A part comes off before any that it covers, which it does if it's clearly nearer at a pixel that both
hide. Parts that cover each other, even around a ring, share a step. Of the steps that could go next,
the one with the part that hides the most goes first. On a tie, it's the one with the part that was
given first.

In the picture, each of those parts gets a balloon with its step's number, near the opening and
outside it if there's room. Its line ends on the part's surface, wall or faint outline, or on its
shading if it has any. If the picture doesn't show the part, the line is dashed, and ends where the
part was.

`--steps` may print two warnings on standard error, and neither changes the exit code. If a corner of
the chosen part is outside the picture or behind the eye, it warns that the steps count only what's in
the picture. If there's no room for all the balloons, later steps go without, and it says how many
parts have none.

### Parts that are already off
`--without PATTERN` leaves out every part whose name matches, and may be repeated. The picture, the
list, the steps and the balloons are then those of the machine that remains. With `--without hood`
added, the example prints this:

    cut	31598	heat-shield
    cut	598	air-filter
    outlined	1072	fuel-line
    sight	6962	0	valve
    step	1	6962	75	heat-shield
    step	2	1519	97	fuel-line
    step	3	169	100	oil-pipes

In a pattern, `*` stands for any run of characters, or none. Every other character stands for itself,
case matters, and the whole name has to match. **A `*` needs quotes in a shell:** `--without 'bolt-*'`
leaves out bolt-1, and not eye-bolt-3. A pattern that matches no part is refused.

- The chosen part always stays, with no message, so `--find bolt-7 --without 'bolt-*'` leaves out the
  other bolts.
- The parts that remain keep their order, colors and hatching.
- The eye may be inside a part that's left out, and `--uncuttable` may name one, which does nothing.
- A part that's left out is still read and checked, so it has to be closed.

### Exit codes
- It exits with 1 if a mesh, a part's name, a pattern or the view can't be used.
- It exits with 2 for a wrong option, a name that the picture can't have, or a file that can't be read.
- It exits with 3 if the output can't be written. A closed pipe ends it by SIGPIPE.

## Limits
### What it can miss
- **The steps go by line of sight, within the picture, and know nothing of fasteners.**
- A cable that's thinner than a pixel can be missing from the picture and the steps, with no warning.
  A larger picture helps, and it can be up to 8192 pixels each way.
- A balloon's line to a thin liner can end on the opening's red outline, which hides the liner.
- Balloons are placed one at a time, so some may go without where a cleverer layout would fit them.

### What it can misread
- A byte order mark before an `o` line in mid-file merges that part into the one before, with no
  warning. So does naming a part by `g` in a file that has `o` lines. Joining OBJ files can cause
  either, so give them as separate files.
- An OBJ that was cut between two parts can't be told from a whole one. Nor can one where what's left
  of the last part is closed, as it is between two shells.
- A face that crosses itself, such as a bow tie, can be accepted, and drawn with a false shape.
- A small tilted face that touches itself can be refused as crossing itself, if the file has few
  digits. Export it with more.
- Where a shell overlaps an inside-out one of the same part, the part looks hollow and has no wall.

### What it can overwrite
- `-o` replaces a mesh that isn't an input if that has another ending than .obj or .stl, or if the
  picture's name is a link to it.

### Time and memory
These times are rough, and are for four cores.
- The example takes about 0.2 s. Four million triangles take about 1.5 s and 0.5 GB.
- The largest picture takes about 3 s and 2.1 GB, or 7 s and 3.3 GB if an outlined grille fills it.
- `--steps` adds a few seconds to the largest picture. Beyond that, it takes time by the pixels that
  the parts hide, added up. A run with 4,000 scattered parts takes 2 s. With 5,000 sheets that each
  hide 170,000 pixels it takes 7 s, or 15 s with 3,000 that all cross each other.
- A concave face that doesn't touch or cross itself takes time by the square of its corners at worst.
  That's about a second for 20,000, or five if it's so thin that it has next to no area. A face of
  that size that touches itself usually takes about three seconds, but has no such bound.

## What's proved
A rule that's proved has been shown by the compiler to hold for every input, and not just for those
that a test tries.

The proofs start from the pixels that each face covers, and its depth at each, with the chosen part
moved a hair nearer. That's what "silhouette" and "in front" mean here. They end once it's worked out
what each pixel shows, and what's in the list, the steps and the balloons. **Turning that into colors,
lines and text is only tested,** except where a color is named below. Passing on the right options,
and refusing a view, are only tested too.
- **The chosen part** is never cut. The picture is a shade of amber at every pixel of its silhouette,
  and nowhere else. The dark brown of a line that crosses it counts as such a shade. That balloons
  stay off it is only tested.
- **The cut** drops just those surfaces of cuttable parts that are in front of the funnel. Each pixel
  shows the nearest of what's left, or the background if nothing is.
- **A wall** is capped just where the funnel is inside a cuttable part. "Inside" goes by which way the
  faces point, so there's no wall where a shell overlaps an inside-out one of the same part.
- **The funnel** is deep enough to uncover all of the chosen part, and never goes behind the deepest
  point that's seen of it. Nor does it go outside the cones that spread from that part's pixels. That
  the window widens at all, and as `--taper` asks, is only tested.
- **An uncuttable part** is never cut or capped. If it's in front of the chosen part at any pixel,
  it counts as outlined, and no pixel shows its surface. If not, it's solid and loses no pixel. That
  an outlined one shows a quarter of its border, or shades the chosen part, is only tested.
- **The color for an outlined part's line** is clearly darker than what's under it, unless that's a
  black line, and is at least half as bright. The color for hatching is darker than its wall's. That
  a border stands out where it crosses another part's shading is only tested.
- **The list** has exactly the parts that lost a pixel, once each, in the order given and with the
  right counts. An outlined part loses the pixels where it was the nearest part. A cut part loses
  those where it could be seen, even through an outlined part, and that surface is gone. The hidden
  parts are exactly the others that are cut or outlined.
- **The steps** name exactly the parts that hide the chosen one in the picture, once each, in order of
  their numbers. That no part comes off before one that covers it is checked at every pixel on every
  run, and the check is proved to miss nothing. Which parts share a step is only tested, and so is
  how much nearer a part has to be to cover another.
- **Balloons** go to the parts in the order of the steps, and only the last parts go without. Each
  has its own step's number. An unbroken line to a part that isn't outlined is aimed at that part's
  surface or wall. Where the other lines end, and how many parts get a balloon, is only tested.
- **`--without`** leaves out just the parts that a pattern matches, and never the chosen one. The rest
  keep their shapes and their order. A part that's left out isn't shown, cut, outlined or in the way,
  and loses no pixel. A pattern is refused just if it matches no part. Which names a pattern matches
  is only tested.
- **Every mesh** that's drawn is closed: each edge is used as often one way as the other. That it's
  the mesh that the file gives is only tested.
- **No file is written** but the picture, and never under a name that ends in .obj or .stl. It's
  never one of the meshes given as input, unless another program moves files during the run.

The exact terms are in src/picture_rules.stet, the spec functions of src/projection.stet, and
`layer_of` in src/band.stet. Indexes and arithmetic that the compiler couldn't prove safe are checked
at run time, and the proofs say nothing about a run that stops at one of those checks.

## What's only tested
- **Projecting, clipping and rasterizing** are compared with slower models. The rasterizer is compared
  with a test of each pixel. The whole renderer and both printed lists are compared with a ray caster,
  on 750 random machines of boxes. Those have turned boxes, hollow ones, square tubes and flush faces,
  seen from any side. Curved parts are only tried on the sample tractor.
- **The window's width** is compared with true cones of the angle that `--taper` asks for. Its radius
  may be up to 0.5% short.
- **The lines** are checked in several ways. The ray caster checks that each outlined part has a border
  all around it, and where that's hidden. Dashes are measured on rings, on lines at every degree and
  on the sample. The opening's outline is checked for gaps on random pictures. It, creases and hatching
  are also compared with small pictures that are written out in the tests.
- **Shading** is tried on 300 lined panels. The painted picture is compared with the one that has no
  liner, for how much of its border shows, what's shaded and where its balloon points.
- **The steps' text** is compared with the ray caster's on the same 750 machines. That covers which
  parts share a number, which goes next, the counts and the percents. What covers what is compared
  with a test of every pair, on stacks of tiles that are nearly flush. The warning that the part runs
  out of the picture is tried on 100 valves, with corners on both sides of its edge.
- **Balloons** are placed on random machines. They have to be inside the picture, to be off the chosen
  part, each other and each other's lines, and to point at the right parts. The sample gets all of its
  balloons from 30 sides.
- **Patterns** are compared with a plain search, on every short pattern and name from a few characters.
  On 40 random machines, `--without` gives the same text as deleting those parts from the file, and
  the same PNG as moving them behind the eye.
- **Splitting faces into triangles** is tried on random plates with holes, outlines that touch
  themselves and ragged sheets, which have to keep just their own shape. Seven kinds of winding face,
  of up to 20,000 corners, have to be drawn within a time limit.
- **Refusing a file that's cut short** is tried on an OBJ of three parts, which is cut at every byte.
- **The rest** has ordinary tests too. That's reading files and options, joining points, accepting a
  closed mesh, refusing a view, lighting, the PNG and the list's text.

## Working on it
`stet test` runs the tests, and `stet prove` proves the claims. Before a change lands, it has to pass
`stet prove --thorough` and `stet test --thorough --scripts`. NOTES.md has the rules that must always
hold, and the finer ones that this page leaves out.

Each module in src/ begins by saying what it's for. A run goes through them in this order:
1. main.stet reads the options, and machine.stet reads the parts by way of obj.stet and stl.stet.
2. projection.stet puts the parts on the screen, and funnel.stet spreads the chosen one's depth.
3. cutaway.stet works out what each pixel shows, and tracing.stet adds the outlined parts.
4. paint.stet colors the pixels, and losses.stet makes the list.
5. With `--steps`, steps.stet orders the parts, and targets.stet and layout.stet place their balloons.
6. png.stet encodes the picture, and main.stet saves it.

A module's tests are beside it, and src/shapes.tests has the shapes that they share. The tests of the
whole command are in src/main.tests and src/command/, and the scripts in test/ run the built program.
