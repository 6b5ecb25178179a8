# cutaway

Shows where a buried part sits, by cutting a tapered window through the parts in front of it. It
renders that part's depth, spreads it into a funnel, and drops whatever lies in front of the funnel.
It writes a PNG, and prints the parts that lost visible pixels. With `--steps`, it also says what has
to come off, in order, and numbers those parts in the picture.

    stet build -o tmp/cutaway
    python3 examples/tractor.py > tmp/tractor.obj
    tmp/cutaway tmp/tractor.obj --find valve --uncuttable fuel-line \
      --eye 2.6,-4.2,2.5 --look-at 0.3,0,1.05 -o tmp/valve.png

In the picture, the chosen part is amber, cut walls are hatched in red, and the opening has a red
outline. An uncuttable part is a faint outline if it blocks the view, and solid if it doesn't. Its
border is dashed where it's behind what the picture shows. If less than a quarter of that border
shows, because the rest is on black lines or between dashes, the chosen part is also shaded wherever
that part is in front of it.

The list has a line for each part, with tabs between `cut` or `outlined`, the pixels that it lost,
and its name. Here only the hood could be seen before, so the list is `cut 46250 hood`. Add
`--list-hidden` to get the parts that are cut or outlined behind it too, each with 0 pixels. What's
seen through an outline is visible, so with `--uncuttable hood` the heat shield is listed as cut.

- **Meshes** are OBJ or STL files, as many as you like, and every part has to be closed. An OBJ
  names its parts by `o` lines, or by `g` lines if it has none. An STL is one part, named for its file.
- **An OBJ is cut short,** and refused, if no `f`, `l`, `p` or `curv` follows its last `v`. A file that
  was cut between two parts can't be told from a whole one. Nor can one where what's left of the last
  part is closed, as it is between two shells.
- **The view** is from `--eye`, toward the part unless you give `--look-at`. z is up unless you give
  `--up`. `--help` has the field of view, the funnel's taper and the picture's size.
- **The picture's name** can't end in .obj or .stl, in any case, even if there's no such file. That's
  a wrong option, as is naming an input. Any other file is replaced, even a mesh with another ending,
  or one that the name is a link to.
- **Exit codes:** 1 if a mesh, a name, a pattern or the view can't be used, 2 for a wrong option or a
  file that can't be read, and 3 if the output can't be written. A closed pipe ends it by SIGPIPE.

On four cores, the example takes under 0.1 s. Four million triangles take 0.6 s and 0.5 GB, and the
largest picture, of 8192 by 8192 pixels, takes 1.5 to 3 s and 2.1 GB, or 7 s and 3.3 GB if an
outlined grille fills it. A concave face that doesn't touch or cross itself takes time by the square
of its corners at worst: about a second for 20,000, or five if it's so thin that it has next to no
area. One that touches itself usually takes about three.

## What has to come off
With `--steps`, the example prints these after its list, with tabs between the fields:

    sight    6962    0  valve
    step  1  6962    0  hood
    step  2  6962   75  heat-shield
    step  3  1519   97  fuel-line
    step  4   169  100  oil-pipes

`sight` has the pixels of the chosen part, and the percent of them in sight with nothing removed.
Each part in front of it has a `step` line, with its step, the pixels that it hides, and the percent
in sight once that whole step is done. Percents are rounded down.

**The steps go by line of sight, within the picture, and know nothing of fasteners.** `--uncuttable`
and `--taper` never change them. A part comes off before any that it covers, which it does if it's
clearly nearer at a pixel that both hide. Parts that cover each other, even around a ring, share a
step. Of the steps that could go next, the one with the part that hides the most goes first, or on a
tie, the one with the part that was given first.

Each of those parts gets a balloon with its step's number, near the opening and outside it if there's
room. Its line ends on the part's surface, wall or faint outline, or on its shading if it has any. If
the picture doesn't show the part, the line is dashed, and ends where the part was. If there's no room
for all the balloons, later steps go without, a line on standard error says how many parts have none,
and the exit code is 0.

If a corner of the chosen part is outside the picture or behind the eye, a line on standard error says
that it runs out of the picture, and that the steps count only what's in it. The exit code is still 0.

`--steps` adds about 0.1 s to the example, and 1.5 s to the largest picture. Beyond that, it takes
time by the pixels that the parts hide, added up. A run with 4,000 scattered parts takes 2 s. With
5,000 sheets that each hide 170,000 pixels it takes 7 s, or 15 s with 3,000 that all cross each other.

## Parts that are already off
`--without PATTERN` leaves out every part whose name matches, and may be repeated. The picture, the
list, the steps and the balloons are then those of the machine that remains. With
`--steps --without hood`, the example prints these after its list:

    sight    6962    0  valve
    step  1  6962   75  heat-shield
    step  2  1519   97  fuel-line
    step  3   169  100  oil-pipes

In a pattern, `*` stands for any run of characters, or none. Every other character stands for itself,
case matters, and the whole name has to match. **A `*` needs quotes in a shell:** `--without 'bolt-*'`
leaves out bolt-1, and not eye-bolt-3. A pattern that matches no part is refused, with exit code 1.

- The part to find always stays, with no message, so `--find bolt-7 --without 'bolt-*'` leaves out the
  other bolts.
- The parts that remain keep their order, colors and hatching.
- The eye may be inside a part that's left out, and `--uncuttable` may name one, which does nothing.
- A part that's left out is still read and checked, so it has to be closed.

## What's proved
The proofs start from the pixels that each face covers, and its depth at each, with the chosen part
moved a hair nearer. That's what "silhouette" and "in front" mean here. They end once it's worked out
what each pixel shows, and what's in the list, the steps and the balloons. **Turning that into colors,
lines and text is only tested,** except where a color is named below. Passing on the right options,
and refusing a view, are only tested too.
- **The chosen part** is never cut. The picture is a shade of amber at every pixel of its silhouette,
  and nowhere else. The dark brown of a line that crosses it counts as such a shade. That balloons
  stay off it is only tested.
- **The cut** drops just those surfaces of cuttable parts that are in front of the funnel. Each pixel
  shows the nearest of what's left, or the background if nothing is.
- **A wall** is capped just where the funnel is inside a cuttable part. "Inside" goes by which way the
  faces point, so there's no wall where a shell overlaps an inside-out one of the same part.
- **The funnel** is deep enough to uncover all of the chosen part, and never goes behind the deepest
  point that's seen of it. Nor does it go outside the cones that spread from that part's pixels. That
  the window widens at all, and as `--taper` asks, is only tested.
- **An uncuttable part** is never cut or capped. If it's in front of the chosen part at any pixel,
  it counts as outlined, and no pixel shows its surface. If not, it's solid and loses no pixel. That
  an outlined one shows a quarter of its border, or shades the chosen part, is only tested.
- **The color for an outlined part's line** is clearly darker than what's under it, unless that's a
  black line, and is at least half as bright. The color for hatching is darker than its wall's. That
  a border stands out where it crosses another part's shading is only tested.
- **The list** has exactly the parts that lost a pixel, once each, in the order given and with the
  right counts. An outlined part loses the pixels where it was the nearest part. A cut part loses
  those where it could be seen, even through an outlined part, and that surface is gone. The hidden
  parts are exactly the others that are cut or outlined.
- **The steps** name exactly the parts that hide the chosen one in the picture, once each, in order of
  their numbers. That no part comes off before one that covers it is checked at every pixel on every
  run, and the check is proved to miss nothing. Which parts share a step is only tested, and so is
  how much nearer a part has to be to cover another.
- **Balloons** go to the parts in the order of the steps, and only the last parts go without. Each
  has its own step's number. An unbroken line to a part that isn't outlined is aimed at that part's
  surface or wall. Where the other lines end, and how many parts get a balloon, is only tested.
- **`--without`** leaves out just the parts that a pattern matches, and never the chosen one. The rest
  keep their shapes and their order. A part that's left out isn't shown, cut, outlined or in the way,
  and loses no pixel. A pattern is refused just if it matches no part. Which names a pattern matches
  is only tested.
- **Every mesh** that's drawn is closed: each edge is used as often one way as the other. That it's
  the mesh that the file gives is only tested.
- **No file is written** but the picture, and never under a name that ends in .obj or .stl. It's
  never one of the meshes given as input, unless another program moves files during the run.

src/picture_rules.stet and `layer_of` in src/band.stet have the exact terms.

## What's only tested
- **Projecting, clipping and rasterizing.** The rasterizer is compared with a test of each pixel. The
  whole renderer and both printed lists are compared with a ray caster, on 750 random machines of
  boxes. Those have turned boxes, hollow ones, square tubes and flush faces, seen from any side.
  Curved parts are only tried on the sample tractor.
- **That the window is as wide as `--taper` asks.** The funnel is compared with true cones. Its radius
  may be up to 0.5% short.
- **Where the lines go.** The ray caster checks that each outlined part has a border all around it,
  and where that's hidden. Dashes are measured on rings, on lines at every degree and on the sample.
  The opening's outline is checked for gaps on random pictures. It, creases and hatching are also
  compared with small pictures that are written out in the tests.
- **When the chosen part is shaded.** On 300 lined panels, the painted picture is compared with the one
  that has no liner, for how much of its border shows, what's shaded and where its balloon points.
- **The rest of the steps:** which share a number, which goes next, the counts and the percents. The
  text is compared with the ray caster's on the same machines, and what covers what with a test of
  every pair, on stacks of tiles that are nearly flush. The warning that the part runs out of the
  picture is tried on 100 valves, with corners on both sides of its edge.
- **Where balloons go.** On random machines, they're inside the picture, off the chosen part, each
  other and each other's lines, and point at the right parts. The sample gets all of its balloons
  from 30 sides. They're placed one at a time, so a cleverer layout might sometimes fit more.
- **The rest of `--without`.** Matching is compared with a plain search, on every short pattern and
  name from a few characters. On 40 random machines, the text is the same as with those parts deleted
  from the file, and the PNG is the same as with them moved behind the eye.
- **Splitting faces into triangles.** Random plates with holes, and random outlines that touch
  themselves, are checked for having just their own shape, and so are ragged sheets. Seven kinds of
  winding face, of up to 20,000 corners, have to be drawn within a time limit.
- **Refusing a file that's cut short.** An OBJ of three parts is cut at every byte.
- **The rest:** reading files and options, joining points, accepting a closed mesh, refusing a view,
  lighting, the PNG and the list's text.

Indexes and arithmetic that the compiler couldn't prove safe are checked at run time, and the proofs
say nothing about a run that stops at one of those checks.
