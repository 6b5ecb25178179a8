# cutaway

Shows where a buried part sits, by cutting a tapered window through the parts in front of it. It
renders that part's depth, spreads it into a funnel, and drops whatever lies in front of the funnel.
It writes a PNG, and prints the parts that lost visible pixels. With `--steps`, it also says what has
to come off, in order, and numbers those parts in the picture.

    stet build -o tmp/cutaway
    python3 examples/tractor.py > tmp/tractor.obj
    tmp/cutaway tmp/tractor.obj --find valve --uncuttable fuel-line \
      --eye 2.6,-4.2,2.5 --look-at 0.3,0,1.05 -o tmp/valve.png

In the picture, the chosen part is amber, cut walls are hatched in red, and the opening has a red
outline. An uncuttable part is a faint outline if it blocks the view, and solid if it doesn't. Its
border is dashed where it's behind what the picture shows.

The list has a line for each part, with tabs between `cut` or `outlined`, the pixels that it lost,
and its name. Here only the hood could be seen before, so the list is `cut 46250 hood`. Add
`--list-hidden` to get the parts that are cut or outlined behind it too, each with 0 pixels. What's
seen through an outline is visible, so with `--uncuttable hood` the heat shield is listed as cut.

- **Meshes** are OBJ or STL files, as many as you like, and every part has to be closed. An OBJ
  names its parts by `o` lines, or by `g` lines if it has none. An STL is one part, named for its file.
- **The view** is from `--eye`, toward the part unless you give `--look-at`. z is up unless you give
  `--up`. `--help` has the field of view, the funnel's taper and the picture's size.
- **Exit codes:** 1 if a mesh, a name, a pattern or the view can't be used, 2 for a wrong option or a
  file that can't be read, and 3 if the output can't be written. A closed pipe ends it by SIGPIPE.

On four cores, the example takes under 0.1 s. Four million triangles take 0.6 s and 0.5 GB, and the
largest picture, of 8192 by 8192 pixels, takes 1.5 to 3 s and 2.1 GB, or 7 s and 3.3 GB if an
outlined grille fills it. A concave face takes time by the square of its corners: about a second for
20,000, or three if it touches itself.

## What has to come off
With `--steps`, the example prints these after its list, with tabs between the fields:

    sight    6962    0  valve
    step  1  6962    0  hood
    step  2  6962   75  heat-shield
    step  3  1519   97  fuel-line
    step  4   169  100  oil-pipes

`sight` has the pixels of the chosen part, and the percent of them in sight with nothing removed.
Each part in front of it has a `step` line, with its step, the pixels that it hides, and the percent
in sight once that whole step is done. Percents are rounded down.

**The steps go by line of sight, within the picture, and know nothing of fasteners.** `--uncuttable`
and `--taper` never change them. A part comes off before any that it covers, which it does if it's
clearly nearer at a pixel that both hide. Parts that cover each other, even around a ring, share a
step. Of the steps that could go next, the one with the part that hides the most goes first, or on a
tie, the one with the part that was given first.

Each of those parts gets a balloon with its step's number, near the opening and outside it if there's
room. Its line ends on the part's surface, wall or faint outline. If the picture doesn't show the
part, the line is dashed, and ends where the part was. If there's no room for all the balloons, later
steps go without, a line on standard error says how many parts have none, and the exit code is 0.

`--steps` adds about 0.1 s to the example, and 1.5 s to the largest picture. Beyond that, it takes
time by the pixels that the parts hide, added up. A run with 4,000 scattered parts takes 2 s. With
5,000 sheets that each hide 170,000 pixels it takes 7 s, or 15 s with 3,000 that all cross each other.

## Parts that are already off
`--without PATTERN` leaves out every part whose name matches, and may be repeated. The picture, the
list, the steps and the balloons are then those of the machine that remains. With
`--steps --without hood`, the example prints these after its list:

    sight    6962    0  valve
    step  1  6962   75  heat-shield
    step  2  1519   97  fuel-line
    step  3   169  100  oil-pipes

In a pattern, `*` stands for any run of characters, or none. Every other character stands for itself,
case matters, and the whole name has to match. **A `*` needs quotes in a shell:** `--without 'bolt-*'`
leaves out bolt-1, and not eye-bolt-3. A pattern that matches no part is refused, with exit code 1.

- The part to find always stays, so `--find bolt-7 --without 'bolt-*'` leaves out the other bolts.
- The parts that remain keep their order, colors and hatching.
- The eye may be inside a part that's left out, and `--uncuttable` may name one, which does nothing.
- A part that's left out is still read and checked, so it has to be closed.

## What's proved
The proofs about a picture start from the rasterizer's output: the pixels that each face covers, and
its depth at each. That's what "silhouette" and "in front" mean here. They cover every picture that's
drawn, and don't say when a view is refused. src/picture_rules.stet and `layer_of` in src/band.stet
have the exact terms.
- **The chosen part** is never cut. The picture that goes to the PNG writer is amber at every pixel
  of its silhouette and nowhere else, whatever lines or balloons are drawn.
- **The cut** drops just those surfaces of cuttable parts that are in front of the funnel. Each pixel
  shows the nearest of what's left, or the background if nothing is.
- **A wall** is capped just where the funnel is inside a cuttable part, counting the faces by which
  the ray has entered and left it.
- **The funnel** is never in front of the silhouette, or behind its deepest point. Nor is it anywhere
  deeper than the true cones from the silhouette's pixels, given their slope.
- **An uncuttable part** is never cut or capped. If it's in front of the chosen part at any pixel,
  it counts as outlined, and no pixel shows its surface. If not, it's solid and loses no pixel. That
  an outlined one leaves a mark is only tested, and so is that `--uncuttable` marks the right parts.
- **Lines show.** The color that's picked for an outlined part's line is clearly darker than what's
  under it, unless that's ink, and is at least half as bright. Hatching's is darker than its wall's.
- **The list** that's worked out has exactly the parts that lost a pixel, once each, in the order
  given and with the right counts. An outlined part loses a pixel just if the uncut picture shows it
  there. Any other loses it just if the uncut picture would show it there with the outlined parts
  left out, and that surface is gone. The hidden parts are exactly the others that are cut or
  outlined.
- **The steps** that are worked out name exactly the parts that hide the chosen one, once each, and
  are in order of their numbers. That no part comes off before one that covers it is checked at every
  pixel on every run, and it's proved that the check lets no such order by. The size of the margin is
  only tested.
- **Balloons** go to the first of those parts, each with its own step's number. Unless its part is
  outlined, an unbroken line is aimed at a pixel that shows that part's surface or wall. Drawing it
  is only tested, and so are the lines to outlines, the dashed ones, and how many parts get a balloon.
- **Leaving parts out** empties just the parts that a pattern matches, and never the chosen one. The
  rest keep their meshes and their places, and it's refused just if a pattern matches no part. An
  emptied part isn't cut, outlined or in the way, and no pixel shows it or is lost by it. Which names
  a pattern matches is only tested, and so is that the command passes on the right patterns and part.
- **Every mesh** that's drawn is closed: each edge between its joined points is used as often one way
  as the other.
- **No file is written** but the picture, and that only after the system has said of each mesh that
  it's a different file. That doesn't cover a file that another program moves in the meantime.

## What's only tested
- **Projecting, clipping and rasterizing.** The rasterizer is compared with a test of each pixel. The
  whole renderer and both printed lists are compared with a ray caster, on 750 random machines of
  boxes. Those have turned boxes, hollow ones, square tubes and flush faces, seen from any side.
  Curved parts are only tried on the sample tractor.
- **That the window is as wide as `--taper` asks.** The funnel is compared with true cones. Its radius
  may be up to 0.5% short.
- **Where the lines go.** The ray caster checks that each outlined part has a border all around it,
  and where that's hidden. Dashes are measured on rings, on lines at every degree and on the sample.
  The opening's outline is checked for gaps on random pictures. It, creases and hatching are also
  compared with small pictures that are written out in the tests.
- **The rest of the steps:** which share a number, which goes next, the counts and the percents. The
  text is compared with the ray caster's on the same machines, and what covers what with a test of
  every pair, on stacks of tiles that are nearly flush.
- **Where balloons go.** On random machines, they're inside the picture, off the chosen part, each
  other and each other's lines, and point at the right parts. The sample gets all of its balloons
  from 30 sides. They're placed one at a time, so a cleverer layout might sometimes fit more.
- **The rest of `--without`.** Matching is compared with a plain search, on every short pattern and
  name from a few characters. On 40 random machines, the text is the same as with those parts deleted
  from the file, and the PNG is the same as with them moved behind the eye.
- **Splitting faces into triangles.** Random plates with holes, and random outlines that touch
  themselves, are checked for having just their own shape.
- **The rest:** reading files and options, joining points, accepting a closed mesh, refusing a view,
  shading, the PNG and the list's text.

Indexes and arithmetic that the compiler couldn't prove safe are checked at run time, and the proofs
say nothing about a run that stops at one of those checks.
