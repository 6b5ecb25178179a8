# cutaway

Shows where a buried part sits, by cutting a tapered window through the parts in front of it. It
renders that part's depth, spreads it into a funnel, and drops whatever lies in front of the funnel.
It writes a PNG, and prints the parts that lost visible pixels.

    stet build -o tmp/cutaway
    python3 examples/tractor.py > tmp/tractor.obj
    tmp/cutaway tmp/tractor.obj --find valve --uncuttable fuel-line \
      --eye 2.6,-4.2,2.5 --look-at 0.3,0,1.05 -o tmp/valve.png

In the picture, the chosen part is amber, cut walls are hatched in red, and the opening has a red
outline. An uncuttable part is a faint outline if it blocks the view, and solid if it doesn't.

The list has a line for each part, with tabs between `cut` or `outlined`, the pixels that it lost,
and its name. Here only the hood could be seen before, so the list is `cut 46250 hood`. Add
`--list-hidden` to get the parts that are cut or outlined behind it too, each with 0 pixels.

- **Meshes** are OBJ or STL files, as many as you like, and every part has to be closed. An OBJ
  names its parts by `o` lines, or by `g` lines if it has none. An STL is one part, named for its file.
- **The view** is from `--eye`, toward the part unless you give `--look-at`. z is up unless you give
  `--up`. `--help` has the field of view, the funnel's taper and the picture's size.
- **Exit codes:** 1 if a mesh, a name or the view can't be used, 2 for a wrong option or a file that
  can't be read, and 3 if the output can't be written.

On four cores, the example takes under 0.1 s. Four million triangles take 0.6 s and 0.5 GB, and the
largest picture, of 8192 by 8192 pixels, takes 1.5 s and 2 GB.

## What's proved
- On the chosen part's silhouette, the funnel is never in front of its depth image.
- At a pixel, a surface is cut just if its part is cuttable and it's in front of the funnel. No cap,
  cuttable part or outlined part can replace a surface that's at or in front of the funnel.
- The color that's picked for a pixel is amber just if it shows the chosen part, whatever lines are
  drawn over it.
- Given which part lost each pixel, the list that's worked out has exactly those parts, with the
  right counts.

## What's only tested
The steps between those rules are only tested, so the spec's promises about a whole picture are too.
- What each pixel shows, where the caps are, which parts block the view and which part lost each
  pixel are compared with a ray caster, on random machines made of boxes.
- The rasterizer is compared with a test of each pixel, and the funnel with true cones. Its radius
  may be up to 0.5% short.
- The readers, the check that a mesh is closed, the outlines, the PNG, the printed list, and the
  refusal to overwrite a mesh have tests of their own.

Indexes and arithmetic that the compiler couldn't prove safe are checked at run time.
