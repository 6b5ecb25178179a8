# Notes

## Rules that must always hold
1. The chosen part is never cut, and every pixel of its silhouette shows it.
2. Only what lies in front of the funnel is cut away. Everything else is drawn.
3. A cut part looks solid: its wall is capped just where the funnel passes through it.
4. An uncuttable part is never cut. If it's in front of the chosen part at one pixel or more, all of
   it is a faint outline, which shows at least a quarter of its border or else shades the chosen
   part. Otherwise it's solid, even inside the funnel.
5. The list names exactly the parts that lost visible pixels, and what's seen through an outline is
   visible.
6. A mesh that's open or can't be parsed is refused with a reason, and not drawn.
7. The picture never overwrites an input, or a file that `-o` names as an OBJ or STL.
8. A face that doesn't cross itself is drawn with just the shape that the file gives.
9. The steps name exactly the parts that hide the chosen one, once each.
10. No part comes off before one that covers it. Parts that cover each other share a step.
11. A balloon never hides the chosen part, and an unbroken line never points at the wrong part.
12. A part that's left out leaves no trace in the picture, the list or the steps.
13. A part that no pattern matches is never left out.

## Other rules that a user would notice
### Meshes
- A part is closed if each edge is used as often one way as the other, once points at exactly the
  same place are joined. It may be inside out, or made of shells that overlap.
- A face may be concave, may reach holes by doubled edges, and may touch itself anywhere. A corner
  that misses an edge by a file's rounding, up to about 1/65,536 of the face's size, only touches it.
  A face crosses itself if two edges cross away from any corner, or if it goes around some place
  twice or the wrong way. Such a face is refused only if no split into triangles is found.
- An OBJ with a free-form surface, or that calls another file, is refused. Points, lines and curves
  are passed over.
- In an OBJ, just a `v` or `f` line can be wrapped. If its last character is a backslash that isn't
  in a comment, it goes on in the next line, if there is one, as if after a space.
- An error in an OBJ gives the line where its statement began. If that's a point which can't be read,
  and the file is cut short, the message says both.
- A name that comes again in one OBJ file continues its part. The same name in two files is refused.

### What's in front
- Pixels aren't antialiased, so each shows one part. A chosen part that covers none is refused.
- An eye that's inside a part is refused. So is one with a surface in view at under 1/65,536 of the
  depth of the chosen part's far end.
- The chosen part counts as 1/64 of a pixel's width nearer than it is, and at least a four-millionth
  of its depth, so a part that only touches it is never in front of it. To dash a border, it has to
  be that much nearer than the border. To cover a part, another has to be that much nearer too.
- Of the other parts, the one that was given first wins a tie. It has the wall where two cut parts
  overlap. It's the visible one where two surfaces are exactly flush, so it's the one that can lose
  the pixel. If a file's rounding leaves one a hair in front, there's no tie.

### The picture
- The funnel starts at the chosen part's front surface. Its taper is measured from the deepest point
  of that surface, as if that were in the middle of the picture. It's wider from nearer points.
- The opening's outline goes around the pixels where the front surface was cut away, but never over
  the chosen part. Where the opening ends at that part's edge, the outline goes just outside it.
- An outlined part's lines cross the chosen part. Its creases are hidden by what's in front of them,
  but its border goes over any part, and along the picture's edge where it runs out of view. The
  border is dashed just where the picture shows a nearer surface or wall, so it's unbroken over a
  flush surface or another outlined part. Dashes and gaps are each about 6 pixels along the line, or
  8 on a diagonal, at any size of picture. Borders that touch share their dashes, and one may be
  shorter or longer where they meet.
- Shading is as dark as a faint line, however many parts add to it. The border of a part that doesn't
  shade is darker where it crosses the shading. Other faint lines blend into it.

### Balloons
- Balloons are placed in the order of the `step` lines. The first part with no room, and all after
  it, go without, so a shared step may have only some of its balloons.
- A balloon is at most 15 times a digit's height from the opening, which is 300 pixels at the default
  size. Beyond that there's "no room", even if the picture's corners are empty. The chosen part counts
  as part of the opening here, even if nothing is cut.
- An unbroken line ends in a dot. A dashed one always shows a gap, and ends on a pixel of the chosen
  part that its own part hid. A line ends clear of black lines, the opening's outline and other parts'
  faint lines if it can. Lines may cross each other, but seldom do unless it's crowded.

### Options and messages
- Coordinates are from -1e38 to 1e38, the field of view from 1 to 150 degrees, and the taper from 1
  to 80 degrees.
- The list and the steps go to standard output, even if the picture is sent there too.
- A corner that's just on the picture's edge is in it. The warning that the part runs out of the
  picture comes before the line about balloons.
- A pattern that matches only the part to find isn't refused. Of several patterns that match no part,
  the message names the first.
