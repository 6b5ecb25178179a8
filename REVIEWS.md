# Reviews

## 2027-01-09, at ba9109f
One bug was found, and it's one of speed.

### Bug: a corrugated face takes minutes
The input is a thin corrugated sheet, such as a radiator's fin, whose two ends are one face each.
They neither touch nor cross themselves. Save this as tmp/fin.py:

    import math, sys
    h = int(sys.argv[1]) // 2
    wave = [(2 * i / h - 1, .05 * math.sin(i * math.pi / 10)) for i in range(h)]
    def prism(name, ring, y0, y1):
        n = len(ring)
        print("o", name)
        for y in y0, y1:
            for x, z in ring: print("v %.6f %.6f %.6f" % (x, y, z))
        print("f", *range(-2 * n, -n)); print("f", *range(-1, -n - 1, -1))
        for i in range(n): j = (i + 1) % n; print("f", j - 2 * n, i - 2 * n, i - n, j - n)
    prism("valve", [(-.2, -.2), (.2, -.2), (.2, .2), (-.2, .2)], 1, 1.4)
    prism("fin", wave + [(x, z + .002) for x, z in wave[::-1]], 0, .1)

Then run these, for a file of 2 MB with 500 waves and 20,000 corners to a face:

    python3 tmp/fin.py 20000 > tmp/fin.obj
    tmp/cutaway tmp/fin.obj --find valve --eye 0,-4,0.3 -o tmp/fin.png

- **The right answer** is `cut 24635 fin` in a second or two. README.md says that a concave face takes
  time by the square of its corners, and about a second for 20,000. A spiral, a gear, a comb and a
  perforated plate of that size do. The same fin with its ends given as quads takes 0.1 s.
- **The program** gave that list after 1 min 49 s. The time grows about as the cube: 1.1 s for 4,000
  corners, and 7.9 s for 8,000. A zigzag sheet is slower still, at 3.4 s for 4,000.

### For the owner to decide
None of these is counted as a bug, but each could hurt a user. "The example" is README.md's.
1. **A forgotten picture name destroys a mesh.** With `-o parts/*.stl`, the shell makes the first mesh
   the output. parts/hood.stl was replaced by a PNG, with exit code 0. Rule 7 protects only the meshes
   that are given as input. Should an output that ends in .obj or .stl be refused?
2. **An OBJ that's cut short among a part's points is accepted.** The example, on the first 2,490
   lines of the sample, gives steps that reach 100% with no fuel line, and no warning. That's with
   `--uncuttable` dropped. Of 300 random cuts, 48 were accepted. Should a last part that has points
   and nothing else be refused?
3. **The steps don't warn when the chosen part runs out of the picture.** The example with `--fov 10
   --look-at 0.78,-0.16,0.6` reaches 100% and never names the fuel line, which hides 22% of the valve.
   README.md does say "within the picture". Should standard error say so too?
4. **A mirrored shell makes a solid part look hollow.** Take a lid of two overlapping boxes, and
   reverse the faces of one. It's accepted, and the cut has no wall where they overlap. NOTES.md
   allows a part that's inside out, or of shells that overlap, and doesn't speak of both at once.
5. **Small sound faces can be refused as crossing themselves.** Of 285 tilted plates that touch
   themselves, 1 or 4 cm wide and written in meters to six places, 6 were refused. That rounding is
   over NOTES.md's 1/65,536 of a face. None of 20 cm or more was refused.
6. **`--find valve --without valve` draws the valve,** with no message. NOTES.md asks about this.

### What was tried, with nothing found
- 586 views of the sample against a separate ray caster with true cones, with random parts chosen,
  uncuttable and left out. Hidden pixels agreed to 1, and lost pixels to 2% plus 6.
- 16,000 runs with `--steps` at odd sizes, angles and eyes, and 1,500 stacks of nearly flush sheets.
  None panicked. About half of the 16,000 were refused for their view.
- 1,500 tilted and rounded plates with holes. Each that was accepted had the right shape.
- Names and patterns with `\`, `?`, `[`, `*`, spaces and accents, overlapping patterns, 5,000 stars,
  and an eye inside a part that's left out.
- Both kinds of STL cut short at every byte, doubled and padded. The same mesh twice, a mesh from a
  pipe, the output linked to a mesh, a full disk, and a PNG as a mesh.
- Scales from 1e-100 to 1e37, 100,000 parts (2.5 s), and 2,000 outlined parts at 8192 by 8192 (4 s).
