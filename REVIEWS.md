# Reviews

## 2027-01-09, at ba9109f
One bug was found, and it's one of speed.

### Bug: a corrugated face takes minutes
The input is a thin corrugated sheet, such as a radiator's fin, whose two ends are one face each.
They neither touch nor cross themselves. Save this as tmp/fin.py:

    import math, sys
    h = int(sys.argv[1]) // 2
    wave = [(2 * i / h - 1, .05 * math.sin(i * math.pi / 10)) for i in range(h)]
    def prism(name, ring, y0, y1):
        n = len(ring)
        print("o", name)
        for y in y0, y1:
            for x, z in ring: print("v %.6f %.6f %.6f" % (x, y, z))
        print("f", *range(-2 * n, -n)); print("f", *range(-1, -n - 1, -1))
        for i in range(n): j = (i + 1) % n; print("f", j - 2 * n, i - 2 * n, i - n, j - n)
    prism("valve", [(-.2, -.2), (.2, -.2), (.2, .2), (-.2, .2)], 1, 1.4)
    prism("fin", wave + [(x, z + .002) for x, z in wave[::-1]], 0, .1)

Then run these, for a file of 2 MB with 500 waves and 20,000 corners to a face:

    python3 tmp/fin.py 20000 > tmp/fin.obj
    tmp/cutaway tmp/fin.obj --find valve --eye 0,-4,0.3 -o tmp/fin.png

- **The right answer** is `cut 24635 fin` in a second or two. README.md says that a concave face takes
  time by the square of its corners, and about a second for 20,000. A spiral, a gear, a comb and a
  perforated plate of that size do. The same fin with its ends given as quads takes 0.1 s.
- **The program** gave that list after 1 min 49 s. The time grows about as the cube: 1.1 s for 4,000
  corners, and 7.9 s for 8,000. A zigzag sheet is slower still, at 3.4 s for 4,000.

### For the owner to decide
None of these is counted as a bug, but each could hurt a user. "The example" is README.md's.
1. **A forgotten picture name destroys a mesh.** With `-o parts/*.stl`, the shell makes the first mesh
   the output. parts/hood.stl was replaced by a PNG, with exit code 0. Rule 7 protects only the meshes
   that are given as input. Should an output that ends in .obj or .stl be refused?
2. **An OBJ that's cut short among a part's points is accepted.** The example, on the first 2,490
   lines of the sample, gives steps that reach 100% with no fuel line, and no warning. That's with
   `--uncuttable` dropped. Of 300 random cuts, 48 were accepted. Should a last part that has points
   and nothing else be refused?
3. **The steps don't warn when the chosen part runs out of the picture.** The example with `--fov 10
   --look-at 0.78,-0.16,0.6` reaches 100% and never names the fuel line, which hides 22% of the valve.
   README.md does say "within the picture". Should standard error say so too?
4. **A mirrored shell makes a solid part look hollow.** Take a lid of two overlapping boxes, and
   reverse the faces of one. It's accepted, and the cut has no wall where they overlap. NOTES.md
   allows a part that's inside out, or of shells that overlap, and doesn't speak of both at once.
5. **Small sound faces can be refused as crossing themselves.** Of 285 tilted plates that touch
   themselves, 1 or 4 cm wide and written in meters to six places, 6 were refused. That rounding is
   over NOTES.md's 1/65,536 of a face. None of 20 cm or more was refused.
6. **`--find valve --without valve` draws the valve,** with no message. NOTES.md asks about this.

### What was tried, with nothing found
- 586 views of the sample against a separate ray caster with true cones, with random parts chosen,
  uncuttable and left out. Hidden pixels agreed to 1, and lost pixels to 2% plus 6.
- 16,000 runs with `--steps` at odd sizes, angles and eyes, and 1,500 stacks of nearly flush sheets.
  None panicked. About half of the 16,000 were refused for their view.
- 1,500 tilted and rounded plates with holes. Each that was accepted had the right shape.
- Names and patterns with `\`, `?`, `[`, `*`, spaces and accents, overlapping patterns, 5,000 stars,
  and an eye inside a part that's left out.
- Both kinds of STL cut short at every byte, doubled and padded. The same mesh twice, a mesh from a
  pipe, the output linked to a mesh, a full disk, and a PNG as a mesh.
- Scales from 1e-100 to 1e37, 100,000 parts (2.5 s), and 2,000 outlined parts at 8192 by 8192 (4 s).

## 2027-01-09, at 811222a
This looked where the review above didn't, mostly at thin parts. One bug was found.

### Bug: an uncuttable sheet that hides the whole valve is drawn as one pixel
The input is a 2 mm panel with a 2 mm shield of the same size behind it, in meters. Save this as
tmp/shield.py:

    def box(name, x, y0, y1, z):
        print("o", name)
        for h in -z, z:
            for u, v in (-x, y0), (x, y0), (x, y1), (-x, y1): print("v", u, v, h)
        for face in "5678", "4321", "8734", "7623", "6512", "5841": print("f -" + " -".join(face))
    box("valve", .1, .3, .5, .1)
    box("panel", .5, 0, .002, .4)
    box("shield", .5, .002, .004, .4)

Then run these:

    python3 tmp/shield.py > tmp/shield.obj
    tmp/cutaway tmp/shield.obj --find valve --eye -2,-8,0 --uncuttable shield -o tmp/with.png
    tmp/cutaway tmp/shield.obj --find valve --eye -2,-8,0 --without shield -o tmp/without.png

- **The right answer** is a first picture in which a technician can see that the shield is in the
  way, since it hides all 1,748 of the valve's pixels. SPEC.md asks for a faint outline. NOTES.md has
  the valve shaded where that can't show, as it is from `--eye 0,-8,0`.
- **The program** drew neither. The two pictures differ in one pixel, at column 771 of row 520, which
  touches the panel's black edge. Both lists are just `cut 13326 panel`. So the user is shown a clear
  way to the valve, through a part that mustn't be cut. One pixel meets the letter of NOTES.md's
  "leaves a mark", but nobody could see it.
- **How often:** of 245 views from the front, at 3 to 10 m, the mark was 10 pixels or fewer in 12. A
  thin uncuttable cover on the outside of a housing came down to 2 pixels.

### For the owner to decide
None of these is counted as a bug, but each could hurt a user.
1. **An unbroken line can point at a part that can't be seen.** Run shield.obj from that eye with just
   `--steps`. Balloon 2 has an unbroken line to the red outline of the panel's opening. The shield is
   wholly under that outline: with no `--steps`, the PNG is the same if it's left out. README.md
   promises a dashed line "if the picture doesn't show the part", but NOTES.md lets a line end there.
2. **A cable that's thinner than a pixel can vanish.** Replace the shield by `box("cable", 1, .1, .102,
   .001)`, and use `--eye 0,-5,0 --uncuttable cable --steps --list-hidden`. The 2 mm cable runs right
   across the valve, but is in neither the picture nor the text, and the panel alone reaches 100%. It's
   step 2 with `--height 2400`, or from `--eye 0,-5,1`. NOTES.md does go by pixels. Should there be a
   warning when a part is in the picture's frame and covers none?
3. **A face that crosses itself can be drawn with a false shape,** with no warning. In fin.py above,
   give the fin the ring `[(-1, -1), (1, .8), (1, -.8), (-1, 1)]`. `--steps` has 0% of the valve in
   sight, where the same bow tie as two triangles has 44%. NOTES.md allows this.
4. **Joining OBJ files can merge parts,** with no warning. In the sample, put a byte order mark before
   `o fuel-line`, as at the start of a joined file, or make that line `g fuel-line`. The fuel line
   becomes more of oil-pipes, and gets no step. README.md gives the rule for `g`, but not for the mark.

### What was tried, with nothing found
- 12,000 machines of boxes on a lattice, with walls up to two million wide, and the eye among them and
  in line with their faces. No eye inside a part was accepted, and none outside was called inside.
  About 9,000 were compared with a separate ray caster, and the hidden pixels agreed but for rays
  that graze an edge.
- 3,000 views of the sample, and 3,000 machines with up to 9 sheets, rods and bolts before a small
  valve. Every part in the way got its balloon.
- The sample mirrored, moved by 1e9, on floors up to 1e15, given twice, two-sided, with repeated
  corners, and with other spellings of numbers and other orders of lines. The text never changed.
- `-o` reaching a mesh by /dev/stdin, /dev/stdout or /dev/fd/3, and `-o` to a named pipe. Six runs onto
  one picture at once, and 1 to 4 cores, gave the same bytes.
- Speed: 20,000 parts in the way (0.6 s), pictures of 8192 by 600 and 600 by 8192, 200 tall uncuttable
  tubes at the largest size (6.5 s), and thin rings of 20,000 corners to a face (0.7 s).
