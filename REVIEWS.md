# Reviews

## 2027-01-07, at 607972e
**Tried,** on the built program:
- 3,000 random drawings and jars, with and without `--skip-blank`. It refused 83. For the rest, a separate
  script checked each button's sheet, the windows, the neighbors, the joins and the last line, and searched
  the smaller plans for missed gaps. 400 more, with three limbs and a small jar, tried rule 4. None failed.
- About 60 hand-written drawings, with the suspect ones compared in Chromium, and 30 odd jars.
- Links, a file cut short, the program's own output as input, unwritable outputs, and widths from 0.01 mm
  to 100 m. Nothing was lost, and nothing panicked.
- Large input: 56,750 buttons took 7 s, 9,801 holes 18 s, and a jagged outline of 200,000 corners 51 s.

Unless it says otherwise, a drawing below is inside
`<svg xmlns="http://www.w3.org/2000/svg" viewBox="0 0 100 100">`, and is run at `--width 100` with the jar
`diameter,color,count` / `10,red,200`. Each exits with 0, and gives no warning.

### Bugs, worst first
**1. A frame that a style sheet hides turns the picture inside out.**

    <style>#guides rect{fill:none}</style>
    <g id="guides"><rect width="100" height="100"/></g><circle cx="50" cy="50" r="40"/>

- Right: a refusal, or 67 buttons in the circle, which is all that Chromium shows. NOTES.md says that a
  shape with no fill and no stroke is hidden, and that "a rule that may hide a part by a selector that
  looks beyond the element" is refused. With `display:none` it is refused, and with `rect{fill:none}` it
  gives 67.
- Did: put 37 buttons around the circle, and none in it. So do `fill-opacity:0` in that rule, and
  `rect[id=a]{fill:none}` for a `<rect id="a">`.

**2. So does a frame with no fill and a stroke of no width.**

    <rect width="100" height="100" style="fill:none;stroke:#000;stroke-width:0"/>
    <circle cx="50" cy="50" r="40"/>

- Right: 67 buttons in the circle, as with `stroke:none`. NOTES.md says "A stroke of no width is no
  stroke", and Chromium shows only the circle.
- Did: put 37 buttons around the circle, and none in it.

**3. So does paper that gets its white from a CSS variable.**

    <style>:root{--paper:#fff}</style>
    <rect width="100" height="100" style="fill:var(--paper)"/><circle cx="50" cy="50" r="40"/>

- Right: 67 buttons in the circle, or a refusal. The rectangle is filled pure white, so it's the paper that
  README.md describes (rule 8).
- Did: put 37 buttons on the paper, and none in the circle. So does `fill:var(--paper,#fff)` with no sheet.

**4. A shape and its copy cancel out, if they're written in different ways.** Here a hole has a red rim:

    <rect width="100" height="100"/><circle cx="50" cy="50" r="30" fill="white"/>
    <path d="M20 50A30 30 0 0 1 80 50A30 30 0 0 1 20 50" fill="none" stroke="red"/>

- Right: 63 buttons around the hole, as without the path. The two are exactly the same circle, and NOTES.md
  says that "an exact copy of a shape counts once".
- Did: used 85 buttons, and filled the hole with them (rule 2).
- If it's the outline that's copied, it says "No button fits. Try a larger --width.", and no width helps.
  `<rect width="100" height="100"/><path d="M0 0H50H100V100H0z"/>` does that. So does the hare with a copy
  that's moved by `translate(.002 .002)`, though that one isn't exact.

**5. A drawing that its page stretches gets the wrong proportions.** This is the whole file:

    <svg xmlns="http://www.w3.org/2000/svg" width="200" height="100" viewBox="0 0 100 100"
      preserveAspectRatio="none"><circle cx="50" cy="50" r="40"/></svg>

- Right: an oval of 100 by 50 mm, as Chromium shows it, or a refusal. As an `<ellipse>` it gets 35 buttons.
- Did: planned a circle of 100 by 100 mm, with 67 buttons.

### For the owner to decide
README.md or NOTES.md allows each of these, but they could hurt a user.

1. **Should a tenth of a millimeter outweigh color in the narrow parts?** With `11.4,red,300` and
   `11.5,navy,290` at width 400, all 96 buttons in the arms of
   `<path d="M47 0h6v35h12v12h35v6h-35v12h-12v35h-6v-35h-12v-12h-35v-6h35v-12h12z"/>` are red. With 300 navy,
   they're 42 red and 54 navy. It follows the rule that a narrow part's walls get small buttons, but rule 6
   only lets size win beyond a fifth. Likewise, `10,red,700` and `11,navy,200` give a 300 mm disc an
   all-red edge.
2. **Should there be a warning where the plan isn't what the drawing shows?**
   - A background of `#fefefe` looks white, but gets all 37 buttons, and the circle on it gets none.
   - A wreath drawn as `<circle cx="50" cy="50" r="40" fill="none" stroke="green" stroke-width="20"/>` is
     planned as a full disc.
   - The solid star `<polygon points="50,0 79,90 2,35 98,35 21,90"/>` gets a bare middle.
   - A smile drawn as a thin curve, `<path d="M30 55Q50 85 70 55" fill="none" stroke="white"/>`, becomes a
     half-moon hole in its face.
3. **Should a button be allowed across the seam between shapes that touch?** A square made of ten touching
   strips, each 10 by 100, gets "No button fits". In one piece it gets 89.
4. **Should a sheet say where to trim it, beside one that's left out?** Take circles of radius 50 and 38
   at 50, 50, with `15,red,2000`, `--width 950` and `--skip-blank`. Sheet 12 names no sheet above it. Trimmed
   by README.md's step 4, its top margin covers the center of button 178 on sheet 5. Only a later note in
   README.md warns of that.
5. **Should a blank sheet be kept to join the others?** That's the open question in NOTES.md.
   `<path d="M0 0H20V9.5H80V0H100V20H80V10.5H20V20H0z"/>` at width 700, with `10,red,500`, prints
   `Buttons by sheet: 178, 0, 178.` and `Sheets left out: none.` The ticket would leave out sheet 2, and
   nothing that's printed says why it's kept.
