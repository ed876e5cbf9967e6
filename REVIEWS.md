# Reviews

## What's still open
The owner has settled every question below as the program has it, apart from near sizes and specks, which
README.md now covers. These bugs aren't mended, and the rest are:
- From the first review, 3 (paper that's white by a CSS variable) and 5 (a page that stretches its drawing).
- From the second, 4 (a very large clip, `mask-image` and `-webkit-clip-path`) and 5 (`<style media="print">`).

## 2027-01-07, at 607972e
**Tried,** on the built program:
- 3,000 random drawings and jars, with and without `--skip-blank`. It refused 83. For the rest, a separate
  script checked each button's sheet, the windows, the neighbors, the joins and the last line, and searched
  the smaller plans for missed gaps. 400 more, with three limbs and a small jar, tried rule 4. None failed.
- About 60 hand-written drawings, with the suspect ones compared in Chromium, and 30 odd jars.
- Links, a file cut short, the program's own output as input, unwritable outputs, and widths from 0.01 mm
  to 100 m. Nothing was lost, and nothing panicked.
- Large input: 56,750 buttons took 7 s, 9,801 holes 18 s, and a jagged outline of 200,000 corners 51 s.

Unless it says otherwise, a drawing below is inside
`<svg xmlns="http://www.w3.org/2000/svg" viewBox="0 0 100 100">`, and is run at `--width 100` with the jar
`diameter,color,count` / `10,red,200`. Each exits with 0, and gives no warning.

### Bugs, worst first
**1. A frame that a style sheet hides turns the picture inside out.**

    <style>#guides rect{fill:none}</style>
    <g id="guides"><rect width="100" height="100"/></g><circle cx="50" cy="50" r="40"/>

- Right: a refusal, or 67 buttons in the circle, which is all that Chromium shows. NOTES.md says that a
  shape with no fill and no stroke is hidden, and that "a rule that may hide a part by a selector that
  looks beyond the element" is refused. With `display:none` it is refused, and with `rect{fill:none}` it
  gives 67.
- Did: put 37 buttons around the circle, and none in it. So do `fill-opacity:0` in that rule, and
  `rect[id=a]{fill:none}` for a `<rect id="a">`.

**2. So does a frame with no fill and a stroke of no width.**

    <rect width="100" height="100" style="fill:none;stroke:#000;stroke-width:0"/>
    <circle cx="50" cy="50" r="40"/>

- Right: 67 buttons in the circle, as with `stroke:none`. NOTES.md says "A stroke of no width is no
  stroke", and Chromium shows only the circle.
- Did: put 37 buttons around the circle, and none in it.

**3. So does paper that gets its white from a CSS variable.**

    <style>:root{--paper:#fff}</style>
    <rect width="100" height="100" style="fill:var(--paper)"/><circle cx="50" cy="50" r="40"/>

- Right: 67 buttons in the circle, or a refusal. The rectangle is filled pure white, so it's the paper that
  README.md describes (rule 8).
- Did: put 37 buttons on the paper, and none in the circle. So does `fill:var(--paper,#fff)` with no sheet.

**4. A shape and its copy cancel out, if they're written in different ways.** Here a hole has a red rim:

    <rect width="100" height="100"/><circle cx="50" cy="50" r="30" fill="white"/>
    <path d="M20 50A30 30 0 0 1 80 50A30 30 0 0 1 20 50" fill="none" stroke="red"/>

- Right: 63 buttons around the hole, as without the path. The two are exactly the same circle, and NOTES.md
  says that "an exact copy of a shape counts once".
- Did: used 85 buttons, and filled the hole with them (rule 2).
- If it's the outline that's copied, it says "No button fits. Try a larger --width.", and no width helps.
  `<rect width="100" height="100"/><path d="M0 0H50H100V100H0z"/>` does that. So does the hare with a copy
  that's moved by `translate(.002 .002)`, though that one isn't exact.

**5. A drawing that its page stretches gets the wrong proportions.** This is the whole file:

    <svg xmlns="http://www.w3.org/2000/svg" width="200" height="100" viewBox="0 0 100 100"
      preserveAspectRatio="none"><circle cx="50" cy="50" r="40"/></svg>

- Right: an oval of 100 by 50 mm, as Chromium shows it, or a refusal. As an `<ellipse>` it gets 35 buttons.
- Did: planned a circle of 100 by 100 mm, with 67 buttons.

### For the owner to decide
README.md or NOTES.md allows each of these, but they could hurt a user.

1. **Should a tenth of a millimeter outweigh color in the narrow parts?** With `11.4,red,300` and
   `11.5,navy,290` at width 400, all 96 buttons in the arms of
   `<path d="M47 0h6v35h12v12h35v6h-35v12h-12v35h-6v-35h-12v-12h-35v-6h35v-12h12z"/>` are red. With 300 navy,
   they're 42 red and 54 navy. It follows the rule that a narrow part's walls get small buttons, but rule 6
   only lets size win beyond a fifth. Likewise, `10,red,700` and `11,navy,200` give a 300 mm disc an
   all-red edge.
2. **Should there be a warning where the plan isn't what the drawing shows?**
   - A background of `#fefefe` looks white, but gets all 37 buttons, and the circle on it gets none.
   - A wreath drawn as `<circle cx="50" cy="50" r="40" fill="none" stroke="green" stroke-width="20"/>` is
     planned as a full disc.
   - The solid star `<polygon points="50,0 79,90 2,35 98,35 21,90"/>` gets a bare middle.
   - A smile drawn as a thin curve, `<path d="M30 55Q50 85 70 55" fill="none" stroke="white"/>`, becomes a
     half-moon hole in its face.
3. **Should a button be allowed across the seam between shapes that touch?** A square made of ten touching
   strips, each 10 by 100, gets "No button fits". In one piece it gets 89.
4. **Should a sheet say where to trim it, beside one that's left out?** Take circles of radius 50 and 38
   at 50, 50, with `15,red,2000`, `--width 950` and `--skip-blank`. Sheet 12 names no sheet above it. Trimmed
   by README.md's step 4, its top margin covers the center of button 178 on sheet 5. Only a later note in
   README.md warns of that.
5. **Should a blank sheet be kept to join the others?** That's the open question in NOTES.md.
   `<path d="M0 0H20V9.5H80V0H100V20H80V10.5H20V20H0z"/>` at width 700, with `10,red,500`, prints
   `Buttons by sheet: 178, 0, 178.` and `Sheets left out: none.` The ticket would leave out sheet 2, and
   nothing that's printed says why it's kept.

## 2027-01-07, a second look, at 7dea78a
The code is as it was for the review above, so its bugs and questions still stand.

**Tried,** on the built program:
- About 90 more drawings, many in the forms that editors write, with the suspect ones compared in Chromium.
- Thin and wide ears that compete for small buttons, and `--narrow` from 0.01 mm to 100 m.
- 3,000 random paths on a coarse grid, with curves, retraced sides, tiny widths and odd jars. None panicked.
- 150 widths that the program suggested, which all took buttons, and eight mixes of color, by eye.
- 34 jars with odd numbers, quotes and names, and jars with thousands of sizes or colors.
- Sheets with markup, Hebrew and Japanese in their names. A wreath's sheets with `--skip-blank`, printed to
  PDF on both papers, took one sheet for each page. Nothing was printed on real paper.
- Pipes, a full disk for the list, and four runs at once that saved to the same files.

Unless it says otherwise, the drawings below have the same `<svg>`, width and jar as those above. Each exits
with 0, and gives no warning.

### Bugs, worst first
**1. A straight line shrinks the picture, if its numbers were rounded.** Editors often save a line as a
curve, or with a node in its middle, to two or three decimal places. Add this ground line to
examples/hare.svg, and run README.md's first command:

    <path d="M5 510C148.333 511.667 291.667 513.333 435 515" fill="none" stroke="black"/>

- Right: a hare that's 360 mm wide, with 480 buttons, as when the line is written `M5 510L435 515`. NOTES.md
  says that lines are ignored, and this one is straight to within 0.001 mm.
- Did: counted the line in the width, so the hare is 327 mm wide, and has 357 buttons.
- Beside `<circle cx="50" cy="50" r="20"/>`, the line `M0 10L33.333 13.333L100 20` gives a disc of 40 mm
  with 11 buttons, and not one of 100 mm with 67.

**2. A wide ear takes small buttons that a thin ear still needs.** The ears here are 19 and 60 mm wide. The
`viewBox` is `0 0 300 300`, the width is 300, and the jar has `5,red,70` and `20,navy,200`.

    <path d="M0 100H80V0H99V100H160V0H220V100H300V300H0z"/>

- Right: the thin ear is filled before the wide one gets a red button, since no other size fits it. NOTES.md
  says "Thinner places pick before wider ones". With `--narrow 30`, all 70 go in the thin ear.
- Did: put 49 in the thin ear, and 21 in the wide one. The thin ear is left with bare stretches down its
  middle, which have room for at least 10 more.

**3. Paper with a stroke that isn't a color turns the picture inside out.**

    <rect width="100" height="100" fill="#fff" stroke="null"/><circle cx="50" cy="50" r="40"/>

- Right: 67 buttons in the circle, as without that attribute, or a refusal. A viewer ignores such a value,
  and Chromium shows no stroke, so the rectangle is the paper (rule 8).
- Did: put 37 buttons on the paper, and none in the circle. So does an unseen frame with
  `fill="none" stroke=""`.

**4. Some clips and masks cut a shape, but are neither followed nor refused.** This clip is much larger than
the page, and cuts 15 off the circle's 80:

    <clipPath id="c"><rect x="-9999" y="-9999" width="10074" height="20000"/></clipPath>
    <circle cx="50" cy="50" r="40" clip-path="url(#c)"/>

- Right: a refusal, as for `<rect width="75" height="100"/>`, which Chromium shows as the same cut. NOTES.md
  only allows a clip that holds all of the shape.
- Did: planned the whole circle, with 67 buttons (rule 2).
- It does the same where half of the circle is hidden by `style="mask-image:url(#m)"`, with
  `<mask id="m"><rect width="50" height="100" fill="white"/></mask>`, or by `-webkit-clip-path` with such a
  clip. Chromium shows half a circle for both, and `style="mask:url(#m)"` is refused.

**5. A style sheet that's only for print fills a hole.**

    <style media="print">.a{display:none}</style>
    <circle cx="50" cy="50" r="40"/><circle class="a" cx="50" cy="50" r="20" fill="white"/>

- Right: a refusal, as for the same rule in `@media print{…}`, or 46 buttons in the ring that Chromium shows.
- Did: used 67 buttons, and filled the hole with them (rule 2).

**6. Shapes that a viewer doesn't draw turn the picture inside out.**

    <g systemLanguage="xx"><rect width="100" height="100"/></g><circle cx="50" cy="50" r="40"/>

- Right: 67 buttons in the circle, which is all that Chromium shows, or a refusal. NOTES.md says that hidden
  parts are ignored.
- Did: put 37 buttons around the circle, and none in it. So does a rectangle inside an element that SVG
  doesn't have, such as `<guides>`.

### For the owner to decide
1. **Should a speck that's too small to see count in the width?** Tracing a photo can leave such specks.
   `<rect width="50" height="50"/><circle cx="99" cy="99" r=".002"/>` gives a square of 50.5 mm with 23
   buttons, and the speck isn't even on the plan. Without it, the square is 100 mm, with 89.
2. **Should an outline that comes in separate strokes be joined, or refused?** Each piece is closed by
   itself, as NOTES.md says. So a circle of four arcs,
   `M10 50A40 40 0 0 1 50 10M50 10A40 40 0 0 1 90 50M90 50A40 40 0 0 1 50 90M50 90A40 40 0 0 1 10 50`, gets
   20 buttons in four slivers, and a bare middle. A hole that's drawn as four `<line>`s is filled.
3. **Should a white shape with a hole in it count as paper?** The picture frame
   `<path fill="white" fill-rule="evenodd" d="M0 0H100V100H0zM20 20H80V80H20z"/>` loses its outer loop, and
   its opening is enlarged and filled with 89 buttons. In red, the frame gets 59.
4. **Is a jar of beads and very many sizes worth making faster?** The hare at width 800, with 5,000 beads of
   2 mm and 3,000 buttons from 10 to 40 mm, takes 2 s if the sizes go by 1 mm, 12 s by 0.1 mm, and 96 s by
   0.01 mm. With 20,000 beads of 1 mm, the first two take 10 s and 51 s.
5. **Should a huge `--narrow` be refused?** For the hare at width 360, `--narrow 2000` makes every part
   narrow, but `--narrow 20000` makes none narrow, not even the ears.
