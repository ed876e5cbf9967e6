# Notes

## Rules that must always hold
1. No two buttons overlap.
2. Every button lies inside the silhouette. None crosses the outline, or covers any part of a hole.
3. For every size and color, the buttons in the picture and those left in the jar add up to what I had.
4. Narrow parts pick first. While a narrow place has room for a button, that button doesn't stay in the jar,
   or go to the broad parts, or go to a wider narrow place that more sizes fit.
5. No button stays in the jar while the picture has a gap that it fits.
6. The colors are spread evenly, without patches of one color, except that size wins over color where
   sizes are more than a fifth apart. Sizes within a fifth of each other mix their colors wherever both fit.
7. The plan shows each button once, with its own number, at its true size and place.
8. Hidden shapes, lines, scraps, the paper and copies never get a button, and never change the plan or the
   list. A copy of the paper is left out with it only if it's white. Any other, such as a border around the
   page or a black square that fills it, counts as a shape.
9. Laid together by their marks, the sheets show every button at the plan's own size and place, with the
   same number and color.
10. Each button is whole on its own sheet, and is in that sheet's list and no other. For every size and
    color, the lists add up to what's used.
11. Asking for sheets never changes the plan, or what stays in the jar.
12. `--skip-blank` never leaves out a sheet that a button belongs to, or changes a saved sheet's window or
    list. The `Sheets left out:` line names just the sheets that are missing from the file.

## Other rules
These are the ones that neither SPEC.md nor README.md gives.

### Placing the buttons
- A place is narrow if two walls face each other there, within 60 degrees, and are closer than the narrow
  width. A square corner isn't narrow, unless it's shut in by narrow places, as at the tip of a square ear.
- Lay the whole jar in a row, by size. Buttons up to the size at its middle are small. A narrow part's walls
  get small buttons while those last, and in a wide ear the gaps between get the largest that fit.
- Narrow places that fewer sizes fit go first. Those that the same sizes fit take turns to line their walls,
  and then the largest gaps between go first. All the narrow walls are lined before any middle is filled,
  unless that would break rule 4. Where one place tapers into another, their widths are told apart to about
  a fifth.
- An ear that's thinner than every button stays bare, and only the plan shows that.
- The edge is lined corners first, from the smaller three quarters of the jar's row while they last. Holes
  are lined too. The edge's numbers go in that order: the corners, and then along each wall.
- Two sizes are near, or within a fifth, if the smaller is at least four fifths of the larger. Any place may
  take a size that's near its usual one, for the sake of its color, but not if their colors are the same.
  Along a wall, near sizes bring their colors in the jar's proportions. A gap takes one that's smaller than
  the largest that fits, for a color that its neighbors lack. Beyond a fifth, a color goes where its sizes
  go: 10 mm red and 15 mm navy give a red edge and a mostly navy middle.
- In an even mix, each size is used in the jar's own proportions of color, and each color is spread over
  the picture. It doesn't mean equal numbers of every color, and no number is promised for how even it is.
- Each button keeps 0.05 mm from its neighbors and the walls. A gap that it fits with under 2% to spare
  may be missed.
- If the jar is far too small, the interior stays bare. The command succeeds, and suggests a smaller width
  if the jar is empty and under 60% is covered. That width has room for the largest button, so there may be
  none to suggest.
- The same inputs always give the same plan.

### The files
- Lengths have at most two decimal places, and go up to 100 m, as does the silhouette's height.
- The drawing and the jar have to be UTF-8.
- The jar's cells may be separated by commas, semicolons or tabs, and "colour" is accepted. Between
  semicolons, a diameter may have a decimal comma.
- Rows of the same size and color are added up. A color's name ignores case, and has one paint.
- The plan and the sheets replace older files of their names. Neither replaces the drawing, the jar or the
  other, under any name. If the sheets can't be written, the plan may be saved already.

### Reading a drawing
- Images and hidden parts are ignored. A shape with no fill and no stroke is hidden, and one with only a
  stroke counts as if it were filled. A stroke of no width is no stroke, and a fill or a stroke that isn't a
  paint, such as `null`, is ignored. What's inside a shape, or an element that SVG doesn't have, is hidden.
- An open path is closed by a straight line.
- The paper, the scraps and other lines don't make a shape thin enough to be a line. A line is no shape on
  the page, and nothing on the paper.
- A shape that only touches the page is off it. A viewBox that's malformed or has no area is ignored.
- The paper's white may be see-through. A shape may cross the paper's edge by under 0.1 mm, measured as if
  the paper were the picture. A white rectangle with nothing on it is the picture, and what's beside the
  page is then a scrap.
- Copies are measured to about 0.0005 mm. A copy of a copy is left out too, even if it's over 0.1 mm from the
  first.
- How far two shapes cross is how deep one reaches into the other, or out of it, whichever is least. It's
  measured to about 0.005 mm. The refusal names the first pair that overlaps.

### Refusing a drawing
Being a copy lets a shape off none of these.

- `<use>`, `<text>` and a nested `<svg>` are refused. So is a CSS `transform`, and a rule that may hide a
  part by a selector that looks beyond the element.
- A `<switch>` is refused if more than one of its choices has shown shapes, even scraps.
- CSS that sets a shown shape's size, place or path is refused, even on a scrap, and so is CSS that
  translates, rotates or scales it or its group. CSS may move a line, but may only scale one that's exactly
  straight. A value that moves nothing, such as `scale: 1`, is harmless, as is a width or a height on the
  outer `<svg>`.
- A CSS rule counts if it may apply: media queries, states such as `:hover` and siblings aren't checked, and
  an animation may be for any shape. A drawing is refused if such a rule decides whether its background is
  paper.
- A shape that only some viewers may show is refused, unless it's a scrap. That's one under `systemLanguage`
  or `requiredExtensions`, except as a `<switch>`'s choice, or one whose only paint a rule may give or take.
- A shape under a mask or a clip is refused, unless it's a scrap, or the clip is one straight-sided,
  convex shape that holds all of it, such as the page. Upright rectangles may cut the paper.
- Only the paper, or a background of 100% by 100%, may be measured in percent. If the page's size isn't
  given in the drawing's units, such a background holds everything if it's white, and is refused if not.

### The sheets
- The first window starts at the silhouette's top and left. If no button fits, the sheets show the outline.
- A sheet shows a button whole even if the button touches its window's edge.
- A sheet's neighbors are the saved sheets just to its left and right, above it and below it.
- Each corner of a window that another sheet shares has two marks, even if that sheet is left out. They're up
  to 6 mm across, and shrink to keep off the figures, so they're small among small buttons.
- Two sheets can be joined if two marks are whole on both, even if they only meet at a corner. Where blank
  sheets are needed to join the rest, those that join the most sheets with buttons are kept, and then the
  nearest to one. None of them could be spared, but another choice might need fewer.
- The map and the lists go the same way as the sheets. The lists are never cut off or shrunk, and a saved
  sheet with no buttons has one that says so. The map keeps to one page, so a very long row of sheets gets
  tiny numbers there.
