# Notes

## Open questions
- **Should a copy of the paper be left out if it isn't white, as a border around the page is?** Rule 15 says
  that a copy never changes the plan. But a black square that just covers its paper has always been the
  picture, and the two can't be told apart by their outlines. So such a copy still counts, and a border turns
  the picture inside out, as README.md warns. To leave it out, a square that fills its page would have to
  lose its paper first.

## Rules that must always hold
1. No two buttons overlap.
2. Every button lies inside the silhouette. None crosses the outline, or covers any part of a hole.
3. For every size and color, the buttons in the picture and those left in the jar add up to what I had.
4. Narrow parts pick first. No button goes to the broad parts, or stays in the jar, while a narrow
   part has room for it.
5. No button stays in the jar while the picture has a gap that it fits.
6. The colors are spread evenly, without patches of one color, except that size wins over color where
   sizes are more than a fifth apart. Sizes within a fifth of each other mix their colors wherever both fit.
7. The plan shows each button once, with its own number, at its true size and place.
8. The paper and the scraps never get a button, and never change the picture's size or the list.
9. Laid together by their marks, the sheets show every button at the plan's own size and place, with the
   same number and color.
10. Each button is whole on its own sheet, and is in that sheet's list and no other. For every size and
    color, the lists add up to what's used.
11. Asking for sheets never changes the plan, or what stays in the jar.
12. A sheet that a button belongs to is never left out.
13. With `--skip-blank`, each sheet that's saved shows the same window, and has the same list, as without it.
14. The `Sheets left out:` line names just the sheets that are missing from the file.
15. Lines, copies and hidden shapes never change the plan.
16. No narrow place is left with room for a button that went to a wider one, which more sizes fit.

## Other rules
- A place is narrow if two walls face each other there, within 60 degrees, and are closer than the narrow
  width that README.md gives. A square corner isn't narrow, unless it's shut in by narrow places, as at
  the tip of a square ear.
- Lay the whole jar in a row, by size. Buttons up to the size at its middle are small.
- A narrow part's walls get small buttons while those last, or ones within a fifth of a small one, for their
  color. In a wide ear, the gaps between get the largest that fit.
- An ear that's thinner than every button stays bare, and only the plan shows that.
- In an even mix, each size is used in the jar's own proportions of color, and each color is spread over
  the picture. It doesn't mean equal numbers of every color, and no number is promised for how even it is.
- Two sizes are within a fifth if the smaller is at least four fifths of the larger. Along a wall, their colors
  come in the jar's proportions. If they have the same colors, the size is chosen as if they weren't near.
- A gap may take a button up to a fifth smaller than the largest that fits, for a color that its neighbors
  lack. Beyond that, a color goes where its sizes go: 10 mm red and 15 mm navy give a red edge and a
  mostly navy middle.
- If the jar is far too small, the stages keep their order, so the interior stays bare. The command
  succeeds, and suggests a smaller width if the jar is empty and under 60% is covered. That width still
  has room for the largest button, so there may be none to suggest.
- Each button keeps 0.05 mm from its neighbors and the walls. A gap that it fits with under 2% to spare
  may be missed.
- Places that fewer sizes fit pick first. Those that the same sizes fit take turns to line their walls, and
  then the largest gaps between go first. All the narrow walls are lined before any middle is filled, unless
  that would break rule 16. Where one place tapers into another, their widths are told apart to about a fifth.
- The edge is lined corners first, from the smaller three quarters of the jar's row while they last, or
  from sizes within a fifth of those, for their color. Holes are lined too.
- Numbers go through the narrow parts, then the edge, then the filling. The edge's go corners first, and
  then along each wall. In the other two, the next number is usually on one of the nearest buttons.
- The same inputs always give the same plan.
- Lengths have at most two decimal places, and go up to 100 m, as does the silhouette's height.
- Rows of the same size and color are added up. A color's name ignores case, and has one paint.
- The jar's cells may be separated by commas, semicolons or tabs, and "colour" is accepted. Between
  semicolons, a diameter may have a decimal comma. Both files have to be UTF-8.
- The drawing's images, lines and hidden parts are ignored. A shape with no fill and no stroke is hidden,
  and one with only a stroke counts as if it were filled. A stroke of no width is no stroke, and a fill or a
  stroke that isn't a paint, such as `null`, is ignored. What's inside a shape, or an element that SVG
  doesn't have, is hidden.
- A shape that only some viewers may show is refused, unless it's a scrap. That's one under `systemLanguage`
  or `requiredExtensions`, except as a `<switch>`'s choice, or one whose only paint a rule may give or take.
- A shape is measured for being a line against the picture with it added, so the paper, the scraps and other
  lines don't make it thin. A line is no shape on the page, and nothing on the paper. CSS may move one, but
  may only scale one that's exactly straight.
- A shape that only touches the page is off it. A viewBox that's malformed or has no area is ignored.
- A see-through white is pure white.
- The paper doesn't count when scraps are looked for, so a speck off the page is a scrap even where it lies
  on the paper. A white rectangle with nothing on it is still the picture, and what's beside the page is
  then a scrap.
- If the paper is the only shape on the page, and runs off it under other shapes, those shapes are the
  picture.
- A white copy of the paper is left out with it. A shape may cross the paper's edge by under 0.1 mm,
  measured as if the paper were the picture.
- How far two shapes cross is how deep one reaches into the other, or out of it, whichever is least. It's
  measured to about 0.005 mm. The refusal names the first pair that overlaps.
- Only the paper, or a background of 100% by 100%, may be measured in percent. If the page's size isn't
  given in the drawing's units, such a background holds everything if it's white, and is refused if not.
- An open path is closed by a straight line.
- Copies are measured to about 0.0005 mm. A copy of a copy is left out too, even if it's over 0.1 mm from the
  first. A copy is still refused for a mask, a clip or CSS, as any shape is.
- `<use>`, `<text>` and a nested `<svg>` are refused. So is a CSS `transform`, and a rule that may hide a
  part by a selector that looks beyond the element.
- A `<switch>` is refused if more than one of its choices has shown shapes, even scraps.
- CSS that sets a shown shape's size, place or path is refused, even on a scrap, and so is CSS that
  translates, rotates or scales it or its group. A value that moves nothing, such as `scale: 1`, is
  harmless, as is a width or a height on the outer `<svg>`. A rule counts if it may apply: media queries,
  states such as `:hover` and siblings aren't checked, and an animation may be for any shape. A drawing is
  refused if such a rule decides whether its background is paper.
- A shape under a mask or a clip is refused, unless it's a scrap, or the clip is one straight-sided,
  convex shape that holds all of it, such as the page. Upright rectangles may cut the paper.
- The plan replaces an older file of its name, but never the outline or the jar.
- The sheets replace an older file of their name, but never the outline, the jar or the plan, under any
  name. If they're refused, neither file is saved. If they can't be written, the plan may be saved already.
- The first window starts at the silhouette's top and left. The fewest columns and rows that cover the
  silhouette are used, blank sheets included. If no button fits, the sheets still show the outline, and
  none is left out.
- A button belongs to the first sheet that shows it whole, even if it touches the window's edge.
- A sheet's neighbors are the saved sheets just to its left and right, above it and below it.
- Two sheets can be joined if two marks are whole on both, even if they only meet at a corner. Where blank
  sheets are needed to join the rest, those that join the most sheets with buttons are kept, and then the
  nearest to one. None of them could be spared, but another choice might need fewer.
- Each corner of a window that another sheet shares has two marks. They're up to 6 mm across, and shrink to
  keep off the figures, so they're small among small buttons. They stay if that other sheet is left out.
- The map and the lists go the same way as the sheets. The lists are never cut off or shrunk, and a saved
  sheet with no buttons has one that says so. The map keeps to one page, so a very long row of sheets gets
  tiny numbers there.
