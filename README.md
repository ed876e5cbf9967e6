# Silhouettes Full of Buttons

Packs a jar of round buttons into a silhouette. Narrow parts such as ears get their pick of the small
buttons first. Then the edge is lined, the largest remaining gaps are filled, and the colors are mixed
evenly, even between sizes that are within a fifth of each other. It saves a numbered gluing plan as SVG,
and prints what stays in the jar.

    stet build
    tmp/main examples/hare.svg examples/jar.csv --width 360 -o /tmp/plan.svg

Print the plan at full size, and check it against its 100 mm ruler. A key under the picture lists the
numbers for each size and color.

| Option | Meaning |
|-|-|
| `-w`, `--width MM` | How wide the finished silhouette is. |
| `-o`, `--out PLAN` | Where to save the plan. |
| `--narrow MM` | Parts thinner than this pick first. By default it's five small buttons, or half of the widest place if that's less. |
| `--sheets FILE` | Also save the plan as HTML, to print at home on sheets and tape together. |
| `--sheet-size SIZE` | The paper for those sheets: `a4`, the default, or `letter`. |
| `--skip-blank` | Leave out the sheets that no button belongs to. It needs `--sheets`. |

**The outline** is an SVG drawing of paths, polygons, circles, ellipses and rectangles. A shape inside
another is a hole, whatever its color. Each closed loop is a shape, so one path may have several. Apply
any mask or clip to the shapes that it cuts, and size and place them by attributes, not by CSS. These
five rules apply in order:

- **Lines** are left out, also from the width, and so are specks. That's any shape that fits between two
  parallel lines 0.1 mm apart, at finished size, as if it counted in the width. If every shape is that thin,
  only the exactly straight ones are left out.
- **Scraps** are left out in the same way. A scrap lies wholly off the `viewBox`, and shares no area with
  a shape that reaches the page. A shape that's partly on the page counts whole. With no `viewBox`, or no
  shape on the page, nothing is a scrap. The paper doesn't count here, so a speck off the page is a scrap
  even where it lies on the paper. If only the paper is on the page, what lies on it is the picture.
- **The paper** is left out too. That's the first shown shape, if it's an upright rectangle that's filled
  pure white, has no stroke, and holds all the others, of which there's at least one. Any other background
  counts as a shape, and turns the picture inside out. So delete one that's off-white, rounded or
  outlined, or that lies on the paper.
- **Copies** count once. Two outlines are copies if they're everywhere within 0.1 mm of each other, at
  finished size, however they're written. Only the first counts.
- **Overlaps** are refused: two shapes that share some area, where neither holds the other. Merge or
  subtract them first. Shapes may touch, or cross by under 0.1 mm at finished size. A loop may cross
  itself, and the loops of one path may overlap if its fill rule is `evenodd`. What those cover twice is
  a hole.

**The jar** is a CSV file, with a header that names its columns, and diameters in millimeters. A color is a
CSS color, or a name of your own with a CSS color in the optional `paint` column.

    diameter,color,count,paint
    9,light blue,40,
    11.5,pearl,25,#f2ead8

It exits with 1 for a mistake in the outline or the jar, 2 for a wrong option, a file that can't be
read or sheets that are refused, and 3 if the output couldn't be written.

## Printing it at home
    tmp/main examples/hare.svg examples/jar.csv --width 360 -o /tmp/plan.svg --sheets /tmp/sheets.html

1. Open the file in a browser, and print it on one side of the paper. Choose a scale of 100%, and not
   "fit to page". Leave the margins at their default or at none, with no headers or footers. The paper's
   size and way should match the `Sheets:` line that the command prints.
2. Measure the ruler at the foot of a sheet. It has to be 100 mm.
3. Lay the sheets out as the map after them shows. Each names its neighbors below its gray frame.
4. Trim each sheet along its frame, on the sides where it names a neighbor to the left or above.
5. Going in order, lay each sheet over those neighbors, so that the black and white marks in its corners
   lie on theirs, and tape it. Hold the sheets to a window, or push a pin through the marks' centers.
6. Count the buttons out by the lists at the end. A button in an overlap is on several sheets, but is
   listed only for the first that shows it whole. Each shows its number, and under that its diameter in mm.

Each sheet shows this much of the picture, across by down, in mm. They all go the way that needs fewer,
or upright on a tie.

| | upright | sideways |
|-|-|-|
| A4 | 190 by 262 | 277 by 175 |
| Letter | 195 by 244 | 259 by 180 |

Neighbors overlap by the largest button that's used, rounded up to a whole mm, and by at least 15 mm.
Sheets are refused, and nothing is saved, if that's over 100 mm, if the picture needs over 200 sheets, or
if FILE is the outline, the jar or the plan.

**To save paper,** add `--skip-blank`. A sheet is blank if its list has no buttons, even if it shows some
of the outline, or buttons that are listed for other sheets. Blank sheets get no page and no list, aren't
named as neighbors, and are crossed out on the map. The cutting stays the same, so the others keep their
numbers, and the limit of 200 counts the blank ones too. One more line is printed, such as
`Sheets left out: 1, 2, 4, 5.` or `Sheets left out: none.`

- A blank sheet is still saved if the others can't be laid together by their marks without it, as in the
  middle of a bar that has buttons only at its ends. If no button fits at all, nothing is left out.
- Beside a sheet that's left out, two sheets may overlap without naming each other, as at a corner. Lay
  them together by the marks that they share, and trim off any margin that would cover the one below.

## How sure it is
The proofs are about the plan as the program works it out, and they share these limits:

- They start from the outline and the jar as the program has read them, with curves cut into short straight
  pieces. Reading them is only tested, and some drawings are misread without a warning (see REVIEWS.md).
  So compare the plan with your drawing before you glue.
- Drawing the plan and the sheets, and writing the lists out, are only tested.
- Nothing proves that a run finishes, or that it never crashes.

**Checked on every run, by checks that are proved.** A search proposes each button. If one would break
these rules, the program stops, and saves nothing.

- No two buttons overlap.
- Every button is inside the silhouette, to a hundredth of a millimeter. None crosses the outline or a
  hole's edge.
- For every size and color, the used and leftover buttons add up to the stock.

The checks are also proved to accept every button that's in stock and has room.

**Proved.**

| What's proved | What's only tested |
|-|-|
| The places that were found to be narrow pick their buttons first, until the search finds no more room there. Those buttons keep their places and sizes. | That the right places are found to be narrow, that they get small buttons, and that the search misses no gap. |
| After the edge is lined, the whole picture is filled until the search finds no gap. | That the edge gets a full row, that the largest gaps go first, and that none is missed. |
| Each place that the search chose gets one button in the plan, of the size that it chose. | Which color it gets. |
| Numbers go through the narrow parts, then the edge, then the filling. In the narrow parts and the filling, they follow a fixed route over the page. | That the route keeps to nearby buttons, and the order along the edge. |
| For each size and color, the key has just the numbers of those buttons, in order. | |
| The printed list has a row for each size and color, with what you had, how many the plan uses, and the rest. | Its totals, and how a size is written. |
| Sheets overlap as "Printing it at home" says, in the fewest columns and rows that cover the silhouette. They go the way that needs fewer, and are refused just when the overlap is over 100 mm or both ways need over 200. | How much of the picture a sheet shows, counting the sheets that each way needs, and which refusal you're given. |
| Each button is in the list of the first sheet that shows it whole, under its own size and color, and in no other. For every size and color, the lists add up to what's used. This relies on a check in every run, that no button reaches beyond the sheets or is wider than their overlap. | That each page shows the part of the picture that its list was made for, and the printed totals. |
| `--skip-blank` never chooses a sheet that a button belongs to, and chooses none if no button fits. Its choices are in rising order. | That it chooses the blank sheets, which of them it keeps to join the rest, and that the file and the last line follow its choice. |

**Only tested.** Most of these are tried on generated shapes or jars, against slow, plain measurements.

- The search never proposes a button that the checks refuse.
- Narrow parts are found, and are left with no room for any button that went elsewhere. That's tried
  on straight, bent, tapering and slanted limbs, and on tangled shapes. Fixed cases try the default
  narrow width.
- No narrow place has room for a button that went to a wider one, which more sizes fit. That's tried on
  rows of ears and on tapering limbs.
- No leftover button fits a remaining gap.
- The colors are spread evenly, in whole plans from jars of mixed sizes and colors. Among any button's
  nearest 30, each color has to be within 8.5 of the number that an even mix of those sizes would have.
  Where each color has a size of its own, within a fifth of the others, the commonest color among those 30
  has to be within 10 of an even share, and each size among any 20 along a wall within 5 of its share.
- The outline and the jar are read correctly, and the straight pieces follow the curves.
- Lines, hidden shapes, scraps, the paper and copies are left out, and overlaps are refused. So are CSS that
  sizes or moves a shape, and a `<switch>` with shapes in several choices. Overlaps are tried against a
  count of grid squares.
- The SVG and the printed list show the plan as it is.
- The sheets show each button as the plan does, and their marks coincide and hide no figures. The map and
  the lists keep to their pages.
- Asking for sheets changes neither the plan nor the list, and overwrites no input and no plan.
- With `--skip-blank`, the saved sheets can be laid together by their marks, and no blank one among them
  could be spared, if any button fits. Each has the same window and list as without it, and the last line
  names just those that are missing.
- A browser prints each page on one sheet, at true size. That's tried in Chromium alone, to PDF.

`stet prove` checks the proofs, and `stet test --scripts` runs the tests. One of its scripts runs the
command at the top of this page, and checks rules 1 to 7 of NOTES.md on the saved plan, against the hare's
true curves. Another checks that paper, scraps, lines, copies and hidden shapes don't change that plan,
and a third packs a wreath of over 10,000 buttons. Others check the hare's sheets and a set of 200 against
their plans, compare sheets with and without `--skip-blank`, give `--sheets` links to the other files, and
print sheets if Chromium is installed.
