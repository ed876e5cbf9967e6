# Silhouettes Full of Buttons

This program turns a jar of round buttons into a picture. You give it a drawing of a silhouette, such as a
hare, and a list of the buttons that you have. It saves a numbered plan that shows where to glue each one,
and tells you what stays in the jar.

Narrow parts such as ears get their pick of the small buttons first. Then the edge is lined, and the largest
remaining gaps are filled. The colors are mixed evenly, even between sizes that are within a fifth of each
other.

## Your first plan
You need Stet's `stet` command. Run these two lines in this folder. The first builds the program, and the
second plans the example hare, 360 mm wide, from the example jar.

    stet build
    tmp/main examples/hare.svg examples/jar.csv --width 360 -o tmp/plan.svg

The program prints how many buttons of each size and color you had, how many it used, and how many are left:

      mm  color   had  used  left
       7  cream    50    40    10
       7  rust     40    32     8
       7  walnut   40    32     8
       7  honey    40    32     8
       9  cream    35    35     0
       9  rust     30    30     0
       9  honey    30    30     0
       9  sage     20    20     0
    11.5  cream    25    25     0
    11.5  walnut   30    30     0
    11.5  honey    25    25     0
    11.5  sage     15    15     0
      15  cream    20    20     0
      15  rust     25    25     0
      15  walnut   15    15     0
      15  honey    20    20     0
      20  cream    10    10     0
      20  rust     10    10     0
      20  honey    10    10     0
      20  sage     10    10     0
      28  walnut    5     5     0
      28  rust      4     4     0
      28  cream     5     5     0
          total   514   480    34

    Buttons by stage: narrow parts 169, edge 75, filling 236.

Open tmp/plan.svg in a browser to see the plan. Each button has a number, and a key under the picture lists
the numbers for each size and color. Print the plan at full size, check it against its 100 mm ruler, and glue
the buttons in the order of their numbers.

## Your own picture
Put your own drawing and jar in place of the hare's.

**The drawing** is an SVG file of paths, polygons, circles, ellipses and rectangles. Draw the silhouette as
one closed outline. A shape inside another is a hole, whatever its color. "The rules of drawings", below, has
the details. Some drawings are misread without a warning, so compare the plan with yours before you glue.

**The jar** is a CSV file, which any spreadsheet can save. Its first line names the columns, and diameters are
in millimeters. A color is one that a browser knows (a CSS color). You can also use a name of your own, and
give such a color for it in the optional `paint` column.

    diameter,color,count,paint
    9,light blue,40,
    11.5,pearl,25,#f2ead8

You always give the first two of these options.

| Option | What it does |
|-|-|
| `-w`, `--width MM` | It says how wide the finished silhouette is. |
| `-o`, `--out PLAN` | It says where to save the plan. |
| `--narrow MM` | Parts thinner than this pick first. By default this narrow width is five small buttons, or half of the widest place if that's less. |
| `--sheets FILE` | It also saves the plan as HTML, to print at home on sheets. |
| `--sheet-size SIZE` | It chooses the paper for those sheets, which is `a4`, the default, or `letter`. |
| `--skip-blank` | It leaves out the sheets that no button belongs to. It needs `--sheets`. |

If something is wrong, the program says what. It exits with 1 for a mistake in the drawing or the jar, with 2
for a wrong option, a file that can't be read or sheets that are refused, and with 3 if the output couldn't be
written.

## Printing it at home
Most pictures are too large for a home printer. Add `--sheets`, and the plan is also cut into sheets that you
tape together.

    tmp/main examples/hare.svg examples/jar.csv --width 360 -o tmp/plan.svg --sheets tmp/sheets.html

It prints two more lines, which say how the picture was cut and how many buttons each sheet gets:

    Sheets: 3 across, 2 down, A4 upright, overlap 28 mm.
    Buttons by sheet: 175, 23, 0, 118, 160, 4.

1. Open tmp/sheets.html in a browser, and print it on one side of the paper. Choose a scale of 100%, and not
   "fit to page". Leave the margins at their default or at none, with no headers or footers. The paper's
   size and way should match the `Sheets:` line that the command prints.
2. Measure the ruler at the foot of a sheet. It has to be 100 mm.
3. Lay the sheets out as the map after them shows. Each names its neighbors below its gray frame.
4. Trim each sheet along its frame, on the sides where it names a neighbor to the left or above.
5. Going in order, lay each sheet over those neighbors, so that the black and white marks in its corners
   lie on theirs, and tape it. Hold the sheets to a window, or push a pin through the marks' centers.
6. Count the buttons out by the lists at the end. A button in an overlap is on several sheets, but is
   listed only for the first that shows it whole. Each shows its number, and under that its diameter in mm.

Each sheet shows this much of the picture, across by down, in mm. They all go the way that needs fewer,
or upright on a tie.

| | upright | sideways |
|-|-|-|
| A4 | 190 by 262 | 277 by 175 |
| Letter | 195 by 244 | 259 by 180 |

Neighbors overlap by the largest button that's used, rounded up to a whole mm, and by at least 15 mm.
Sheets are refused, and nothing is saved, if that's over 100 mm, if the picture needs over 200 sheets, or
if their file is the drawing, the jar or the plan.

**To save paper,** add `--skip-blank`. A sheet is blank if its list has no buttons, even if it shows some
of the outline, or buttons that are listed for other sheets. Blank sheets get no page and no list, aren't
named as neighbors, and are crossed out on the map. The cutting stays the same, so the others keep their
numbers, and the limit of 200 counts the blank ones too. One more line is printed, such as
`Sheets left out: 1, 2, 4, 5.` or `Sheets left out: none.`

- A blank sheet is still saved if the others can't be laid together by their marks without it, as in the
  middle of a bar that has buttons only at its ends. If no button fits at all, nothing is left out.
- Beside a sheet that's left out, two sheets may overlap without naming each other, as at a corner. Lay
  them together by the marks that they share, and trim off any margin that would cover the one below.

## Drawings to watch out for
These drawings are still misread, and the program gives no warning.

| The drawing | What goes wrong | What to do |
|-|-|-|
| Its background gets its white from a CSS variable, as in `fill:var(--paper)`. | The background counts as a shape, so the buttons go around the picture and not in it. | Delete the background, or give it `fill="white"` in place of the variable. |
| Its page stretches it, by `preserveAspectRatio="none"`. | The stretch is ignored, so the plan has other proportions than you see. | Remove that attribute, and stretch the shapes themselves. |
| A shape is cut by a clip that's far larger than the page, by `mask-image` or by `-webkit-clip-path`. | The cut may be missed, so buttons go on the part that was cut off. | Cut the shape itself, and delete the clip or the mask. |
| It has a `<style media="print">`. | That style is applied, though you don't see it on the screen. A hole that it hides is filled with buttons. | Delete that style. |

Two more things may surprise you, and get no warning either.

- **Separate strokes aren't joined into one outline.** Each is closed by a straight line of its own, so a
  circle that's drawn as four arcs becomes four slivers around a bare middle. Join the strokes into one
  closed path first.
- **No button lies across the seam between shapes that touch.** Each shape is filled by itself, so a square
  that's made of thin strips may get no buttons at all. Merge the shapes first.

## The rules of drawings
Each closed loop is a shape, so one path may have several. Apply any mask or clip to the shapes that it cuts,
and size and place them by attributes, not by CSS. These five rules then choose the picture, in this order:

- **Lines** are left out, also from the width, and so are specks. That's any shape that fits between two
  parallel lines 0.1 mm apart, at finished size, as if it counted in the width. If every shape is that thin,
  only the exactly straight ones are left out.
- **Scraps** are left out in the same way. A scrap lies wholly off the `viewBox`, and shares no area with
  a shape that reaches the page. A shape that's partly on the page counts whole. With no `viewBox`, or no
  shape on the page, nothing is a scrap. The paper doesn't count here, so a speck off the page is a scrap
  even where it lies on the paper. If only the paper is on the page, what lies on it is the picture.
- **The paper** is left out too. That's the first shown shape, if it's an upright rectangle that's filled
  pure white, has no stroke, and holds all the others, of which there's at least one. Any other background
  counts as a shape, and turns the picture inside out. So delete one that's off-white, rounded or
  outlined, or that lies on the paper.
- **Copies** count once. Two outlines are copies if they're everywhere within 0.1 mm of each other, at
  finished size, however they're written. Only the first counts. But a copy of the paper that isn't white,
  such as a border around the page, counts as a shape.
- **Overlaps** are refused: two shapes that share some area, where neither holds the other. Merge or
  subtract them first. Shapes may touch, or cross by under 0.1 mm at finished size. A loop may cross
  itself, and the loops of one path may overlap if its fill rule is `evenodd`. What those cover twice is
  a hole.

[NOTES.md](NOTES.md) has the finer rules, of drawings and of everything else.

## What is proved, and what is only tested
A rule that's proved has been shown to hold for every silhouette and every jar. One that's tested has held on
all the examples that were tried. The proofs are about the plan as the program works it out, and they share
these limits:

- They start from the drawing and the jar as the program has read them, with curves cut into short straight
  pieces. Reading them is only tested, and some drawings are misread, as is said above.
- Drawing the plan and the sheets, and writing the lists out, are only tested.
- Nothing proves that a run finishes, or that it never crashes.

### Checked on every run
The program searches for a place for each button, and then checks that place. The checks are proved. If a
button would break one of these rules, the program stops, and saves nothing.

- No two buttons overlap.
- Every button is inside the silhouette, to a hundredth of a millimeter. None crosses the outline or a
  hole's edge.
- For every size and color, the used and leftover buttons add up to what you had.

It's also proved that the checks never turn down a button that's in the jar and has room.

### Proved

| This is proved | This part of it is only tested |
|-|-|
| The parts that the program finds to be narrow get their buttons first, until it finds no more room there. Those buttons are never moved, or swapped for another size. | It finds the right parts, gives them small buttons, and misses no gap in them. |
| After the edge is lined, the program goes on filling the picture until it finds no gap. | The edge gets a full row, the largest gaps go first, and none is missed. |
| Each place that the program picks gets one button on the plan, of the size that it picked. | Its color suits the mix. |
| You glue the narrow parts first, then the edge, then the filling, since the numbers go in that order. In the narrow parts and the filling, they follow a fixed route over the page. | That route keeps to nearby buttons, and the edge's numbers go along the edge. |
| Under each size and color, the key has just the numbers of those buttons, in order. | |
| The printed list has a row for each size and color, with what you had, how many the plan uses, and the rest. | Its totals are right, and so is the way that it writes a size. |
| The sheets overlap as "Printing it at home" says, and cover the silhouette in the fewest columns and rows. They go upright or sideways, whichever needs fewer. A picture is refused for sheets just when the overlap is over 100 mm, or both ways need over 200. | A sheet shows as much as the table says, the sheets for each way are counted rightly, and you're told the right reason for a refusal. |
| You count each button out once. It's listed under its own size and color for the first sheet that shows it whole, and for no other. For every size and color, the lists add up to what's used. This relies on a check in every run, that no button reaches beyond the sheets or is wider than their overlap. | Each page shows the part of the picture that its list was made for, and the printed totals are right. |
| When `--skip-blank` chooses the sheets to leave out, it never chooses one that a button belongs to, and chooses none if no button fits. It gives them from the lowest number up. | It does choose the blank sheets, and keeps those that join the rest. The saved file and the last printed line follow its choice. |

### Only tested
Most of these are tried on generated shapes or jars, against slow, plain measurements.

- The search never proposes a button that the checks refuse.
- Narrow parts are found, and are left with no room for any button that went elsewhere. That's tried
  on straight, bent, tapering and slanted limbs, and on tangled shapes. Fixed cases try the default
  narrow width.
- No narrow place has room for a button that went to a wider one, which more sizes fit. That's tried on
  rows of ears and on tapering limbs.
- No leftover button fits a remaining gap.
- The colors are spread evenly, in whole plans from jars of mixed sizes and colors. Among any button's
  nearest 30, each color has to be within 8.5 of the number that an even mix of those sizes would have.
  Where each color has a size of its own, within a fifth of the others, the commonest color among those 30
  has to be within 10 of an even share, and each size among any 20 along a wall within 5 of its share.
- The drawing and the jar are read correctly, and the straight pieces follow the curves.
- Lines, hidden shapes, scraps, the paper and copies are left out, and overlaps are refused. So are CSS that
  sizes or moves a shape, and a `<switch>` with shapes in several choices. Overlaps are tried against a
  count of grid squares.
- The SVG and the printed list show the plan as it is.
- The sheets show each button as the plan does, and their marks coincide and hide no figures. The map and
  the lists keep to their pages.
- Asking for sheets changes neither the plan nor the list, and overwrites no input and no plan.
- With `--skip-blank`, the saved sheets can be laid together by their marks, and no blank one among them
  could be spared, if any button fits. Each has the same window and list as without it, and the last line
  names just those that are missing.
- A browser prints each page on one sheet, at true size. That's tried in Chromium alone, to PDF.

## Working on the program
`stet prove` checks the proofs, and `stet test --scripts` runs the tests. One of its scripts runs the command
under "Your first plan", compares what it prints with this page, and checks rules 1 to 7 of NOTES.md on the
saved plan, against the hare's true curves. Another checks that paper, scraps, lines, copies and hidden shapes
don't change that plan, and a third packs a wreath of over 10,000 buttons. Others check the hare's sheets and
a set of 200 against their plans, compare sheets with and without `--skip-blank`, give `--sheets` links to the
other files, and print sheets if Chromium is installed.

To read the code, start at src/main.stet. From there, outline.stet reads the drawing, layout.stet places the
buttons, plan_svg.stet draws the plan, and booklet.stet draws the sheets. The five rules of drawings are
applied in picture.stet.
