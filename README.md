# Silhouettes Full of Buttons

Packs a jar of round buttons into a silhouette. Narrow parts such as ears get their pick of the small
buttons first. Then the edge is lined, the largest remaining gaps are filled, and the colors are
mixed evenly. It saves a numbered gluing plan as SVG, and prints what stays in the jar.

    stet build
    tmp/main examples/hare.svg examples/jar.csv --width 360 -o /tmp/plan.svg

Print the plan at full size, and check it against its 100 mm ruler. A key under the picture lists the
numbers for each size and color.

| Option | Meaning |
|-|-|
| `-w`, `--width MM` | How wide the finished silhouette is. |
| `-o`, `--out PLAN` | Where to save the plan. |
| `--narrow MM` | Parts thinner than this pick first. By default it's five small buttons, or half of the widest place if that's less. |

**The outline** is an SVG drawing of paths, polygons, circles, ellipses and rectangles. A shape inside
another is a hole, whatever its color. Each closed loop is a shape, so one path may have several. Apply
any mask or clip to the shapes that it cuts, and size and place them by attributes, not by CSS. These
three rules apply in order:

- **Scraps** are left out, also from the width. A scrap lies wholly off the `viewBox`, and shares no area
  with a shape that reaches the page. A shape that's partly on the page counts whole. With no `viewBox`,
  or no shape on the page, nothing is a scrap. The paper doesn't count here, so a speck off the page is a
  scrap even where it lies on the paper.
- **The paper** is left out in the same way. That's the first shown shape, if it's an upright
  rectangle that's filled pure white, has no stroke, and holds all the others, of which there's at least
  one. Any other background counts as a shape, and turns the picture inside out. So delete one that's
  off-white, rounded or outlined, or that lies on the paper.
- **Overlaps** are refused: two shapes that share some area, where neither holds the other. Merge or
  subtract them first. Shapes may touch, or cross by under 0.1 mm at finished size. A loop may cross
  itself, and the loops of one path may overlap if its fill rule is `evenodd`. What those cover twice is
  a hole.

**The jar** is a CSV file, with diameters in millimeters. A color is a CSS color, or a name of your own
with a CSS color in the optional `paint` column.

    diameter,color,count,paint
    9,light blue,40,
    11.5,pearl,25,#f2ead8

It exits with 1 for a mistake in the outline or the jar, 2 for a wrong option or a file that can't be
read, and 3 if the output couldn't be written.

## How sure it is
The proofs are about runs that finish. Nothing proves that the search ends, or that it never panics.

**Checked on every run, by checks that are proved.** The search proposes each button, and the plan
takes it only if these stay true. Otherwise the program stops, and saves nothing.

- No two buttons overlap.
- Every point under a button, to a hundredth of a millimeter, is inside the silhouette, and no part of
  the outline or of a hole's edge is under it. That's the outline once it's cut into short straight
  pieces. Inside is defined apart from the code: a ray from the point meets those an odd number of times.
- For every size and color, the used and leftover buttons add up to the stock.

The checks are also proved to accept every button that's in stock and has room.

**Proved.**

| What's proved | Where the proof stops |
|-|-|
| The narrow parts pick before the edge or the interior takes any button, and no later stage changes their picks. Their stage fills the region that it found, until a search of it finds no gap. | That the region is the narrow parts, and that the search misses no gap, are only tested. |
| Once the edge is lined, the whole picture is filled until a search finds no gap. | It's the same search. |
| The plan has each place that was found once, with a button of the size that it was found for. | Which color it gets is only tested. |
| Numbers go through the narrow parts, then the edge, then the filling. In the first and the last, they follow a fixed tour of the page. | That the tour keeps to nearby buttons, and the order along the edge, are only tested. |
| The key's list for a size and color has just the numbers of those buttons, in order. | Writing the lists on the page is only tested. |
| The printed list has a row for each size and color, with what you had, how many the plan uses, and the rest. | Its totals, its layout and how a size is written are only tested. |

**Only tested.** Most of these are tried on generated shapes or jars, against slow, plain measurements.

- The search never proposes a button that the checks refuse.
- Narrow parts are found, and are left with no room for any button that went elsewhere. That's tried
  on straight, bent, tapering and slanted limbs, and on tangled shapes. Fixed cases try the default
  narrow width.
- No leftover button fits a remaining gap.
- The colors are spread evenly, in whole plans from jars of mixed sizes and colors. Among any button's
  nearest 30, each color has to be within 8.5 buttons of its share of their sizes. Colors that come in
  sizes of their own, within a fifth of each other, are tried against a looser bound.
- The outline and the jar are read correctly, and the straight pieces follow the curves.
- The paper and the scraps are left out, and overlaps are refused. So are CSS that sizes or moves a
  shape, and a `<switch>` with shapes in several choices. Overlaps are tried against a count of grid
  squares.
- The SVG and the printed list show the plan as it is.

`stet prove` checks the proofs, and `stet test --scripts` runs the tests. One of its scripts runs the
command at the top of this page, and checks rules 1 to 7 of NOTES.md on the saved plan, against the
hare's true curves. Another checks that paper and a scrap don't change that plan, and a third packs a
wreath of over 10,000 buttons.
