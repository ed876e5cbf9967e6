# Silhouettes Full of Buttons

Packs a jar of round buttons into a silhouette. Narrow parts such as ears get their pick of the small
buttons first. Then the edge is lined, the largest remaining gaps are filled, and the colors are
mixed evenly. It saves a numbered gluing plan as SVG, and prints what stays in the jar.

    stet build
    tmp/main examples/hare.svg examples/jar.csv --width 360 -o /tmp/plan.svg

Print the plan at full size, and check it against its 100 mm ruler. A key under the picture lists the
numbers for each size and color.

| Option | Meaning |
|-|-|
| `-w`, `--width MM` | How wide the finished silhouette is. |
| `-o`, `--out PLAN` | Where to save the plan. |
| `--narrow MM` | Parts thinner than this pick first. By default it's five small buttons, or half of the widest place if that's less. |

**The outline** is an SVG drawing of paths, polygons, circles, ellipses and rectangles. A shape inside
another is a hole, and so is the overlap of two, so merge overlapping shapes and delete any background
rectangle first.

**The jar** is a CSV file, with diameters in millimeters. A color is a CSS color, or a name of your own
with a CSS color in the optional `paint` column.

    diameter,color,count,paint
    9,light blue,40,
    11.5,pearl,25,#f2ead8

It exits with 1 for a mistake in the outline or the jar, 2 for a wrong option or a file that can't be
read, and 3 if the output couldn't be written.

## How sure it is

**Checked on every run, by checks that are proved.** The search proposes each button, and the plan
takes it only if these stay true. Otherwise the program stops, and saves nothing.

- No two buttons overlap.
- No button crosses the outline or a hole's edge, as those are cut into short straight pieces.
- For every size and color, the used and leftover buttons add up to the stock.

Each button's center is also checked to be inside the silhouette, but telling inside from outside is
only tested.

**Proved.** The stage for narrow parts finishes before the edge or the interior takes any button.

**Only tested.**

- The search never proposes a button that those checks refuse.
- Narrow parts are found, and are left with no room for any button that went elsewhere.
- No leftover button fits a remaining gap.
- The colors are spread evenly.
- The outline and the jar are read correctly, and the straight pieces follow the curves.
- The SVG and the printed list show the plan as it is.
