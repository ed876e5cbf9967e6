# Notes

## Open questions
The spec is a short brief. These are the readings that were chosen, and the owner may want others.

- **What is narrow?** A place where two sides of the outline face each other, closer together than
  three middling buttons. `--narrow` sets another width.
- **What is small?** A button that's no larger than the jar's middling (median) button.
- **What is an even mix?** Each size is used in the jar's own proportions of color, and each color is
  spread over the picture. It doesn't mean equal numbers of every color.

## Rules that must always hold
1. No two buttons overlap.
2. Every button lies inside the silhouette. None crosses the outline, or covers any part of a hole.
3. For every size and color, the buttons in the picture and those left in the jar add up to what I had.
4. Narrow parts pick first. No button goes to the broad parts, or stays in the jar, while a narrow
   part has room for it.
5. No button stays in the jar while the picture has a gap that it fits.
6. The colors are spread evenly, without patches of one color.
7. The plan shows each button once, with its own number, at its true size and place.
