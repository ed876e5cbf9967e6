// Finds the shapes that only repeat an earlier one.
