// Finds the shapes that are so thin that they are only lines, or specks.
