# Notes

## Open questions about the spec
- **Are `A1` and `a1` the same line?** Here they aren't, and nor are names in look-alike letters, such
  as a Latin and a Cyrillic A. If they're really one line, its spare seeds are drawn twice, out of
  its reserve. Refusing them would be safer, but would also refuse a collection that tells lines
  apart by case.
- **Must the draw be the most even of all that reach the minimum?** Here it's only the most even of
  those that expect at least as many plants as it does. One that lands closer to the minimum can be
  more even, and take fewer seeds. With rates of 0.2, 0.6 and 1 and a minimum of 4, the planner draws
  8, 3 and 1 seeds, though 7, 3 and 1 would do. Finding the best of all is a knapsack search, which
  can be very slow, and its draws needn't keep rule 6 or the order of ties.
- **Should a cell with a line break in it be refused?** Here it isn't, since spreadsheets write notes
  that way. But in a sheet that's typed by hand, two stray quotes, such as ditto marks in a column of
  notes, make one cell of all that's between them. The lines in it are left out with no warning.
- **Is a line that's already below its reserve an error?** Here it isn't. It's left alone.
- **Should a plan that's out of reach still give a draw?** Here it does: every spare seed that can
  sprout. It's marked as out of reach, so that nobody takes it for a success.

## Rules that must always hold
1. No line is ever drawn below its reserve.
2. No seed is taken from a line that can't sprout.
3. If my stocks can give the minimum, the draw expects at least that many plants, and less than one
   plant more. It stops at the seed that reaches the minimum.
4. If they can't, I'm told so, along with the most plants that could be expected.
5. Expected plants are spread as evenly as stocks allow: no other draw that expects at least as many
   plants has a smaller sum of squares of expected plants per line.
6. A poorer sprouter never gets fewer seeds than a better one, unless it has run out or can't sprout.
7. A sheet that's mistyped, or lists a line twice, is refused. It's never guessed at. The library
   refuses a list that has a line twice, too. Names that print the same are one line.
8. What's printed is the plan. In each row, Draw and Left add up to Stock, and the note is true. The
   verdict's totals are those of the rows, and it says "reached" only if they reach my minimum.

## Other rules
- A row has one note at most. "can't sprout" comes before "already below reserve" or "no more to
  spare".
- A name of over 60 characters is printed whole, but its row isn't lined up with the others.
- With a minimum that's small beside the number of lines, a line that could sprout may get no seed.
- A blank cell is refused, even for a reserve. Write 0 for none.
- A rate with too many decimal places is refused, and never rounded. Zeros at its end don't count,
  and it may have an exponent, as in `5E-05`.
- Spaces around a cell are dropped, and empty rows are skipped, even above the header.
- A row with more or fewer cells than the header is refused. So is a header that has one of the four
  columns twice.
- Names are compared without their invisible and control characters (tabs and line breaks among
  them), or the spaces around them. Any run of spaces, of any kind, counts as one, and it doesn't
  matter how an accent is stored. A name with nothing left is blank. The plan keeps each name as it
  was given.
- A sheet with a header and no lines is valid, and can give no plants.
