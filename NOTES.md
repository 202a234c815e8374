# Notes

## Open questions
- **What about people between two of a maker's whole numbers?** A table with S at 160-169 cm and M
  at 170-179 cm says nothing about 169.5 cm. Ranges are taken as written, so neither size fits that
  person, and the gap is on the list of people nothing fits. A manager who trusts the sizes to meet
  can enter 160-170.
- **Which size is the first choice?** The spec doesn't say. It's the one that the shop owns most of,
  since that's the likeliest to be on the rack.

## Rules that must always hold
1. A size in a cell fits everyone in that cell, in metric and in customary units.
2. Everyone within a chart's range is in exactly one row and one column.
3. Staff are never sent for gear that the shop doesn't own, and a fallback is never the first choice
   again.
4. A cell is empty, or has no fallback, only if no size, or no second size, fits all of it.
5. Everyone whom the stock fits is either offered a size by the chart or listed for the manager.
6. The list of people nothing fits has all of them, and nobody else.
7. A rack tag never promises a wider range than the maker does.
