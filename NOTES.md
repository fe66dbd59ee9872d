# Notes

## Open questions
- **Which classification?** The spec names none. Its decimal points and collection prefixes suggest
  Dewey, so call numbers are read as Dewey, beside ones with no number, such as `FIC AUSTEN`.
- **What is "a missed decimal point"?** It can mean that the digits after the point were taken for
  a whole number, or that the shelver stopped reading at the point. Both are tried, as two slips.
- **Which places are "most likely"?** There are no figures to go by, so the order of the slips is a
  judgment. README.md lists it.

## Rules that must always hold
1. Digits after the decimal point sort as a fraction: 641.5945 stands before 641.6.
2. A book that's on loan is never shown as a landmark.
3. The spines beside a book are the ones that should stand there, in order, with none skipped.
4. I'm never sent to the same shelf twice, or back to the shelf where the book belongs.
5. Each suggested shelf names one slip, and that slip alone really leads there.
6. A mistake in my files is reported with its line. No book is silently dropped or guessed at.
