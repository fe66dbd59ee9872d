# Notes

## Rules that must always hold
1. Digits after the decimal point sort as a fraction: 641.5945 stands before 641.6.
2. A book that's on loan is never shown as a landmark.
3. The spines beside a book are the ones that should stand on that shelf, in order, with none
   skipped.
4. I'm never sent to the same shelf twice, or back to the shelf where the book belongs.
5. Each suggested shelf names one slip, and that slip alone really leads there.
6. A mistake in my files is reported with its line. No book is silently dropped or guessed at.
7. I'm told that a call number has no shelf only when no range covers it.
8. Writing a comma for a decimal point never changes a book's place or its shelves to check.
9. Wherever a book was put back among those with its call number, that shelf is its own or is on my
   list to check.
10. If one misreading leaves a book in a gap, I'm shown where in that collection the shelver would
    have put it down: beside the nearest other book on each side that's in and has a shelf. That
    never looks past another collection, or past a side whose shelf is the book's own or is listed
    already.
11. In a label with no Dewey number, the word that names the author is never called an overlooked
    prefix, however I write my ranges.
12. A search finds the same books whether its words are parted by spaces or by pasted tabs.

## Other rules
These are the ones that neither SPEC.md nor README.md gives.

### Call numbers
- Call numbers with no prefix come first, and then the collections alphabetically.
- Case, accents and a number's spare zeros don't affect the order or the ranges, so one that ends at
  `641.50` takes in 641.55. A volume or a year that's a word of its own sorts as a whole number.
- The digits of an author's mark, as in S54, sort as a fraction. Letters after them only break a
  tie, so S54m stands before S541.
- Punctuation parts words as a space does, so `J/FIC` and `N/F` are two words each. An apostrophe
  doesn't, and nor does a slash at or after a decimal point, as in `641/.5/945`. A point between
  digits is always a decimal point.
- At the start of a label, letters that touch digits are a prefix and a number, so a label that's
  only a mark, `S54`, stands after `S6`. `REF q641.5` has a mark and no number, so it stands apart
  from `REF q 641.5` and has no slips in its digits.
- Any number straight after the prefixes counts as a Dewey number in telling collections apart, so
  `J 92 LINCOLN` is in the collection of `J 641.5`.

### Authors and titles
- A symbol parts words as punctuation does, and `1,000` is two numbers.
- A number that starts a word may be of any length, and the rest of the word breaks a tie. Later
  digits, as in `B12`, are compared one by one.
- The opening A that's skipped includes the A of `A-Z` and the À of `À la carte`.

### Shelves
- A shelf may start at or after another's last call number, even inside what that takes in. Ranges
  that overlap further, run backward, start alike or share a name are refused. Shelves start alike
  if their first call numbers, authors and titles all stand together, however they're spelled.
- A shelf's spines are its own books alone, so those on both sides of an inner shelf stand together.
  Browsing stays in call number order, so the outer shelf comes up twice, and Left and Right stop
  at each change of shelf.

### The list to check
- A misread label is spelled with a point: `641,5945` is "read as 614.5945". It leads to the one
  shelf where the book would then belong, and not to that call number's other shelves.
- The row for reading only the label has the open book's label.

### The screens
- A book that isn't in is drawn as an outline when it's opened.
- A search needs every word to be somewhere in the title or the author, and ignores case, accents
  and apostrophes. Any blank counts as a space. A search that's empty or only spaces is blank, even
  if another book has been selected in its list.
- Every list shows a shelf's name in full if it takes no more than a quarter of the screen's width.
  On a narrow screen the lists of books still give it up to 16 columns, and the list to check gives
  it all that the slip leaves. A name that must be cut loses its middle.

### The files
- The files are read once, at the start, and are never changed.
- Cells are separated by commas, semicolons, tabs or bars, whichever the header has.
- Only the first mistake is reported, with exit code 1. An unknown status, a blank title and a
  missing call number are mistakes. A blank author or a blank row isn't.
- A line that isn't UTF-8 is reported ahead of any other mistake in its file.
- The first author that a shelf's first title needs may be blank. If no book has it, that's reported
  ahead of any overlap that it causes.
- A quoted cell may have several lines. It looks like two stray quotes if its first and last lines
  would be whole rows without the quotes. If those lines have commas to spare, it's still refused in
  the shelves, and in the holdings if it also has a status between its commas.
