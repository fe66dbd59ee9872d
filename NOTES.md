# Notes

## Open questions
- **Which word has its letters swapped, if the one that names the author comes later?** The ticket
  only says that it isn't a prefix. So it's still the first word after the prefixes: the LE of
  `FIC LE GUIN`, even by `Ursula Le Guin`, but also the NEW of `NEW FIC DAH` if no range has NEW.
- **Is the 100 in Oda's `ODA 100` a Dewey number?** It looks just like `REF 100`, so it still is,
  and ODA can be called an overlooked prefix there. In `FIC ODA 100` and `ODA no.100` it's a volume,
  whatever the ranges, since rule 11 would otherwise depend on them.

## Rules that must always hold
1. Digits after the decimal point sort as a fraction: 641.5945 stands before 641.6.
2. A book that's on loan is never shown as a landmark.
3. The spines beside a book are the ones that should stand on that shelf, in order, with none
   skipped.
4. I'm never sent to the same shelf twice, or back to the shelf where the book belongs.
5. Each suggested shelf names one slip, and that slip alone really leads there.
6. A mistake in my files is reported with its line. No book is silently dropped or guessed at.
7. I'm told that a call number has no shelf only when no range covers it.
8. Writing a comma for a decimal point never changes a book's place or its shelves to check.
9. Wherever a book was put back among those with its call number, that shelf is its own or is on my
   list to check.
10. If one misreading leaves a book in a gap, I'm shown where in that collection the shelver would
    have put it down. That passes over books that are on loan or away, but never looks past another
    collection.
11. In a label with no Dewey number, the word that names the author is never called an overlooked
    prefix, however I write my ranges.
12. A search finds the same books whether its words are parted by spaces or by pasted tabs.

## Other rules
- Call numbers are read as Dewey, beside ones that are made of words, such as `FIC AUSTEN`.
- Call numbers with no prefix come first, and then the collections alphabetically.
- Case, accents and a number's spare zeros don't affect the order or the ranges, so one that ends at
  `641.50` takes in 641.55. A volume or a year that's a word of its own sorts as a whole number.
- The digits of an author's mark, as in S54, sort as a fraction. Letters after them only break a
  tie, so S54m stands before S541.
- Punctuation parts words as a space does, so `J/FIC` and `N/F` are two words each. An apostrophe
  doesn't, and nor does a slash at or after a decimal point, as in `641/.5/945`. A point between
  digits is always a decimal point, and a comma is read just as a point would be, even in `641,/5`
  or `914,'24`. A space always ends a number.
- Letters that touch digits are a prefix and a number at the start of a label, so a label that's
  only a mark, `S54`, stands after `S6`. Later they're an author's mark, so `v10` stands before
  `v2`, and `REF q641.5` stands apart from `REF q 641.5` and has no slips in its digits.
- A label is shown as it was written, but a misread one is spelled with a point: `641,5945` is
  "read as 614.5945".
- Books with the same call number stand by author, then title, then file order. Those are compared
  word by word, without case, accents or apostrophes, and what ends first stands first. Other
  punctuation parts words, and so does a symbol, so `1,000` is two numbers.
- Digits that start a word of an author or a title are a whole number of any length, ahead of
  letters. The rest of the word breaks a tie. Later digits, as in `B12`, are compared one by one.
- A title's opening A, An or The is skipped, unless it's the only word. That includes the A of
  `A-Z` and the À of `À la carte`. In an author with no comma, what follows the last space goes
  first.
- Browsing lists only the books that are in. A search finds them all and shows their status, and one
  that isn't in is drawn as an outline when it's opened. A book that's away isn't a landmark either.
- A search needs every word to be somewhere in the title or the author, and ignores case, accents
  and apostrophes. A pasted tab, or any other blank, counts as a space.
- Esc leaves a search for the place where the selected book stands. If the search is blank or has
  found nothing, it returns to the book where browsing was. Blank means empty or only spaces, even
  if another book has been selected in its list.
- Shelves may leave gaps. A book in a gap is listed with no shelf, and is drawn among its nearest
  neighbors.
- A misread call number that no range covers leads to the shelf of the nearest other book on each
  side that's in and has a shelf, if that book is in its collection. If that shelf is the book's
  own, or is listed already, the side adds nothing. A missed decimal point that stops at a book with
  no shelf isn't suggested.
- Two call numbers are in one collection if they have the same prefixes, and both or neither have a
  Dewey number. Any number straight after the prefixes counts here, so `J 92 LINCOLN` is in the
  collection of `J 641.5`.
- A shelf may start at or after another's last call number, even inside what that takes in. Ranges
  that overlap further, run backward, start alike or share a name are refused. Shelves start alike
  if their first call numbers, authors and titles all stand together, however they're spelled.
- Of the shelves that cover a book's call number, it belongs on the last to start at or before it,
  or on the first if all start after it. So identical copies are never parted.
- A shelf's first title is a mistake unless a book with its first call number, of any status, has
  its first author, which may be blank. That's reported ahead of any overlap that it causes.
- A misread call number gets its shelf just as a book does, by the book's own author and title, and
  "look here" is after any equals. That call number's other shelves aren't listed.
- "Read only the label" leads to each other shelf where a book with the same call number belongs,
  whatever its status, in shelf order. Its row has the open book's label, and "look here" is just
  after that shelf's part of the call number.
- A shelf's spines are its own books alone, so those on both sides of an inner shelf stand together.
  Browsing stays in call number order, so the outer shelf comes up twice, and Left and Right stop
  at each change of shelf.
- A number with three digits before any point is a Dewey number, unless it follows `v` or `vol`, or
  it's a whole number that ends a label after a prefix and an author, or after several words of
  which one names the author. So `FIC ODA no.100` and Oda's `ODA no.100` are novels, but the 100 in
  `ODA 100` or `FIC ODA no.100 c.2` is taken for Dewey.
- A missed decimal point is tried in both of its readings, as two slips: the digits after the point
  are taken for a whole number, or they're ignored. The first leads to the shelf of the very book at
  which it stops, and "look here" is beside that book.
- The slips are likeliest in the order that README.md gives. If several lead to one shelf, it names
  the likeliest, even if that one only falls in a gap beside it.
- Every list shows a shelf's name in full if it takes no more than a quarter of the screen's width.
  On a narrow screen the lists of books still give it up to 16 columns, and the list to check gives
  it all that the slip leaves. A name that must be cut loses its middle.
- Cells are separated by commas, semicolons, tabs or bars, whichever the header has.
- The first mistake in a file stops the program with exit code 1. An unknown status, a blank title
  and a missing call number are mistakes. A blank author or a blank row isn't. The encoding is
  checked before the rows, so a line that isn't UTF-8 is reported ahead of any other mistake.
- A quoted cell may have several lines. It's refused if its first and last lines would be whole rows
  without the quotes, since two stray quotes would otherwise hide the books between them. If those
  lines have commas to spare, it's still refused in the shelves, and in the holdings if it also has
  a status between its commas. That goes for a real cell of that shape too.
- The files are read once, at the start, and are never changed.
