# Where Is That Book

The catalog says that a book is in, but it isn't on its shelf. This terminal program helps a
librarian to find it. It draws the book among the spines that should stand beside it, and lists the
other shelves where one slip by a shelver would have put it.

The first three sections are all that you need on your first day. After those,
[the fine points](#the-fine-points) give the exact rules, and [the limits](#limits) say what to do
if an answer looks wrong. The last two sections say [what's proved](#whats-proved) and
[what's only tested](#whats-only-tested).

## Try it
In this folder, build the program and start it with the sample library:

    stet build
    tmp/main sample/holdings.csv sample/shelves.csv

Suppose that a visitor can't find Marcella Hazan's cookbook. Type `/hazan`, and press Enter twice. A
terminal of 80 columns and 24 rows then shows this:

```text
 Essentials of Classic Italian Cooking, by Marcella Hazan
 Call number 641.5945 HAZ. The catalog says that it's in.
 ──────────────────────────────────────────────────────────────────────────────
 Check  Slip                  What happened
 B4     Missed decimal point  as a whole number, it follows 641.86 SAF        ┃
 B1     Swapped digits        read as 614.5945 HAZ                            ┃
 A3     Swapped digits        read as 461.5945 HAZ                            ┃
 B2     Ignored decimals      read as 641 HAZ                                 ┃
 A4     Look-alike digit      read as 541.5945 HAZ
 ──────────────────────────────────────────────────────────────────────────────
 1 of 6. Shelf B4: 641.6 to 699
       ┌───────┐         ┌───────┐
      █│  The  │┌───────┐│Dessert│┌╌╌╌╌╌╌╌╌╌╌┐┌────────────┐┌──────┐█
      █│ River ││ Flour ││Person │╎Essentials╎│ The Life-  ││ Good │█
      █│Cottage││ Water ││       │╎of Classic╎│  Changing  ││  to  │█
      █│ Meat  ││ Salt  ││       │╎ Italian  ╎│  Magic of  ││Great │█
      █│ Book  ││ Yeast ││       │╎ Cooking  ╎│ Tidying Up ││      │█
      █│       ││       ││       │╎          ╎│            ││      │█
      █│641.66 ││641.815││641.86 │╎ 641.5945 ╎│    648     ││658.4 │█
      █│  FEA  ││  FOR  ││  SAF  │╎   HAZ    ╎│    KON     ││ COL  │█
      █└───────┘└───────┘└───────┘└╌╌╌╌╌╌╌╌╌╌┘└────────────┘└──────┘█
 ▀▀▀▀▀▀▀▀▀▀▀▀▀▀▀▀▀▀▀▀▀▀▀▀▀▀▀▀▀▀▀▀▀▀▀▀▀▀▀▀▀▀▀▀▀▀▀▀▀▀▀▀▀▀▀▀▀▀▀▀▀▀▀▀▀▀▀▀▀▀▀▀▀▀▀▀▀▀
                                  ▲ look here
 escape back  q quit
```

The book belongs on shelf B3, but the likeliest other place is on B4, just after Dessert Person. A
shelver who missed the decimal point would have taken .5945 for more than .86. Press `q` to quit.

## Finding a missing book
1. Press `/`, and type some words of the title or the author. A search also finds books that aren't
   in, and shows each one's status. Choose the book with Up and Down.
2. Press Enter to see its shelf, and the spines that should stand on each side of it. Look there
   first. Those neighbors are its **landmarks**, and a book that's on loan or away is never one.
3. Press Enter again for the other shelves to check, with the likeliest first. Each row names the
   **slip**, which is the one mistake that would have put the book there.
4. Go down the list. The picture shows where to look on the shelf that you've chosen.

When you aren't searching, you can browse the books that are in, in call number order.

| Key | What it does |
|-|-|
| Up, Down, Page Up, Page Down | Chooses a book, or a shelf to check |
| Left, Right | Moves a shelf at a time while browsing |
| / | Searches titles and authors as you type |
| Enter | Opens the book, and then lists the other shelves |
| Esc | Goes back. From a search it goes to the selected book, or to where you were browsing if the search is blank or has found nothing |
| q | Quits, except while you type a search. Ctrl-C always does |

## Loading your own library
Give the program your holdings and your shelves, in place of the sample's two files. Both are CSV in
UTF-8, with a header. Columns may be in any order, and others are ignored. If a file has a mistake,
the program stops and names its line.

- **The holdings** have `call number`, `title`, `author` and `status`, with a row for each copy. The
  status is `in` (or available, checked in, on shelf), `on loan` (or out, checked out, overdue) or
  `away` (or missing, lost, in transit, on hold, repair).
- **The shelves** have `shelf`, `first` and `last`, with a row for each shelf's name and its range
  of call numbers. A range takes in all that begins with its last call number, so `500` to `599` has
  599.75, and `FIC A` to `FIC D` has FIC DICKENS.

A call number may have a Dewey number, as `J 641.5 KAT` does, or be made of words, as `FIC AUSTEN`
is. Digits after a decimal point sort as a fraction, so 641.5945 stands before 641.6. A book that no
range covers is listed with "(none)" for its shelf.

## The fine points
### The slips, likeliest first
| Slip | Example |
|-|-|
| Read only the label | FIC PAT is put on another shelf where a FIC PAT belongs |
| Overlooked prefix | J 641.5 is read as 641.5 |
| Missed decimal point | 641.5945 is put after 641.86, as if 5945 were more than 86 |
| Swapped digits | 641.5 is read as 614.5 |
| Ignored decimals | 641.5945 is read as 641 |
| Skipped digit, of several after the point | 641.594 is read as 641.94 |
| Swapped letters, among the author's first three | FIC DAH is read as FIC ADH |
| Look-alike digit: 0 and 8, 1 and 7, 3 and 8, 5 and 6, 6 and 8 | 641 is read as 541 |

A book whose call number is misread keeps its own author and title, and those choose its shelf.

### Ranges inside others
Of the ranges that cover a call number, the one that starts last gets it. So `FIC PAT` to `FIC PAT`
takes Patterson out of `FIC N` to `FIC P`, which keeps FIC PIC.

### Decimal commas
In both files, a comma is read just as a point would be, so `641,5945` is 641.5945, `641/,5` and
`641',5` are 641.5, and `v.1,2` stands between `v.1` and `v.3`. A space still ends the number, as in
`914, 2024`. Labels are shown as you wrote them. If commas also separate the cells, a cell that has
one needs quotes.

### One call number over several shelves
Books with the same call number stand by author, then title, then their order in the file.

- Names and titles are compared word by word, ignoring case, accents and apostrophes. Other
  punctuation parts words. What ends first stands first, so a blank author leads.
- Digits that start a word are a whole number, ahead of letters: 2nd Chance, 10th Anniversary, Zoo.
- A title's opening A, An or The is skipped, unless it's the only word.
- In an author with no comma, what follows the last space goes first, so `James Patterson` is
  `Patterson, James`. **Other surnames need the comma:** write `Le Guin, Ursula K.`, or she's filed
  under Guin.

The shelves file may also have `first author` and `first title`, either or both. They say where a
shelf starts within its first call number, so several shelves can share one if their starts differ.
The sample has these, which you can see by searching for `jester`:

| shelf | first | last | first author | first title |
|-|-|-|-|-|
| Fiction 2 | FIC H | FIC PAT | | |
| Patterson | FIC PAT | FIC PAT | Patterson, James | Cross |
| Fiction 3 | FIC PAT | FIC Z | Patterson, James | The Quickie |

Of the shelves that cover a book's call number, it belongs on the last to start at or before it. If
all start after it, it belongs on the first. A blank title is the start of that author, and two
blanks are the start of the call number.

You needn't own the first title. But if you give one, some book with that call number must have that
author, whatever its status. A bare `Patterson` with `Cross` is a mistake, since that would start
the shelf ahead of all of James Patterson.

### Which words are prefixes
A prefix, such as J or FIC, names the collection that a book is in.

A book's surname is the first word that its author is filed under: Dahl, for `Roald Dahl`. A word of
its label **names the author** if it's the whole surname, or its first three or more letters,
ignoring case, accents and apostrophes. If several words do, it's the last.

A label's first number is a **Dewey number** if it starts the label, or if it has three digits
before any point and doesn't follow `v` or `vol`. But a whole number that ends a label after several
words is a volume, if the label names the author or a range's first or last call number starts with
its first word. So `FIC ODA no.100` and Oda's `ODA no.100` are novels, but the 100 in a bare
`ODA 100` is a Dewey number.

The first of these that applies decides a label's prefixes:

1. If it has a Dewey number, the words before that are its prefixes.
2. A label of one word that doesn't name the author, such as `E` or `DVD`, is a **prefix alone** if
   a range's first or last call number starts with that word. It's in that prefix's collection, and
   has no slip but reading only the label.
3. Otherwise the shelves decide. From the left, a word is a prefix if a range's first or last call
   number starts with it, or if both ends of a range go on from it, as `J E A` and `J E Z` do from
   `J E`. The prefixes always stop short of the word that names the author, of a number, and of the
   last word.

Letters are swapped in the first word after the prefixes, even if a later one names the author. If a
number comes straight after the prefixes, they're swapped in the word after that. A misread label is
split up in the same way, with the book's own author, except that swapped letters never change its
prefixes.

**This can still guess wrong,** as for a blank author or a label of two letters. If a range starts
at `DA R`, then Dahl's `DA` is taken for a prefix, and his list to check is wrong. Fill in the
author, and use at least three letters of the surname. A label that's just `FIC` is taken for the
author if the book is by Ficino, so write `FIC FIC`.

### A slip that falls between two shelves
If no range covers a misread call number, the shelver still puts the book down, at the end of one
shelf or the start of the next. So the list has the shelf of the nearest other book on each side. If
A ends at `425 KAY` and B starts at `430 ORR`, then `J 429 FOX` has these rows:

| Check | Slip | What happened |
|-|-|-|
| A | Overlooked prefix | read as 429 FOX, after 425 KAY |
| B | Overlooked prefix | read as 429 FOX, before 430 ORR |

- The row names that book by its label, and "look here" is just after or just before it.
- Books that have no shelf are passed over, and so are those that are on loan or away.
- A side counts only if its book is in the same collection as the misread call number. That means
  the same prefixes, and a Dewey number in both or in neither. One side may count alone. The list
  never looks past a book of another collection.
- These rows rank by their slip, like any others, with the earlier side just ahead of the later. A
  shelf is still listed only once, and never if it's the book's own.

Reading only the label and a missed decimal point don't misread the call number, so they have no
such rows.

## Limits
Each of these can give an answer that you don't expect, and says what to do about it.

### Searching and the screen
- **In a search, a quote, a bracket or a slash has to be in the title or the author too.**
  `"Matilda"` finds nothing, so leave those out.
- **A pasted tab counts as a space only in a terminal that marks its pastes.** In any other, the tab
  is dropped and the words on each side run together, so type a space between them.
- **The end of a row to check is cut if it doesn't fit,** as at 80 columns with long shelf names.
  Widen the terminal, or choose the row and see the place in the picture.

### Writing call numbers
- **A space always ends a number.** `641.594 5` is two numbers, so it stands before 641.5941. Write
  `641.5945`, even if the spine breaks it over two lines.
- **Other marks end a number,** with no warning, such as the raised point in `641·57` or the accent
  in `641.5´945`. Write a plain point, and a plain apostrophe or none.
- **Letters that touch digits are taken for an author's mark,** such as S54, except at the start of
  a label. So `v10` stands before `v2`: write a volume as `v.10` or `v 10`. A second prefix needs a
  space before its number: write `REF q 641.5`, and not `REF q641.5`.
- **The 100 in `FIC ODA no.100 c.2` is taken for a Dewey number,** so the shelves to check come from
  slips in those digits, and not in the author's name. Beside a gap, it isn't in the collection of
  the other novels. Write `FIC ODA v.100 c.2`, with `v.` for the rest of the series too, or leave
  off the `c.2`. The same goes for `ODA 100`, with no prefix.

### Writing authors and other cells
- **A co-author, dates or Jr. can move a book, and change its surname.** `Kurt Vonnegut, Jr.` is
  filed under Kurt, and `James Patterson and Maxine Paetro` under Paetro. Write the surname first,
  with a comma, and spell the author the same way for every book.
- **A cell of several lines is refused if it looks like two stray quotes,** since those could hide
  the books between them. The message is "a quote here joins this row to a later one". If the cell
  is as you meant it, put its text on one line.

### Ranges and collections
- **A prefix that no range has can't be overlooked,** except before a Dewey number. So `NEW FIC DAH`
  isn't looked for at `FIC DAH`. Add a shelf from `NEW FIC A` to `NEW FIC Z`.
- **A shelf from `J E` to `J E` doesn't make E a prefix,** so `J FIC DAH`, read as `J DAH`, may be
  sent there. If its labels have authors, write `J E A` to `J E Z`.
- **A range can take in another collection's labels.** `973 ZIN` to `FIC ADA` covers a misread
  `CLA`, and `B` to `B` covers `BLU JAW`. Give each collection on a shelf a row with its own name,
  and write `B A` to `B Z`.
- **A range with no prefix can't span a collection.** `HILL` to `KING` is refused for overlapping
  `J 000` to `J 999`. Give it two rows with different names: `HILL` to `I`, and `JA` to `KING`.

### Shelves that are missing from the list to check
- **A short last call number hides the gaps that it takes in.** A shelf that ends at `FIC LE` gets a
  misread `FIC LEI`, even if later shelves start at `FIC LEA` and `FIC LEM`. End it at `FIC LE Z`.
- **Another collection can hide a side of a gap,** as when a misread `HILL` falls between the `FIC`
  and `J` books. Write the ranges with no prefix so that they leave no gap.
- **A shelf whose books are all out isn't listed beside a gap.** Look at any empty shelf next to one
  that's listed, or write the ranges so that they meet.
- **A missed decimal point isn't listed if it stops at a book with no shelf.** Widen a range to take
  in each book that's shown with "(none)".

## What's proved
The compiler proves that these rules hold for every library, and not just for the ones that were
tried. The proofs start from call numbers, authors and titles that have been read, and end just
before the screen is painted. They don't rule out a crash.

The slips and the collections depend on which words of a label are prefixes. Only the three rules
under "Prefixes" are proved of that, and the rest is only tested.

### Order and shelves
- Of two call numbers that agree up to a decimal point, the one with the smaller fraction stands
  first, however long it is. The books are kept in order of call number, and then of author and
  title. Sorting them loses none, and identical copies keep their order.
- Sorting the shelves loses none. They're in the order of their starts. No two have the same name or
  start, and none starts before the last call number of the one ahead of it.
- Of the shelves that cover a book's call number, it belongs on the last to start at or before it,
  or else on the first. It has no shelf only if no range covers its call number. Identical copies
  are never parted. Whatever stands between two books of one shelf belongs on that shelf too, or on
  one that starts later.
- After any keys, the list for browsing has every book that's in, once, in order, and no other.

### Landmarks
- The landmarks for a place are just the other books that are in and belong on that shelf. For a
  book with no shelf, they're all the others that are in. They're in order, with none skipped, and
  none is on loan.
- A book's own place is on its own shelf, with each neighbor on its proper side.
- On a suggested shelf, "look here" is:
  - for a misread call number, where the misread book would stand in order, after any equals
  - for a slip into a gap, beside the book at that edge, which is in and isn't the missing one
  - for a missed decimal point, beside the book where the shelver stops, which is in
  - for reading only the label, just after that shelf's books with the same call number
- The spines are laid out side by side, with the sought book between its nearest landmarks and none
  skipped. A side stops early only if the next spine doesn't fit.

### Prefixes
- In a label with no Dewey number, neither the word that names the author nor any after it is a
  prefix, or is called an overlooked one, however the ranges are written. Finding that word, and
  telling a Dewey number from a volume, are only tested.
- A label is a prefix alone just if it's one word that doesn't name the author, and a range's first
  or last call number starts with it. It has no slip but reading only the label.
- After swapped letters, a book still counts as being in its own collection.

### Slips
- A book's slips are all those in the table above, and no others. Apart from reading only the label
  and a missed decimal point, each is the book's own label with one word dropped or misread in the
  way that it names. A misreading that isn't a call number, such as a huge number, is left out.
- Every other shelf where a book with the same call number belongs, whatever its status, is listed
  for reading only the label. No other shelf is, and they're in shelf order.
- A shelver who misses the decimal point stops at the first book that's in and seems smaller, coming
  from the right, or larger, coming from the left. It's a slip only if that book is on the wrong
  side of the missing one.
- A misread call number that no range covers leads to the shelf of the nearest other book on each
  side that's in and has a shelf, if that book counts as being in its collection, and to no other.
- The shelves to check are just those that the open book's slips lead to, straight or by a gap,
  apart from its own. Each is listed once, under the likeliest kind of slip that leads there, and
  the likeliest come first.

## What's only tested
Tests try the rest of the program on examples and on generated inputs, so a mistake could remain in
a case that they don't reach. These jobs are only tested:

- Reading the files, and the line that's named for a mistake. Generated files check that good rows
  all load, that the first bad one is reported, and that stray quotes don't hide rows.
- Splitting a label, or a misread one, into its words. That includes reading a comma as a decimal
  point.
- Deciding which word names the author, which number is a Dewey number, and which words the shelves
  make prefixes in a label of several.
- Deciding which of two call numbers comes first, apart from the rule about fractions. That rule's
  proof doesn't cover authors' marks, such as S54m, or a number that touches a second prefix, as in
  REF q641.5.
- Deciding which of two authors or titles comes first, and which count as the same.
- Refusing a shelf's first title unless a book has its author.
- Working out what the end of a range takes in, and accepting every valid range.
- Choosing which books are compared for a missed decimal point, and which of two seems smaller.
- Deciding which call numbers are in one collection, and listing the earlier side of a gap just
  ahead of the later.
- Placing a misread book by the misread call number and its own author and title, which decides both
  its shelf and "look here".
- Giving a missed decimal point the shelf of the book where the shelver stops.
- Searching, including that a pasted tab counts as a space.
- Moving about, and painting the screens. That includes showing the right list or place, how much of
  a shelf's name is listed, and how wide a spine is.

src/model.tests is a plain library that has its own order, ranges and slips. Generated libraries are
compared with it, down to the spines that are read back from each screen. src/novels.tests checks
the lists of generated libraries with no Dewey numbers, whose ranges are written from their books.
test/run.stet runs the built program with 400,000 books. Nothing checks that the order of the slips
is true of real shelvers.
