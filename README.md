# Where Is That Book

The catalog says that a book is in, but it isn't on its shelf. This terminal program browses a
library in call number order, draws the book among the spines that should stand beside it, and lists
the other shelves where one slip by a shelver would have put it.

    stet build
    tmp/main sample/holdings.csv sample/shelves.csv

Type `/hazan` and Enter to see where that book belongs, and Enter again for the shelves to check.

| Key | What it does |
|-|-|
| Up, Down, Page Up, Page Down | Chooses a book, or a shelf to check |
| Left, Right | Moves a shelf at a time while browsing |
| / | Searches titles and authors as you type |
| Enter | Opens the book, and then lists the other shelves |
| Esc | Goes back |
| q | Quits, except while you type a search. Ctrl-C always does |

## The two files
Both are CSV in UTF-8, with a header. Columns may be in any order, and others are ignored.

- **Holdings** has `call number`, `title`, `author` and `status`, with a row for each copy. The status
  is `in` (or available, checked in, on shelf), `on loan` (or out, checked out, overdue) or `away`
  (or missing, lost, in transit, on hold, repair).
- **Shelves** has `shelf`, `first` and `last`. A range takes in all that begins with its last call
  number, so `500` to `599` has 599.75, and `FIC A` to `FIC D` has FIC DICKENS.

## The slips, likeliest first
| Slip | Example |
|-|-|
| Overlooked prefix | J 641.5 is read as 641.5 |
| Missed decimal point | 641.5945 is put after 641.86, as if 5945 were more than 86 |
| Swapped digits | 641.5 is read as 614.5 |
| Ignored decimals | 641.5945 is read as 641 |
| Skipped digit, after the point | 641.594 is read as 641.94 |
| Swapped letters, among the author's first three | FIC DAH is read as FIC ADH |
| Look-alike digit: 0 and 8, 1 and 7, 3 and 8, 5 and 6, 6 and 8 | 641 is read as 541 |

## What's proved
- Of two call numbers that agree up to a decimal point, the one with the smaller fraction stands
  first, however long it is. The books are kept in call number order, and sorting them loses none.
- The shelf that's found for a call number has a range that covers it.
- The landmarks chosen for a place are just the books that are in and belong on that shelf, in
  order, with none skipped. So none is on loan, and nor is any book that's listed while browsing.
- No shelf is suggested twice, and the book's own shelf never is.
- Given a book's slips, each suggested shelf comes with one that leads there, and no other shelf
  that one leads to is left out.

These are only tested: reading the files, splitting a call number into its parts, what a range takes
in, searching, working out the slips and ranking them, choosing the place on a shelf, and the screens
that show all of this.
