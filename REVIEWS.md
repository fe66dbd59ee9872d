# Reviews
The five bugs below have been mended. The thirteen questions keep their answers, and are in
README.md's limits.

## 2027-01-07, at 2075f64
I ran the built program in a terminal, and tried:

- the sample, the ticket's cases 1 to 3, and ranges written from each shelf's first and last book,
  with series, initials and fiction that has no prefix
- files that are empty, cut short or joined to themselves, or have stray quotes, a byte order mark,
  UTF-16, bare CRs or control characters
- accents and other scripts in labels, names and searches
- about 400 openings of books with random labels, under random keys, on screens from 1 to 200
  columns wide and 1 to 60 rows high. Nothing crashed.
- a million books on 36,764 shelves. They loaded in 6 s, and a list to check took under a second.

I found two bugs. Both give a wrong list to check with no warning, when ranges are written from the
first and last book, as TICKET.md says that they are. NOTES.md's "the shelves decide" describes what
the program does in both, but the answers break its rules 5 and 10.

### Bug 1: on a shelf that one author fills, the author is called a prefix
    call number,title,author,status
    FIC DOY,The Commitments,Roddy Doyle,in
    FIC NOV,Uprooted,Naomi Novik,in
    FIC ODA v.1,One Piece 1,Eiichiro Oda,in
    FIC ODA v.60,One Piece 60,Eiichiro Oda,in
    FIC ORW,Animal Farm,George Orwell,in
    FIC WOO,Orlando,Virginia Woolf,in

    shelf,first,last
    F1,FIC DOY,FIC NOV
    F2,FIC ODA v.1,FIC ODA v.60
    F3,FIC ORW,FIC WOO

| Book | The right list | What the program listed |
|-|-|-|
| One Piece 60 | F1, Swapped letters, `read as FIC OAD V 60, after FIC NOV` | F3, Overlooked prefix, `read as FIC V 60` |
| The Commitments | F2, `read as FIC ODY, after FIC ODA v.60`, and then F3 | F3 alone |

ODA is the author, so no overlooked prefix leads to F3 (rule 5), and One Piece is in the same
collection as the other novels (rule 10). The program gives both right lists if F2 starts at
`FIC ODA`, which holds the same books. A shelf from `FIC KING, L` to `FIC KING, S` does the same:
Carrie is sent to the S's, for an "Overlooked prefix" that's `read as FIC S`.

### Bug 2: in fiction with no prefix, a surname at the end of a range is called a prefix
    call number,title,author,status
    ADAMS D,Mostly Harmless,Douglas Adams,in
    ADDISON K,The Goblin Emperor,Katherine Addison,in
    AGEE J,Morning Watch,James Agee,in
    CHRISTIE A,Curtain,Agatha Christie,in
    DAHL R,Matilda,Roald Dahl,in
    WOOLF V,Orlando,Virginia Woolf,in

    shelf,first,last
    F1,ADAMS D,ADDISON K
    F2,AGEE J,CHRISTIE A
    F3,DAHL R,WOOLF V

| Book | The right list | What the program listed |
|-|-|-|
| Matilda | F1 and then F2, Swapped letters, `read as ADHL R` | "No single slip leads to another shelf." |
| Curtain | F3, Swapped letters, `read as CRHISTIE A, before DAHL R` | the same |

These books are all one collection, so rule 10 applies, as in the ticket's case 3. The program lists
the right shelves if the initials are taken out of both files. With the shelves `A` to `B`,
`CHRISTIE A` to `D` and `E` to `Z`, it sends Curtain to the first, for an "Overlooked prefix" that's
`read as A`, and leaves out the third, where `HCRISTIE A` belongs.

### For the owner to decide
These follow README.md or NOTES.md, but could keep a book from being found. I saw each of them.

1. **A collection with no shelf loses its overlooked prefix, unless it has Dewey numbers.** With
   shelves for `600` to `699` and `FIC A` to `FIC Z`, and none for the new books, `NEW 641.5 ROS`
   lists the first. `NEW FIC DAH` has "No single slip leads to another shelf."
2. **A shelf whose books are all out is passed over beside a gap.** In the ticket's case 1 with
   German on loan, Runes has A and C (`before 492 ELM`), and not B, which is the very next shelf.
3. **Another collection can hide both sides of a gap.** With shelves for `ADA` to `COX`, `FIC BOB`,
   `J ABE` to `J HILL`, and `KAY`, nothing is listed for `J HILL` read as `HILL`.
4. **One book with no shelf can hide a missed decimal point.** `641.5945 HAZ` has the row "it
   follows 641.815 FOR", at the end of a shelf. Add `641.86 SAF` just beyond that shelf's range, and
   the row is gone. The ticket leaves this slip unchanged.
5. **A co-author, dates or Jr. move a book.** `James Patterson and Maxine Paetro` stands before Ann
   Patchett, `Patterson, James, 1947-` after all of `James Patterson`, and `Kurt Vonnegut, Jr.` is
   filed under Kurt. Where a call number fills several shelves, that order chooses the shelf.
6. **`FIC ODA no.100 c.2` as a shelf's last book hides that shelf** from a slip into the gap after
   it, such as `FIC DOY` read as `FIC ODY`.
7. **The end of a gap's row is cut at 80 columns,** once a shelf has a name like `Adult Nonfiction
   Bay 12`: `read as 614.5945 HAZ, after 61…`. That loses the label that the row is meant to name.

## 2027-01-07, a second review, at 3509f1a
The code is the same as above, so those bugs are still open, and the numbers go on from theirs. I
ran the built program in a terminal, and tried what that review didn't:

- the ticket's cases 4 to 8
- labels with no author, authors that are spelled like a prefix, biographies and films, and ranges
  that are only a collection's name or that run from one collection into the next
- files reached through links and pipes, given in the wrong order, or emptied while it runs; ditto
  marks with each line ending; no terminal; and SIGTERM, SIGHUP and SIGINT
- pasting, bursts of keys, resizing with a list open, and editing a search after opening a book
- a million books at one call number, over 37,038 shelves. They loaded in about 3 s, a list to check
  took under 2 s, and memory stayed near 500 MB over 30 searches.

I found three bugs. Nothing crashed, and no book was lost.

### Bug 3: a label that's only a prefix, such as `E`, is taken for an author with no prefix
    call number,title,author,status
    E,The Gruffalo,Julia Donaldson,in
    FIC ADA,Watership Down,Richard Adams,in
    FIC DAH,Matilda,Roald Dahl,in

    shelf,first,last
    Pictures,E,E
    F1,FIC A,FIC C
    F2,FIC D,FIC Z

| Book | The right list | What the program listed |
|-|-|-|
| Matilda | F1 alone, Swapped letters, `read as FIC ADH` | first Pictures, Overlooked prefix, `read as DAH, before E`, and then F1 |

A range starts with `E`, so by NOTES.md it's a prefix. `DAH` has none, so the two aren't in one
collection, and the ticket says that such a side doesn't count. The program gives the right list if
The Gruffalo is labeled `E DON`.

Such a label also has its letters swapped, though README.md swaps only an author's. Take Jaws,
labeled just `DVD`, and Matilda, labeled just `FIC`, on shelves from `DVD` to `DVD` and from `FIC` to
`FIC`. Neither should have a shelf to check. Matilda is sent to the films, `read as FCI, after DVD`,
and Jaws to the novels, `read as DDV, before FIC`.

### Bug 4: an author who's spelled like another collection's prefix loses their slips
    call number,title,author,status
    FIC HOR,High Fidelity,Nick Hornby,in
    FIC HOR c.2,About a Boy,Nick Hornby,in
    FIC HOR 2005,A Long Way Down,Nick Hornby,in
    HOR KIN,Carrie,Stephen King,in

    shelf,first,last
    F1,FIC A,FIC G
    F2,FIC H,FIC N
    F3,FIC O,FIC Z
    Horror,HOR A,HOR Z

| Book | The right list | What the program listed |
|-|-|-|
| About a Boy | Horror, Overlooked prefix, `read as HOR C 2`, and then F3, Swapped letters, `read as FIC OHR C 2` | Horror, and then F1, Overlooked prefix, `read as FIC C 2`. F3 is missing. |
| A Long Way Down | F3, Swapped letters, `read as FIC OHR 2005` | "No single slip leads to another shelf." |

HOR is Hornby here, as it is in High Fidelity, which does get F3. So no overlooked prefix leads to
F1 (rule 5), and README.md's swapped letters lead to F3. The program lists F3 for both books if the
horror collection is labeled `HORROR`.

As with bugs 1 and 2, NOTES.md's "the shelves decide" describes this. But here the ranges are plain
ones from A to Z, and HOR really is a prefix elsewhere, so mending those two may leave this one.

### Bug 5: a search with a pasted tab finds nothing
With the sample, press `/` and paste `Matilda`, a tab and `Roald Dahl`, which is what copying two
cells of the holdings from a spreadsheet gives. It should find Matilda, since every word is in the
title or the author (NOTES.md). The program shows `Search: Matilda Roald Dahl` and "0 books found".
With a space for the tab, the line looks the same and the book is found. `Matilda` with only a tab
after it finds nothing either.

### For the owner to decide
These follow README.md or NOTES.md, but could keep a book from being found. I saw each of them.

8. **A last book with a short label hides the gaps after later shelves.** F1 ends at `FIC LE`, for
   Nam Le, F2 runs from `FIC LEA` to `FIC LEE`, and F3 starts at `FIC LEM`. `FIC ELI` read as
   `FIC LEI` would be put down between F2 and F3. F1's range takes it in, so only F1 is listed.
9. **A range can take in labels of a collection that it doesn't hold.** With a shelf from `973 ZIN`
   to `FIC ADA`, the first row for `FIC CLA` is that shelf, `read as CLA`. With biographies from `B`
   to `B`, `FIC BRO` is sent there, `read as BRO`, and a Blu-ray at `BLU JAW` is said to belong
   there.
10. **A shelf from `J E` to `J E` doesn't make E a prefix.** `J FIC DAH` is then sent to the picture
    books, `read as J DAH, before J E DON`, which is another collection.
11. **Fiction with no prefix can't be loaded if a shelf spans a prefix.** `HILL` to `KING` is refused
    for overlapping `J 000` to `J 999`, though they share no book.
12. **Some marks end a number with no warning.** `641·57`, with a raised point, is put on the shelf
    for 641. `641.5´945`, with an accent for the apostrophe, stands before 641.52.
13. **In a search, a quote, a bracket or a slash must be in the title or the author too.**
    `"Matilda"` and `Matilda / Roald Dahl` find nothing.
