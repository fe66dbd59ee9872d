// Draws a book among its landmarks, as spines standing on a shelf.
import extra/tui { Frame, Run, Style }
import ./landmarks { Landmarks }
import ./library { Book, BookId, Library }

// `ghost` marks a place where the book may be, or would be if it were in.
pub table Look | top: Str | side: Str | bottom: Str | style: Style {
  landmark     | "┌─┐"    | "│"       | "└─┘"       | Style {}
  sought       | "╔═╗"    | "║"       | "╚═╝"       | Style { color: :yellow, bold: true }
  ghost        | "┌╌┐"    | "╎"       | "└╌┘"       | Style { color: :yellow }
}

// The columns for a title. A spine is wider only if its label needs it, since that mustn't be cut.
const narrowest = 6
const widest = 12

// Short titles get spines of about this many rows, if there's room.
const usual_height = 9
const tallest = 14

const wood = Style { color: :numbered(137) }

// The sought book is in the middle, over the caption. Each side shows as many landmarks as fit, and
// then … if there are more, or an upright if the shelf ends there.
pub fn draw(
  edit frame: Frame,
  library: Library,
  sought: BookId,
  near: Landmarks,
  look: Look,
  caption: Str,
) {
  board = min(frame.rows - 2, tallest)
  frame.put(0, board, "▀".repeat(frame.columns), wood)
  frame.put((frame.columns - tui.display_width(caption)) / 2, board + 1, caption, look.style)

  picture = lay_out(library, sought, near, frame.columns)
  for at, spine in picture.spines {
    spine_look = if at == picture.sought_at { look } else { :landmark }
    draw_spine(edit frame, library.books[spine.id], spine_look, spine.start, board)
  }

  draw_end(edit frame, picture.has_more_left, picture.spines[0].start - 1, board)
  draw_end(edit frame, picture.has_more_right, picture.spines[picture.spines.size - 1].end, board)
}

// A book that takes the columns from `start` up to `end`.
data Spine { id: BookId, start: Int, end: Int }

// The spines are from left to right.
data Picture { spines: List<Spine>, sought_at: Size, has_more_left: Bool, has_more_right: Bool }

// Leaves a column free at each edge, for `draw_end`.
fn lay_out(library: Library, sought: BookId, near: Landmarks, columns: Size) -> Picture {
  spec shown = result.spines
  spec left_out = near.left.size - result.sought_at
  spec shown_right = shown.size - result.sought_at - 1

  // The sought book is between its nearest landmarks, in order, with none skipped.
  claim 0 <= left_out and 0 <= shown_right <= near.right.size
  claim shown.map(spine => spine.id) == near.left[left_out..] + [sought] + near.right[..shown_right]

  // It's in the middle, over the caption.
  claim (shown[result.sought_at].start + shown[result.sought_at].end - columns).abs() <= 1

  // They stand side by side, so that none hides another, and each landmark is wholly on the screen.
  claim every spine in shown { spine.end == spine.start + width_of(library.books[spine.id]) }
  claim every i in 1..shown.size { shown[i].start == shown[i - 1].end }
  claim result.sought_at == 0 or shown[0].start >= 1
  claim shown_right == 0 or shown[shown.size - 1].end < columns

  // A side is cut short only if the next landmark doesn't fit, and then it says that there are
  // more.
  claim result.has_more_left == (left_out > 0)
  claim result.has_more_right == (shown_right < near.right.size)
  claim if result.has_more_left {
    shown[0].start <= width_of(library.books[near.left[left_out - 1]])
  }

  claim if result.has_more_right {
    shown[shown.size - 1].end + width_of(library.books[near.right[shown_right]]) >= columns
  }

  width = width_of(library.books[sought])
  middle = Spine { id: sought, start: (columns - width) / 2, end: (columns - width) / 2 + width }
  left = fit_left(library, near.left, middle.start)
  right = fit_right(library, near.right, middle.end, columns)
  Picture {
    spines: left + [middle] + right,
    sought_at: left.size,
    has_more_left: left.size < near.left.size,
    has_more_right: right.size < near.right.size,
  }
}

// As many of the last of `ids` as fit before the column `end`.
fn fit_left(library: Library, ids: [BookId], end: Int) -> List<Spine> {
  claim result.size <= ids.size and is_row(result, library, ids[ids.size - result.size..])
  spec edge = if result.size == 0 { end } else { result[0].start }
  claim if result.size > 0 { edge >= 1 and result[result.size - 1].end == end }
  claim if result.size < ids.size {
    edge <= width_of(library.books[ids[ids.size - result.size - 1]])
  }

  var row = List<Spine>(), free = end
  for at, id in reverse ids {
    invariant row.size == ids.size - at and is_row(row, library, ids[at..])
    invariant if row.size == 0 {
      free == end
    } else {
      free == row[0].start and free >= 1 and row[row.size - 1].end == end
    }

    start = free - width_of(library.books[id])
    if start < 1 { break }
    row.insert(0, Spine { id, start, end: free })
    free = start
  }

  row
}

// As many of the first of `ids` as fit from the column `start` on.
fn fit_right(library: Library, ids: [BookId], start: Int, columns: Size) -> List<Spine> {
  claim result.size <= ids.size and is_row(result, library, ids[..result.size])
  spec edge = if result.size == 0 { start } else { result[result.size - 1].end }
  claim if result.size > 0 { edge < columns and result[0].start == start }
  claim if result.size < ids.size { edge + width_of(library.books[ids[result.size]]) >= columns }

  var row = List<Spine>(), free = start
  for at, id in ids {
    invariant row.size == at and is_row(row, library, ids[..at])
    invariant if at == 0 {
      free == start
    } else {
      free == row[at - 1].end and free < columns and row[0].start == start
    }

    end = free + width_of(library.books[id])
    if end >= columns { break }
    row.push(Spine { id, start: free, end })
    free = end
  }

  row
}

// Whether these are the spines of `ids`, side by side.
spec fn is_row(row: [Spine], library: Library, ids: [BookId]) -> Bool {
  row.size == ids.size
    and (every i, spine in row {
      spine.id == ids[i]
        and spine.id < library.books.size
        and spine.end == spine.start + width_of(library.books[spine.id])
    })
    and (every i in 1..row.size { row[i].start == row[i - 1].end })
}

fn draw_end(edit frame: Frame, has_more: Bool, column: Int, board: Int) {
  if has_more { return frame.put(column, board - 1, "…", Style {}) }
  for row in board - usual_height..board { frame.put(column, row, "█", wood) }
}

fn draw_spine(edit frame: Frame, book: Book, look: Look, column: Int, board: Int) {
  inside = width_of(book) - 2
  rows = face(book, inside, board - 2)
  top = board - rows.size - 2
  frame.put(column, top, stretched(look.top, inside), look.style)
  for at, row in rows {
    frame.put(column, top + 1 + at, look.side, look.style)
    frame.put(
      column + 1 + (inside - tui.display_width(row.text)) / 2,
      top + 1 + at,
      row.text,
      row.style,
    )
    frame.put(column + 1 + inside, top + 1 + at, look.side, look.style)
  }

  frame.put(column, board - 1, stretched(look.bottom, inside), look.style)
}

// The rows of a spine, with the title at the head and the label at the foot. If they don't fit in
// `room` rows, the title gives way.
fn face(book: Book, columns: Size, room: Int) -> List<Run> {
  label = book.call.label.words().map(word => Run { text: word, style: Style { bold: true } })
  title = tui.wrap([Run { text: book.title }], columns)
    .map(row => Run { text: row.map(run => run.text).join("").trim() })

  // Uneven heights make the row read as books.
  height = max(title.size + 1 + label.size, usual_height - 3 + book.title.size % 3)
  above_label = max(min(height, room) - label.size, 0)
  var rows = copy title.first_items(above_label)
  if 0 < above_label < title.size {
    edit last = rows[above_label - 1]
    last.text = tui.truncate("{last.text}…", columns)
  }

  rows.grow_to(above_label, Run { text: "" })
  rows + label
}

fn width_of(book: Book) -> Size {
  2 + max(longest_word(book.call.label), longest_word(book.title).clamp(narrowest, widest))
}

fn longest_word(text: Str) -> Size { text.words().map(tui.display_width).max() else 0 }

// Repeats the middle one of an edge's three characters.
fn stretched(edge: Str, times: Size) -> Text {
  chars = edge.char_list()
  "{chars[0]}{"{chars[1]}".repeat(times)}{chars[2]}"
}
