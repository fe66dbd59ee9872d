// Draws a book among its landmarks, as spines standing on a shelf.
import extra/tui { Frame, Run, Style }
import ./landmarks { Landmarks }
import ./library { Book, BookId, Library }

// `ghost` marks a place where the book may be, or would be if it were in.
pub table Look | top: Str | side: Str | bottom: Str | style: Style {
  landmark     | "┌─┐"    | "│"       | "└─┘"       | Style {}
  sought       | "╔═╗"    | "║"       | "╚═╝"       | Style { color: :yellow, bold: true }
  ghost        | "┌╌┐"    | "╎"       | "└╌┘"       | Style { color: :yellow }
}

// The columns for a title. A spine is wider only if its label needs it, since that mustn't be cut.
const narrowest = 6
const widest = 12

// Short titles get spines of about this many rows, if there's room.
const usual_height = 9
const tallest = 14

const wood = Style { color: :numbered(137) }

// The sought book is in the middle, over the caption. Each side shows as many landmarks as fit, and
// then … if there are more, or an upright if the shelf ends there.
pub fn draw(
  edit frame: Frame,
  library: Library,
  sought: BookId,
  near: Landmarks,
  look: Look,
  caption: Str,
) {
  board = min(frame.rows - 2, tallest)
  frame.put(0, board, "▀".repeat(frame.columns), wood)
  frame.put((frame.columns - tui.display_width(caption)) / 2, board + 1, caption, look.style)

  book = library.books[sought]
  start = (frame.columns - width_of(book)) / 2
  draw_spine(edit frame, book, look, start, board)
  draw_side(edit frame, library, near.left.reversed(), :left, start - 1, board)
  draw_side(edit frame, library, near.right, :right, start + width_of(book), board)
}

table Side | step: Int {
  left     | -1
  right    | 1
}

// Works outward from `first_free`, the column next to the sought book.
fn draw_side(
  edit frame: Frame,
  library: Library,
  ids: [BookId],
  side: Side,
  first_free: Int,
  board: Int,
) {
  var free = first_free
  for id in ids {
    book = library.books[id]
    beyond = free + side.step * width_of(book)
    if not 0 <= beyond < frame.columns { return frame.put(free, board - 1, "…", Style {}) }
    draw_spine(edit frame, book, :landmark, min(free, beyond + 1), board)
    free = beyond
  }

  for row in board - usual_height..board { frame.put(free, row, "█", wood) }
}

fn draw_spine(edit frame: Frame, book: Book, look: Look, column: Int, board: Int) {
  inside = width_of(book) - 2
  rows = face(book, inside, board - 2)
  top = board - rows.size - 2
  frame.put(column, top, stretched(look.top, inside), look.style)
  for at, row in rows {
    frame.put(column, top + 1 + at, look.side, look.style)
    frame.put(
      column + 1 + (inside - tui.display_width(row.text)) / 2,
      top + 1 + at,
      row.text,
      row.style,
    )
    frame.put(column + 1 + inside, top + 1 + at, look.side, look.style)
  }

  frame.put(column, board - 1, stretched(look.bottom, inside), look.style)
}

// The rows of a spine, with the title at the head and the label at the foot. If they don't fit in
// `room` rows, the title gives way.
fn face(book: Book, columns: Size, room: Int) -> List<Run> {
  label = book.call.label.words().map(word => Run { text: word, style: Style { bold: true } })
  title = tui.wrap([Run { text: book.title }], columns)
    .map(row => Run { text: row.map(run => run.text).join("").trim() })

  // Uneven heights make the row read as books.
  height = max(title.size + 1 + label.size, usual_height - 3 + book.title.size % 3)
  above_label = max(min(height, room) - label.size, 0)
  var rows = copy title.first_items(above_label)
  if 0 < above_label < title.size {
    edit last = rows[above_label - 1]
    last.text = tui.truncate("{last.text}…", columns)
  }

  rows.grow_to(above_label, Run { text: "" })
  rows + label
}

fn width_of(book: Book) -> Size {
  2 + max(longest_word(book.call.label), longest_word(book.title).clamp(narrowest, widest))
}

fn longest_word(text: Str) -> Size { text.words().map(tui.display_width).max() else 0 }

// Repeats the middle one of an edge's three characters.
fn stretched(edge: Str, times: Size) -> Text {
  chars = edge.char_list()
  "{chars[0]}{"{chars[1]}".repeat(times)}{chars[2]}"
}
