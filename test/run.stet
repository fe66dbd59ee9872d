// Types into the built program, PROGRAM, on a terminal of its own, and checks what it draws.
//
// It visits each screen once, with a large library. src/view.tests checks the screens in detail.
import exec
import io
import net
import settings
import tasks
import extra/tui

// Plays the program's output on `screen`, which is a terminal emulator, until that shows `text`.
fn wait_for(terminal: net.Conn, edit screen: tui.Pane, text: Str) {
  while not screen.frame(0).text().contains(text) {
    output = tasks.limit_waits(60s, () => terminal.next()) catch _ { none }
    _ = screen.push(output else panic("it didn't show {text}, but {screen.frame(0).text()}"))
  }
}

// What to type, and what the screen should then show.
const steps: [(Str, Str); 13] = [
  ("\x1b[C", "Shelf S1: 001 to 001"),
  ("/", "400,001 books found"),
  ("\x1b[200~Novel\tA. Writer\x1b[201~", "100,000 books found"),
  ("\x15volume 123641", "1 book found"),
  ("\r", "Shelf S641: 641 to 641"),
  ("\r", "read as 614.123 ABC"),
  ("\x1b", "should be here"),
  ("\x1b", "1 book found"),
  ("\x15novel 54321\r", "Shelf F543: FIC WRI (Writer, A.; Novel 54300) to FIC WRI"),
  ("\r", "1 of 999. Shelf F0: FIC WRI (Writer, A.; Novel 0) to FIC WRI"),
  ("\x1b", "should be here"),
  ("\x1b", "1 book found"),
  ("\x15stray\r\r", "read as FIC WRY, after FIC WRI"),
]

// It's larger than a branch library, and isn't in order. One call number fills 1,000 shelves.
fn write_library() {
  var books = "call number,title,author,status\n"
  var shelves = "shelf,first,last,first author,first title\n"
  for n in 0..300_000 {
    status = if n % 7 == 3 { "on loan" } else { "in" }
    books.add("{(n % 1000).zero_pad(3)}.{n / 1000} ABC,Volume {n},A. Writer,{status}\n")
  }

  for n in 0..1000 { shelves.add("S{n},{n.zero_pad(3)},{n.zero_pad(3)},,\n") }
  for n in reverse 0..100_000 { books.add("FIC WRI,Novel {n},A. Writer,in\n") }
  books.add("FIC WYR,Stray,B. Wyre,in\n")
  for n in 0..1000 {
    shelves.add("F{n},FIC WRI,FIC WRI,\"Writer, A.\",Novel {n * 100}\n")
  }

  io.save("books.csv", books)
  io.save("shelves.csv", shelves)
}

fn main() {
  program = settings.program("PROGRAM") else panic("PROGRAM isn't set")
  options = exec.Start {
    input: :terminal,
    output: :terminal,
    rows: 24,
    columns: 80,
    input_permit: exec.any_input(),
  }

  write_library()
  :started(child) =
    exec.start("{program} books.csv shelves.csv", options) else panic("it didn't start")
  terminal = Exec.stream(child, :input) else panic("it has no terminal")
  var screen = tui.Pane.new(80, 24, 0)
  wait_for(terminal, edit screen, "Shelf S0: 000 to 000")
  for (keys, expected) in steps {
    terminal.add(keys.bytes)
    wait_for(terminal, edit screen, expected)
  }

  terminal.add("q".bytes)

  // Read to the end, since it can't end while the terminal's buffer is full.
  while tasks.limit_waits(60s, () => terminal.next()) is not none {}
  if not exec.wait_for_end(child) is :exited(0) { panic("it didn't end cleanly") }
}
