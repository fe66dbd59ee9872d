// where-is-that-book HOLDINGS SHELVES
//
// Loads the two files, and shows the library on the terminal until the user quits.
import cli
import io
import screen_io { ScreenIo }
import system
import terminal
import extra/term_ui as ui
import ./app { App }
import ./csv_files
import ./library { Library }
import ./view

// Browses a library's shelves, and lists where a missing book was most likely put by mistake.
data Options {
  holdings: cli.File,  // a CSV file with the columns call number, title, author and status
  shelves: cli.File,   // a CSV file with shelf, first, last and perhaps first author, first title
}

Options is cli.Cli { holdings as "HOLDINGS", shelves as "SHELVES" }

// How long the program has to finish after a signal such as SIGTERM.
const time_to_stop = 5s

type Failure { message: LogLine }

fn load<T: Owned>(file: cli.File, parse: fn(Str) -> T fails csv_files.Mistake) -> T {
  bytes = io.read(file.path()) catch e { fail Failure { message: "{e}" } }
  parse(csv_files.decode(bytes)) catch e {
    fail Failure { message: "{file}, line {e.line}: {system.unquoted_line(e.message)}" }
  }
}

fn load_library(options: Options) -> Library {
  books = load(options.holdings, csv_files.read_holdings)
  shelves = load(options.shelves, text => csv_files.read_shelves(text, books))
  Library.new(books, shelves)
}

// Takes over the terminal, runs the view until it ends, and then puts the terminal back.
fn run_on_screen(edit app: App) -> ui.Ending {
  (ending, received) = terminal.full_screen(time_to_stop, screen => with ScreenIo = screen.io() {
    // With the mouse off, a call number can be selected and copied.
    options = ui.Options { uses_mouse: false, uses_alt: false }
    ui.run(edit app, options, (edit draft, edit provider) => with ui.View = edit provider {
      view.show(edit draft)
    })
  })

  // If a signal stopped the program, it exits by that signal once main has returned.
  if received is some(signal) { Signals.exit_with_signal(signal) }
  ending
}

fn main() -> u8 {
  options = cli.read<Options>("where-is-that-book") catch e { return cli.report(e) }
  library = load_library(options) catch e { return io.report(1, "where-is-that-book: {e.message}") }
  var app = App.new(library)
  ending = run_on_screen(edit app) catch e {
    return io.report(1, "where-is-that-book: can't use the terminal: {e}")
  }

  match ending {
    :quit => 0
    :interrupted => 130  // as a shell reports Ctrl-C
  }
}
