// These tests run the real main on a fake terminal. Time is simulated, so waiting takes no time.
import sockets { FakeSignals }
import system { FakeDisk, FakeEnv, FakeLog, FakeStdin, FakeStdout }
import unix { FakeTerminal }
import ./helpers

fn disk_with_library() -> FakeDisk {
  var disk = FakeDisk.new()
  disk.write_file("books.csv", "call number,title,author,status\n520 SAG,Cosmos,Carl Sagan,in\n")
  disk.write_file("shelves.csv", "shelf,first,last\nA1,500,599\n")
  disk
}

with Env = FakeEnv { arguments: ["books.csv", "shelves.csv"] },
  Fs, Disk, FileInfo, FileControl = disk_with_library(),
  Log = FakeLog.new(),
  Signals = FakeSignals.new(),
  Stdin = FakeStdin { input: [], stays_open: true },
  Stdout, Console = FakeStdout.new(),
  Terminal = FakeTerminal.new()

test "q quits, and the terminal is put back" {
  // If the q were lost, the program would rightly keep running.
  run_as_written()
  Stdin.after(2s, "q")
  expect main() == 0 and Terminal.mode is :normal
  expect Stdout.out.contains("Cosmos")
}

test "Ctrl-C isn't a success" {
  run_as_written()
  Stdin.after(1s, "\x03")
  expect main() == 130
}

test "the terminal is put back after SIGTERM" {
  run_as_written()  // If the signal were lost, the program would rightly keep running.
  Signals.after(1s, :term)
  _ = main()
  expect Terminal.mode is :normal and Signals.exit_signal == :term
}

test "it says so if there's no terminal" {
  Terminal.attached = false
  expect main() == 1 and Log.lines.any(line => line.contains("can't use the terminal"))
}

test "a mistake in a file is reported with the file's name and the line" {
  run_as_written()
  Fs.write_file("shelves.csv", "shelf,first,last\nA1,599,500\n")
  expect main() == 1
  expect Log.lines == ["where-is-that-book: shelves.csv, line 2: shelf A1 ends before it starts"]
}

test "a shelf that can't start where it says is reported with its line" {
  run_as_written()
  (written, changed, message) = each(
    (`"Patterson, James"`, "Patterson", `no book at FIC PAT has the author "Patterson"`),
    (`"Patterson, James"`, "", "no book at FIC PAT has a blank author"),
    ("The Quickie", "The Cross", "shelf F2 overlaps shelf F3, on line 2: they start alike"),
  )
  Fs.write_file("books.csv", helpers.patterson_holdings)
  Fs.write_file("shelves.csv", helpers.patterson_shelves.replace(written, changed))
  expect main() == 1
  expect Log.lines == ["where-is-that-book: shelves.csv, line 3: {message}"]
}

test "a letter in Latin-1 is reported with its line, in either file" {
  run_as_written()
  (name, before, after) = each(
    ("books.csv", "call number,title,author,status\n1,Émile,,in\n2,Jane Eyre,Bront", ",in\n"),
    ("shelves.csv", "shelf,first,last\r\nA1,500,599\r\nZo", ",600,699"),
  )
  Fs.files[name] = concat([before, [0xeb], after])
  expect main() == 1
  expect Log.lines
    == ["where-is-that-book: {name}, line 3: this isn't UTF-8 text: save the file as CSV in UTF-8"]
}

test "a missing file is reported" {
  run_as_written()
  _ = Fs.files.swap_remove("books.csv")
  expect main() == 1
  expect Log.lines == [`where-is-that-book: "books.csv": no such file or folder`]
}
