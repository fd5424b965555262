// These tests run the real main on a fake terminal. Time is simulated, so waiting takes no time.
import sockets { FakeSignals }
import system { FakeDisk, FakeEnv, FakeLog, FakeStdin, FakeStdout }
import unix { FakeTerminal }

fn disk_with_page() -> FakeDisk {
  var disk = FakeDisk.new()
  disk.files["page.html"] = copy "<body><p id=intro>Hello</p></body>".bytes
  disk
}

with Env = FakeEnv { vars: Map(), arguments: ["page.html"] },
  Fs, Disk, FileInfo, FileControl = disk_with_page(),
  Log = FakeLog.new(),
  Signals = FakeSignals.new(),
  Stdin = FakeStdin { input: [], stays_open: true },
  Stdout, Console = FakeStdout.new(),
  Terminal = FakeTerminal.new()

test "q quits, and the terminal is put back" {
  // If the q were lost, the program would rightly keep running.
  run_as_written()
  Stdin.after(2s, "q")
  expect main() == 0 and Terminal.mode is :normal
  expect Stdout.out.contains("p#intro")
}

test "Ctrl-C isn't a success" {
  run_as_written()
  Stdin.after(1s, "\x03")
  expect main() == 130
}

test "the terminal is put back after SIGTERM" {
  run_as_written()  // If the signal were lost, the program would rightly keep running.
  Signals.after(1s, :term)
  _ = main()
  expect Terminal.mode is :normal and Signals.exit_signal == :term
}

test "it says so if there's no terminal" {
  Terminal.attached = false
  expect main() == 1 and Log.lines.any(line => line.contains("can't use the terminal"))
}

test "a page that isn't well formed is refused before the screen opens" {
  run_as_written()
  Fs.files["page.html"] = copy "<body>\n<p>".bytes
  expect main() == 1 and Stdout.out.is_empty()
  expect Log.lines == ["which-rule: page.html:2: not well formed: <p> is never closed"]
}

test "an XHTML page is refused if its doctype has a quote that isn't closed" {
  run_as_written()
  page = `
    <?xml version="1.0"?>
    <!DOCTYPE html SYSTEM "a>
    <html/>
    `
  Fs.files["p.xht"] = copy page.bytes
  Env.arguments = ["p.xht"]
  expect main() == 1
  expect Log.lines == ["which-rule: p.xht:2: not well formed: <! is never closed"]
}

test "it says so if the page is missing" {
  run_as_written()
  Fs.files.clear()
  expect main() == 1 and Log.lines == [`which-rule: "page.html": no such file or folder`]
}
