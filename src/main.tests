// These tests run the real main on a fake terminal. Time is simulated, so waiting takes no time.
import sockets { FakeSignals }
import system { FakeDisk, FakeEnv, FakeLog, FakeStdin, FakeStdout }
import unix { FakeStderr, FakeTerminal }
import ./samples { porch, porch_as }

with Env = FakeEnv.new(),
  Fs, Disk, FileInfo, FileControl = FakeDisk.new(),
  Log = FakeLog.new(),
  Signals = FakeSignals.new(),
  Stderr = FakeStderr {},
  Stdin = FakeStdin { input: [], stays_open: true },
  Stdout, Console = FakeStdout.new(),
  Terminal = FakeTerminal.new()

test "q quits, and the terminal is put back" {
  // If the q were lost, the program would rightly keep running.
  run_as_written()
  Stdin.after(1s, " ")
  Stdin.after(2s, "q")
  expect main() == 0 and Terminal.mode is :normal
  expect Stdout.out.contains("TUMBLEWEED")
}

test "Ctrl-C isn't a success" {
  run_as_written()
  Stdin.after(1s, "\x03")
  expect main() == 130
}

test "the terminal is put back after SIGTERM" {
  run_as_written()  // If the signal were lost, the program would rightly keep running.
  Signals.after(1s, :term)
  _ = main()
  expect Terminal.mode is :normal and Signals.exit_signal == :term
}

test "it says so if there's no terminal" {
  Terminal.attached = false
  expect main() == 1 and Log.lines.any(line => line.contains("can't use the terminal"))
}

// Runs the program with porch.txt on the disk, and returns its exit code, output and errors.
fn run(arguments: Str, contents: Str) -> (u8, Text, Text) {
  Env.arguments = arguments.words().map(word => "{word}")
  Fs.files["porch.txt"] = copy contents.bytes
  (main(), Stdout.out.utf8_lossy(), Stderr.bytes.utf8_lossy())
}

test "Porch checks ok with no terminal, whichever way its lines end" {
  Terminal.attached = false
  expect run("--check porch.txt", porch.replace("\n", each("\n", "\r\n")))
    == (0, "1. Porch: ok eee.\n", "")
}

const mixed = porch + porch_as("Calm", "s") + porch_as("Buried", "n")

test "a check gives each level's verdict, and fails unless all are ok" {
  expect run("--check porch.txt", mixed)
    == (1, "1. Porch: ok eee.\n2. Calm: won by standing still\n3. Buried: can't be won\n", "")
}

test "a check fails even if the last level is ok" {
  expect run("--check porch.txt", porch_as("Buried", "n") + porch).0 == 1
}

test "with no file, the twelve are checked" {
  (code, output, errors) = run("--check", "")
  lines = output.lines()
  expect (code, lines.size, errors) == (0, 12, "")
  expect [lines[0], lines[3], lines[11]] == [
    "1. Stand in the Way: ok .ne.",
    "4. The Corral: ok .www.Ss",
    "12. Special Delivery: ok w.NnneN.e...",
  ]
}

test "a fault is reported with its file and line, whether it's checked or played" {
  (contents, message) = each(
    (porch.replace("\n.......", "\n......"), "porch.txt:8: the row isn't as long as the first\n"),
    (
      porch.replace("ssnn", "ssxn"),
      "porch.txt:3: `winds:` takes 1 to 16 of n, e, s and w, with a capital for a gust\n",
    ),
    (porch.replace("K......", "......."), "porch.txt:1: the map has no keeper\n"),
    ("", "porch.txt: the file is empty\n"),
  )
  expect run(each("--check porch.txt", "porch.txt"), contents) == (2, "", message)
}

test "a file that can't be read is reported" {
  expect run(each("--check gone.txt", "gone.txt"), porch)
    == (2, "", "gone.txt: no such file or folder\n")
}

test "an unknown option or a second file is refused" {
  (arguments, reason) =
    each(("--chek", "unknown option --chek"), ("porch.txt porch.txt", "too many arguments"))
  (code, output, _) = run(arguments, porch)
  expect (code, output) == (2, "")

  // The log goes to standard error, but has a fake of its own.
  expect Log.lines.any(line => line.contains(reason))
}

test "a file whose levels are all ok is played" {
  run_as_written()
  Stdin.after(1s, " ")
  Stdin.after(2s, "q")
  (code, output, errors) = run("porch.txt", porch)
  expect (code, errors) == (0, "") and output.contains("Porch")
}

test "a file with a level that isn't ok gets just those levels' lines, and the screen is left alone" {
  expect run("porch.txt", mixed)
    == (1, "", "2. Calm: won by standing still\n3. Buried: can't be won\n")
}

const readme: [u8] = embed "../README.md"
const example: [u8] = embed "../examples/route.txt"

test "the route in README.md checks ok, as it says" {
  [_, route, _, printed, ..] = readme.utf8_lossy().split_text("```\n").map(part => "{part}")
    else panic("README.md has no example")
  expect route == example.utf8_lossy()
  expect run("--check porch.txt", route) == (0, printed, "")
}
