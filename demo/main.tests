import system { FakeLog, FakeStdout }
import ./examples { tunes }

test "the demo prints results that meet its demands, and reports the one that's impossible" {
  var stdout = FakeStdout.new()
  code = with Console = edit stdout, Log = FakeLog.new() { main() }
  expect code == 0

  output = stdout.out.utf8_lossy()
  lines = output.lines()
  expect lines.size == 12
  for line in lines[1..7] {
    expect line.words().first() is some(name)
      and 6 <= name.size <= 9
      and name[0] is 'm' | 's' | 'v'
      and name.ends_with("ia")
      and not name.contains("mal")
      and not names.words().has(name)
  }

  notes = lines[8].words().list()
  expect notes.size == 16 and notes[7] == "G" and lines[8].ends_with("D C")
  for at in 0..10 {
    expect not tunes.any(tune => tune.contains(notes[at..at + 7].join(" ")))
  }

  expect lines[10].ends_with("cart > checkout") and lines[10].contains("search")
  expect lines[11] == "  within 3 pages: no sequence that the chain can produce meets the demands"
}
