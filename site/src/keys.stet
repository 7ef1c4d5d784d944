// The keyboard's shortcuts. A grader often has a part in one hand, so the whole round of finding,
// borrowing, grading and releasing works without the mouse. scans.stet keeps a scan from
// pressing what it shouldn't.
import widgets/shortcuts { Command }

pub type BenchKey = search | next_part | previous_part | passed | failed | release

// Verdicts and releases are on function keys, which take one finger and are in no word or barcode.
pub const bench_commands: List<Command<BenchKey>> = [
  Command { id: :search, label: "Start a new search", keys: "/" },
  Command { id: :next_part, label: "Go to the next part", keys: "j" },
  Command { id: :previous_part, label: "Go to the previous part", keys: "k" },
  Command { id: :passed, label: "Pass the first return, with its latest part", keys: "f2" },
  Command { id: :failed, label: "Fail the first return, with its latest part", keys: "f4" },
]

// Stet's toasts take F8 for as long as an Undo is showing.
pub const release_key = "F9"

// This is apart from the others, since the bench hears it by a task and not by its listener.
const release_command = Command {
  id: BenchKey.release,
  label: "Go to the first return that's ready to release",
  keys: release_key.lower_ascii(),
}

pub const all_bench_commands = bench_commands + [release_command]

pub type AppKey = bench | returns | retests | scrap | parts | help

// The bench hears these keys too, so none may end with one of its own.
pub const app_commands: List<Command<AppKey>> = [
  Command { id: :bench, label: "Go to your bench", keys: "g b" },
  Command { id: :returns, label: "Go to all returns", keys: "g a" },
  Command { id: :retests, label: "Go to the retests", keys: "g t" },
  Command { id: :scrap, label: "Go to the scrap rack", keys: "g s" },
  Command { id: :parts, label: "Go to the catalog of parts", keys: "g c" },
  Command { id: :help, label: "Show these shortcuts", keys: "?" },
]

expect app_commands.all(it => not all_bench_commands.any(own => it.keys.ends_with(own.keys)))
