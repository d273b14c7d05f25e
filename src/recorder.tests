import ./bytecode { Program }
import ./listing
import ./machine { StepLimit }
import ./mutation

// Gives `use` a new rig and recorder for the program and all of its mutants.
pub fn with_recorder<T: Owned, E>(
  program: Program,
  step_limit: StepLimit,
  use: fn(Setup, edit Rig, edit Recorder) -> T fails E,
) -> T {
  mutants = mutation.invent(program.code)
  setup = Setup.new(program, mutants, step_limit)
  var rig = Rig.new(setup), recorder = Recorder.new(setup, edit rig)
  use(setup, edit rig, edit recorder)
}

// The most that any part of the program's recording takes. It prints nothing.
fn largest_part(text: Str, room: Room) -> Int {
  case = cases.parse("quiet: ->")[0]
  with_recorder(listing.parse(text), 100_000_000, (setup, edit rig, edit recorder) => {
    var largest = 0
    loop {
      recording = recorder.record(setup, edit rig, case, room)
      largest = max(largest, recording.bytes())
      if recording.is_whole { return largest }
    }
  })
}

// The program has this many blocks, and each has mutants that depart. It's recorded all at once.
fn bytes_recorded(count: Int, block: Str, before: Str = "") -> Int {
  blocks = List.filled_by(count, at => block.replace("K", "{at + 1}")).join("\n")
  largest_part("{before}\n{blocks}\nhalt", Room { album: 1 << 40, history: 1 << 40 })
}

test "a recording doesn't grow as its mutants times its registers or calls" {
  block = each("set rK, K", "set rK, K\nstore K00, rK", "call inK\ninK: set a, K")
  expect bytes_recorded(8000, block) <= 9 * bytes_recorded(1000, block)
}

fn wait(name: Str, turns: Int) -> Text { "set i, 0\n{name}: add i, i, 1\nblt i, {turns}, {name}" }

test "nor does it grow with the steps that are taken before or between its blocks" {
  block = each(
    "set rK, K",
    "call inK\ninK: set a, K",
    "call inK\ninK: call leafK\njump pastK\nleafK: set rK, K\nret\npastK:",
  )
  short = bytes_recorded(1500, "{block}\n{wait("waitK", 3)}", before: wait("first", 3))
  (first, between) = each((1_000_000, 3), (3, 300))
  expect bytes_recorded(1500, "{block}\n{wait("waitK", between)}", before: wait("first", first))
    <= 2 * short
}

// Mutants leave at each of the calls of `next`, and by then all of a large state is different.
test "no part outgrows its room, whatever is rewritten between its mutants" {
  next = each(
    List.filled_by(1000, at => "set r{at}, turn").join("\n") + "\nret",
    "set a, 0\nfill: store a, turn\nadd a, a, 32\nblt a, 1000, fill\nret",
    "set a, 0\nrem odd, turn, 2\nbeq odd, 0, even\n"
      + "again: add a, a, 1\nbge a, 2000, bottom\ncall again\nret\n"
      + "even: add a, a, 1\nbge a, 2000, bottom\ncall even\nret\nbottom: "
      + List.filled_by(200, at => "beq turn, {at}, done\n").join("")
      + "nop\ndone: ret",
  )
  text = "call next\n".repeat(200) + "halt\nnext: add turn, turn, 1\n{next}"
  room = Room {
    album: 100_000,
    album_per_instruction: 0,
    history: 100_000,
    history_per_page: 0,
    history_per_departure: 0,
  }

  expect largest_part(text, Room {}) > 1_000_000 and largest_part(text, room) < 300_000
}
