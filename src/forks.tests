import ./budgets { Room }
import ./cases
import ./lineup
import ./listing
import ./mutation
import ./recorder { Recorder }

// Runs a program with some of its mutants, and lists the machines that split off.
fn splits_of(text: Str, replacements: [Str], test_case: Str) -> (List<Text>, Work) {
  program = listing.parse(text.replace(";", "\n"))
  mutants = mutation.invent(program.code)
  all = mutants.list(program.code)
  chosen = replacements.map(wanted => {
    all.find_where(mutant => program.show(mutant.address, mutant.instruction) == wanted)
      else panic("there's no such mutant")
  })

  setup = Setup.new(program, mutants, 50)
  var rig = Rig.new(setup), recorder = Recorder.new(setup, edit rig)
  for id, mutant in all {
    rider = id - mutants.first_id(mutant.address)
    if not chosen.has(id) {
      recorder.retire(setup, edit rig, mutant.address, lineup.only(rider))
    }
  }

  case = cases.parse("case: {test_case}")[0]
  recording = recorder.record(setup, edit rig, case, Room {})
  var findings = Findings { work: Work { steps: recording.steps } }
  rig.machine.memory.inherit(recording.history)
  for departure in recording.logs.flat_map(log => log.departures) {
    var everyone = Lineup.of_first(mutants.at(departure.address).size)
    riders = everyone.split_off(departure.riders)
    Trial { setup, case, recording }.run(edit rig, departure, riders, none, edit findings)
  }

  splits = findings.splits.map(split => {
    positions = List.filled_by(chosen.size, position => position).filter(position => {
      all[chosen[position]].address == split.address
        and split.mutants.members & lineup.only(chosen[position] - mutants.first_id(split.address))
          != 0
    })

    "{positions} {split.ending()}"
  })

  (splits.sorted(), findings.work)
}

test "mutants that agree with the original never split off, and those that agree share a machine" {
  (splits, work) = splits_of(
    "input a; add b, a, 2; output b; halt",
    ["mul b, a, 2", "min b, a, 2", "max b, a, 2", "sub b, a, 2"],
    "2 -> 4",
  )

  expect splits == ["[1, 2] wrong_output(2, 4)", "[3] wrong_output(0, 4)"]
  expect work.forks == 2 and work.steps == 4 + 2 + 2
}

test "mutants that left together part when they first disagree" {
  (splits, work) = splits_of(
    "top: add n, n, 1; blt n, 3, top; output n; halt",
    ["ble n, 3, top", "jump top"],
    "-> 3",
  )

  expect splits == ["[0] wrong_output(4, 3)", "[1] out_of_steps"]
  expect work.steps == 8 + (9 - 5) + (50 - 7)
}

test "writing what's already there, or jumping to the next instruction, changes nothing" {
  expect splits_of("set a, 0; halt", ["nop"], "->").0.is_empty()
  expect splits_of("store 5, 0; halt", ["store 6, 0", "nop"], "->").0.is_empty()
  expect splits_of("blt 1, 2, next; next: halt", ["bgt 1, 2, next"], "->").0.is_empty()
}

test "a fork's writes reach neither the original nor another fork" {
  (splits, _) = splits_of(
    "store 0, 7; store 2, 9; load a, 1; load b, 3; add a, a, b; output a; halt",
    ["store 1, 9", "store 3, 9", "store 2, 8"],
    "-> 0",
  )

  expect splits == ["[0] wrong_output(9, 0)", "[1] wrong_output(9, 0)", "[2] passed"]
}

// The program has this many blocks, and each has mutants that depart. It prints nothing.
fn bytes_recorded(count: Int, block: Str, before: Str = "") -> Int {
  blocks = List.filled_by(count, at => block.replace("K", "{at + 1}")).join("\n")
  program = listing.parse("{before}\n{blocks}\nhalt")
  mutants = mutation.invent(program.code)
  setup = Setup.new(program, mutants, 100_000_000)
  var rig = Rig.new(setup), recorder = Recorder.new(setup, edit rig)
  room = Room { album: 1 << 40, history: 1 << 40 }
  recorder.record(setup, edit rig, cases.parse("quiet: ->")[0], room).bytes()
}

test "a recording doesn't grow as its mutants times its registers or calls" {
  block = each("set rK, K", "set rK, K\nstore K00, rK", "call inK\ninK: set a, K")
  expect bytes_recorded(8000, block) <= 9 * bytes_recorded(1000, block)
}

fn wait(name: Str, turns: Int) -> Text { "set i, 0\n{name}: add i, i, 1\nblt i, {turns}, {name}" }

test "nor does it grow with the steps that are taken before or between its blocks" {
  block = each(
    "set rK, K",
    "call inK\ninK: set a, K",
    "call inK\ninK: call leafK\njump pastK\nleafK: set rK, K\nret\npastK:",
  )
  short = bytes_recorded(1500, "{block}\n{wait("waitK", 3)}", before: wait("first", 3))
  (first, between) = each((1_000_000, 3), (3, 300))
  expect bytes_recorded(1500, "{block}\n{wait("waitK", between)}", before: wait("first", first))
    <= 2 * short
}

// The most that any part of the program's recording takes. It prints nothing.
fn largest_part(text: Str, room: Room) -> Int {
  program = listing.parse(text)
  mutants = mutation.invent(program.code)
  setup = Setup.new(program, mutants, 100_000_000)
  var rig = Rig.new(setup), recorder = Recorder.new(setup, edit rig)
  var largest = 0
  loop {
    recording = recorder.record(setup, edit rig, cases.parse("quiet: ->")[0], room)
    largest = max(largest, recording.bytes())
    if recording.is_whole { return largest }
  }
}

// Mutants leave at each of the calls of `next`, and by then all of a large state is different.
test "no part outgrows its room, whatever is rewritten between its mutants" {
  next = each(
    List.filled_by(1000, at => "set r{at}, turn").join("\n") + "\nret",
    "set a, 0\nfill: store a, turn\nadd a, a, 32\nblt a, 1000, fill\nret",
    "set a, 0\nrem odd, turn, 2\nbeq odd, 0, even\n"
      + "again: add a, a, 1\nbge a, 2000, bottom\ncall again\nret\n"
      + "even: add a, a, 1\nbge a, 2000, bottom\ncall even\nret\nbottom: "
      + List.filled_by(200, at => "beq turn, {at}, done\n").join("")
      + "nop\ndone: ret",
  )
  text = "call next\n".repeat(200) + "halt\nnext: add turn, turn, 1\n{next}"
  room = Room {
    album: 100_000,
    album_per_instruction: 0,
    history: 100_000,
    history_per_page: 0,
    history_per_departure: 0,
  }

  expect largest_part(text, Room {}) > 1_000_000 and largest_part(text, room) < 300_000
}
