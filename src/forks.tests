import ./budgets { Room }
import ./cases
import ./lineup
import ./listing
import ./recorder { with_recorder }

// Runs a program with some of its mutants, and lists the machines that split off.
fn splits_of(text: Str, replacements: [Str], test_case: Str) -> (List<Text>, Work) {
  program = listing.parse(text.replace(";", "\n"))
  with_recorder(program, 50, (setup, edit rig, edit recorder) => {
    mutants = setup.mutants
    all = mutants.list(program.code)
    chosen = replacements.map(wanted => {
      all.find_where(mutant => program.show(mutant.address, mutant.instruction) == wanted)
        else panic("there's no such mutant")
    })

    for id, mutant in all {
      rider = id - mutants.first_id(mutant.address)
      if not chosen.has(id) {
        recorder.retire(setup, edit rig, mutant.address, lineup.only(rider))
      }
    }

    case = cases.parse("case: {test_case}")[0]
    recording = recorder.record(setup, edit rig, case, Room {})
    var findings = Findings { work: Work { steps: recording.steps } }
    rig.machine.memory.inherit(recording.history)
    for departure in recording.logs.flat_map(log => log.departures) {
      var everyone = Lineup.of_first(mutants.at(departure.address).size)
      riders = everyone.split_off(departure.riders)
      Trial { setup, case, recording }.run(edit rig, departure, riders, none, edit findings)
    }

    splits = findings.splits.map(split => {
      positions = List.filled_by(chosen.size, position => position).filter(position => {
        all[chosen[position]].address == split.address
          and split.mutants.members
              & lineup.only(chosen[position] - mutants.first_id(split.address))
            != 0
      })

      "{positions} {split.ending()}"
    })

    (splits.sorted(), findings.work)
  })
}

test "mutants that agree with the original never split off, and those that agree share a machine" {
  (splits, work) = splits_of(
    "input a; add b, a, 2; output b; halt",
    ["mul b, a, 2", "min b, a, 2", "max b, a, 2", "sub b, a, 2"],
    "2 -> 4",
  )

  expect splits == ["[1, 2] wrong_output(2, 4)", "[3] wrong_output(0, 4)"]
  expect work.forks == 2 and work.steps == 4 + 2 + 2
}

test "mutants that left together part when they first disagree" {
  (splits, work) = splits_of(
    "top: add n, n, 1; blt n, 3, top; output n; halt",
    ["ble n, 3, top", "jump top"],
    "-> 3",
  )

  expect splits == ["[0] wrong_output(4, 3)", "[1] out_of_steps"]
  expect work.steps == 8 + (9 - 5) + (50 - 7)
}

test "writing what's already there, or jumping to the next instruction, changes nothing" {
  expect splits_of("set a, 0; halt", ["nop"], "->").0.is_empty()
  expect splits_of("store 5, 0; halt", ["store 6, 0", "nop"], "->").0.is_empty()
  expect splits_of("blt 1, 2, next; next: halt", ["bgt 1, 2, next"], "->").0.is_empty()
}

test "a fork's writes reach neither the original nor another fork" {
  (splits, _) = splits_of(
    "store 0, 7; store 2, 9; load a, 1; load b, 3; add a, a, b; output a; halt",
    ["store 1, 9", "store 3, 9", "store 2, 8"],
    "-> 0",
  )

  expect splits == ["[0] wrong_output(9, 0)", "[1] wrong_output(9, 0)", "[2] passed"]
}
