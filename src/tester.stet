// Runs one test at a time on some of the mutants, and says which of them it catches. It shares each
// run as an analysis does, but keeps to one machine, and counts nothing.
part proofs/testing

import ./budgets { Room }
import ./bytecode { Address }
import ./carryover { Carryover }
import ./cases { Case }
import ./forks { Findings, Headway, Trial, Work }
import ./lineup { Lineup, RiderSet, has }
import ./recorder { Recorder }
import ./recording { Departure, Recording, group_count }
import ./rig { Rig }
import ./setup { Setup }
import ./verdicts { Caught }

// `living` has the mutants at each address that it's still looking for.
pub type Tester {
  rig: Rig,
  recorder: Recorder,
  living: List<RiderSet>,
  findings: Findings = Findings {},
}

pub fn Tester.new(setup: Setup, take living: List<RiderSet>) -> Tester {
  require living.size == setup.code.size
  claim if setup.mutants.suit(setup.code) { result.is_ready(setup) }
  claim every address: Address, rider: Int {
    result.has(address, rider) == is_in(old living, address, rider)
  }

  var rig = Rig.new(setup)
  var recorder = Recorder.new(setup, edit rig)
  for address, mutants in living { recorder.retire(setup, edit rig, Address(address), ~mutants) }

  Tester { rig, recorder, living }
}

// It fails with the ending, unless the original passes.
pub fn Tester.run(edit self, setup: Setup, case: Case, room: Room = Room {}) -> List<Caught> {
  spec is_valid = (old self).is_ready(setup)
  claim if is_valid { @is_ready(setup) }
  claim if is_valid {
    succeeds == (setup.original(case).outcome(setup.step_limit).0 == :passed)
  }

  // It catches just those of its mutants that fail the test alone, and drops none.
  claim @living == old @living
  claim every address: Address, rider: Int {
    if is_valid and succeeds and exists(setup, address, rider) {
      lists(result, address, rider)
        == (@has(address, rider) and fails_alone(setup, case, address, rider))
    }
  }

  (recording, carryovers) = @record(setup, case, room)
  @rig.machine.memory.inherit(recording.history)
  trial = Trial { setup, case, recording }
  var caught = List<Caught>()
  for done, log in recording.logs {
    invariant if is_valid { @is_midway(trial, caught) }
    invariant if is_valid {
      every earlier in recording.logs[..done] { @has_followed(trial, earlier.departures, caught) }
    }

    for at, departure in log.departures {
      invariant if is_valid { @is_midway(trial, caught) }
      invariant if is_valid {
        @has_followed(trial, log.departures[..at], caught)
          and every earlier in recording.logs[..done] {
            @has_followed(trial, earlier.departures, caught)
          }
      }

      mutants = @follow(trial, departure, carryovers[done].headway(at))
      if mutants != 0 { caught.push(Caught { address: departure.address, mutants }) }
    }
  }

  caught
}

// Records the whole test, and runs the forks in any parts of it, for each group's log.
fn Tester.record(edit self, setup: Setup, case: Case, room: Room) -> (Recording, List<Carryover>) {
  spec is_valid = (old self).is_ready(setup)
  claim @living == old @living and if is_valid { @is_ready(setup) }
  claim if is_valid {
    succeeds == (setup.original(case).outcome(setup.step_limit).0 == :passed)
  }

  claim if is_valid and succeeds {
    result.0.is_of(setup, case, setup.layout())
      and every each in result.1 { each.is_right(setup, case) }
  }

  claim every address: Address, rider: Int {
    if is_valid and succeeds and exists(setup, address, rider) and @has(address, rider) {
      result.0.accounts_for(setup, address, rider)
    }
  }

  // The original is paused on the tester's own rig, so the forks need another.
  var carryovers = List.filled(group_count, Carryover.new())
  var spare: Rig? = none
  loop {
    invariant if is_valid {
      carries(@recorder, @living, setup)
        and @recorder.can_record(setup, @rig, case)
        and @rig.is_fit_for(setup)
        and (spare is not some(rig) or rig.is_fit_for(setup))
        and every each in carryovers { each.is_right(setup, case) }
    }

    recording = @recorder.record(setup, edit @rig, case, room)
    if recording.is_whole { return (recording, carryovers) }
    var rig = spare.take() else Rig.new(setup), findings = Findings {}
    trial = Trial { setup, case, recording }
    for group in 0..carryovers.size {
      invariant if is_valid {
        rig.is_fit_for(setup) and every each in carryovers { each.is_right(setup, case) }
      }

      carryovers[group].run_part(
        trial,
        group,
        address => @lineup(setup, address),
        edit rig,
        edit findings,
      )
    }

    spare = rig
  }
}

inline fn Tester.lineup(self, setup: Setup, address: Address) -> Lineup {
  var all = Lineup.of_first(setup.mutants.at(address).size)
  all.split_off(@living[address])
}

// Stops looking for these mutants.
pub fn Tester.drop(edit self, setup: Setup, address: Address, mutants: RiderSet) {
  claim if (old self).is_ready(setup) { @is_ready(setup) }
  claim every at: Address, rider: Int {
    @has(at, rider) == ((old self).has(at, rider) and not (at == address and has(mutants, rider)))
  }

  @living[address] &= ~mutants
  @recorder.retire(setup, edit @rig, address, mutants)
}

// Runs the departure's riders, and returns those that fail.
fn Tester.follow(
  edit self,
  trial: Trial,
  departure: Departure,
  headway: read Headway?,
) -> RiderSet {
  spec is_valid = (old self).can_follow(trial) and trial.can_run(old @rig, departure, headway)
  claim if is_valid { @can_follow(trial) }
  claim @living == old @living
  claim every rider in 0..16 {
    if is_valid {
      has(result, rider)
        == (has(departure.riders, rider)
          and (old self).has(departure.address, rider)
          and fails_alone(trial.setup, trial.case, departure.address, rider))
    }
  }

  address = departure.address
  var living = @lineup(trial.setup, address)
  riders = living.split_off(departure.riders)
  if riders.size == 0 { return 0 }

  @findings.splits.clear()
  @findings.work = Work {}
  trial.run(edit @rig, departure, riders, headway, edit @findings)
  var failing: RiderSet = 0
  for done, split in @findings.splits {
    invariant every rider in 0..16 {
      forks.times_in(@findings.splits[..done], rider) >= 0
        and if is_valid {
          has(failing, rider)
            == (forks.times_in(@findings.splits[..done], rider) > 0
              and fails_alone(trial.setup, trial.case, address, rider))
        }
    }

    if split.ending() != :passed { failing |= split.mutants.members }
  }

  failing
}
