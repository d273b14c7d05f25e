// Runs one test at a time on some of the mutants, and says which of them it catches. It shares each
// run as an analysis does, but keeps to one machine, and counts nothing.
part proofs/testing

import ./bytecode { Address }
import ./cases { Case }
import ./forks { Findings, Trial, Work }
import ./lineup { Lineup, RiderSet, has }
import ./proofs/traces
import ./recording { Departure, Draft, Piece, Recorder, Rig, Room, Setup }

// `living` has the mutants at each address that it's still looking for.
pub type Tester {
  rig: Rig,
  recorder: Recorder,
  living: List<RiderSet>,
  findings: Findings = Findings {},
}

// Some mutants that a test has caught.
pub data Caught { address: Address, mutants: RiderSet }

pub fn Tester.new(setup: Setup, take living: List<RiderSet>) -> Tester {
  require living.size == setup.code.size
  claim if setup.mutants.suit(setup.code) { result.is_ready(setup) }
  claim every address: Address, rider: Int {
    result.has(address, rider) == is_in(old living, address, rider)
  }

  var rig = Rig.new(setup)
  var recorder = Recorder.new(setup, edit rig)
  for address, mutants in living { recorder.retire(setup, edit rig, Address(address), ~mutants) }

  Tester { rig, recorder, living }
}

// It fails with the ending, unless the original passes.
pub fn Tester.run(edit self, setup: Setup, case: Case, room: Room = Room {}) -> List<Caught> {
  spec is_valid = (old self).is_ready(setup)
  claim if is_valid { @is_ready(setup) }
  claim if is_valid {
    succeeds == (setup.original(case).outcome(setup.step_limit).0 == :passed)
  }

  // It catches just those of its mutants that fail the test alone, and drops none.
  claim @living == old @living
  claim every address: Address, rider: Int {
    if is_valid and succeeds and exists(setup, address, rider) {
      lists(result, address, rider)
        == (@has(address, rider) and fails_alone(setup, case, address, rider))
    }
  }

  var tally = Tally {}, rest: Draft? = none, spare: Rig? = none
  loop {
    invariant @living == old @living
    invariant if is_valid {
      carries(@recorder, @living, setup)
        and @recorder.can_record(setup, @rig, case, rest)
        and @rig.machine.registers.layout() == setup.layout()
        and (spare is not some(rig) or is_fit(rig, setup))
        and tally.is_true(setup, case, @living)
    }

    Piece { recording, rest: later } = @recorder.record(setup, edit @rig, case, room, rest.take())
    trial = Trial { setup, case, recording }
    if later is none {
      tally.follow_all(trial, @living, edit @rig, edit @findings)
      return tally.caught
    }

    // The original is paused on the tester's own rig.
    var rig = spare.take() else Rig.new(setup)
    tally.follow_all(trial, @living, edit rig, edit @findings)
    (rest, spare) = (later, rig)
  }
}

// Stops looking for these mutants.
pub fn Tester.drop(edit self, setup: Setup, address: Address, mutants: RiderSet) {
  claim if (old self).is_ready(setup) { @is_ready(setup) }
  claim every at: Address, rider: Int {
    @has(at, rider) == ((old self).has(at, rider) and not (at == address and has(mutants, rider)))
  }

  @living[address] &= ~mutants
  @recorder.retire(setup, edit @rig, address, mutants)
}

// What one test has caught so far, and the riders that were run from its earlier parts.
type Tally { caught: List<Caught> = [], followed: Map<Address, RiderSet> = Map() }

fn Tally.follow_all(
  edit self,
  trial: Trial,
  living: [RiderSet],
  edit rig: Rig,
  edit findings: Findings,
) {
  spec setup = trial.setup
  spec is_valid = is_fit(old rig, setup)
    and trial.recording.is_part_of(setup, trial.case, setup.layout())
    and (old self).is_true(setup, trial.case, living)
  claim if is_valid { is_fit(rig, setup) and rig.has_ops_of(old rig) }
  claim if is_valid { @is_true(setup, trial.case, living) }
  claim if is_valid {
    every log in trial.recording.logs { @has_followed(trial, living, log.departures) }
  }

  recording = trial.recording
  rig.machine.memory.inherit(recording.history)
  for done, log in recording.logs {
    invariant if is_valid { can_follow(rig, trial) and rig.has_ops_of(old rig) }
    invariant if is_valid {
      @is_true(setup, trial.case, living) and every earlier in recording.logs[..done] {
        @has_followed(trial, living, earlier.departures)
      }
    }

    for at, departure in log.departures {
      invariant if is_valid { can_follow(rig, trial) and rig.has_ops_of(old rig) }
      invariant if is_valid {
        @is_true(setup, trial.case, living)
          and @has_followed(trial, living, log.departures[..at])
          and every earlier in recording.logs[..done] {
            @has_followed(trial, living, earlier.departures)
          }
      }

      address = departure.address
      followed = @followed.get(address) else 0
      mutants = follow(trial, departure, living[address] & ~followed, edit rig, edit findings)
      if mutants != 0 { @caught.push(Caught { address, mutants }) }
      if not recording.is_whole { @followed[address] = followed | departure.riders }
    }
  }
}

// Runs those of the departure's riders that are wanted, and returns those that fail.
fn follow(
  trial: Trial,
  departure: Departure,
  wanted: RiderSet,
  edit rig: Rig,
  edit findings: Findings,
) -> RiderSet {
  spec is_valid = can_follow(old rig, trial)
    and departure.is_in(trial.recording)
    and departure.has_riders(trial.setup, trial.case)
  claim if is_valid { can_follow(rig, trial) and rig.has_ops_of(old rig) }
  claim every rider in 0..16 {
    if is_valid {
      has(result, rider)
        == (has(departure.riders, rider)
          and has(wanted, rider)
          and fails_alone(trial.setup, trial.case, departure.address, rider))
    }
  }

  address = departure.address
  var all = Lineup.of_first(trial.setup.mutants.at(address).size)
  riders = all.split_off(departure.riders & wanted)
  if riders.size == 0 { return 0 }

  findings.splits.clear()
  findings.work = Work {}
  proof if is_valid {
    trial.recording.is_in_order(rig.machine.registers.layout())
    traces.came_this_far(trial.recording.run, trial.recording.steps)
    prove trial.can_run(rig, departure, riders)
  }

  trial.run(edit rig, departure, riders, edit findings)
  var failing: RiderSet = 0
  for done, split in findings.splits {
    invariant every rider in 0..16 {
      forks.times_in(findings.splits[..done], rider) >= 0
        and if is_valid {
          has(failing, rider)
            == (forks.times_in(findings.splits[..done], rider) > 0
              and fails_alone(trial.setup, trial.case, address, rider))
        }
    }

    if split.ending != :passed { failing |= split.mutants.members }
  }

  failing
}
