// Runs one test at a time on some of the mutants, and drops those that it catches. It shares each
// run as an analysis does, but keeps to one machine, and counts nothing.
import ./bytecode { Address }
import ./cases { Case }
import ./forks { Findings, Trial, Work }
import ./lineup { Lineup, RiderSet, has }
import ./recording { Departure, Recorder, Rig, Setup }

// `living` has the mutants at each address that it has yet to catch.
pub type Tester {
  rig: Rig,
  recorder: Recorder,
  living: List<RiderSet>,
  findings: Findings = Findings {},
}

// Some mutants that a test has caught.
pub data Caught { address: Address, mutants: RiderSet }

pub fn Tester.new(setup: Setup, take living: List<RiderSet>) -> Tester {
  var rig = Rig.new(setup)
  var recorder = Recorder.new(setup, edit rig)
  for address, mutants in living { recorder.retire(setup, edit rig, Address(address), ~mutants) }
  Tester { rig, recorder, living }
}

// It fails with the ending, unless the original passes.
pub fn Tester.run(edit self, setup: Setup, case: Case) -> List<Caught> {
  recording = @recorder.record(setup, edit @rig, case)
  @rig.machine.memory.inherit(recording.history)
  var caught = List<Caught>()
  for log in recording.logs {
    for departure in log.departures {
      mutants = @follow(Trial { setup, case, recording }, departure)
      if mutants != 0 { caught.push(Caught { address: departure.address, mutants }) }
    }
  }

  for each in caught {
    @recorder.retire(setup, edit @rig, each.address, each.mutants)
  }

  caught
}

// Runs the departure's riders, and returns those that fail.
fn Tester.follow(edit self, trial: Trial, departure: Departure) -> RiderSet {
  address = departure.address
  var all = Lineup.of_first(trial.setup.mutants.at(address).size)
  riders = all.split_off(departure.riders & @living[address])
  if riders.size == 0 { return 0 }

  @findings.splits.clear()
  @findings.work = Work {}
  trial.run(edit @rig, departure, riders, edit @findings)
  var failing: RiderSet = 0
  for split in @findings.splits {
    if split.ending != :passed { failing |= split.mutants.members }
  }

  @living[address] &= ~failing
  failing
}
