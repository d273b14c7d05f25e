// The forks of a test that's recorded in parts, as far as the parts so far have taken them.
import ./bytecode { Address }
import ./cases { Case }
import ./forks { Findings, Split, Trial }
import ./lineup { Lineup }
import ./proofs/traces
import ./recording { Departure, Rig, Setup }

// What has become of a departure's riders.
type Started { address: Address, riders: Lineup, splits: List<Split> }
  claim every rider in 0..16 { forks.times_in(@splits, rider) == @riders.times(rider) }

// It's for one group's log, and has an item for each of the first departures there.
pub type Early { started: List<Started> = [] }

pub fn Early.new() -> Early {
  claim every setup: Setup, case: Case { result.is_right(setup, case) }

  Early {}
}

// Whether each rider has ended as it would alone, or is parked in a state that it would have.
pub spec fn Early.is_right(self, setup: Setup, case: Case) -> Bool {
  every each in @started { forks.are_true(setup, case, each.address, each.splits) }
}

pub spec fn can_run(trial: Trial, rig: Rig, departure: Departure) -> Bool {
  rig.is_made_of(trial.setup)
    and trial.can_use(rig.machine)
    and departure.is_in(trial.recording)
    and departure.has_riders(trial.setup, trial.case)
}

// Runs the riders of the departure at this position, or goes on with them if they have started.
pub inline fn Early.run(
  self,
  trial: Trial,
  at: Size,
  departure: Departure,
  riders: Lineup,
  edit rig: Rig,
  edit findings: Findings,
) {
  proved require findings.splits.is_empty()
  spec is_valid = can_run(trial, old rig, departure)
    and riders.members & ~departure.riders == 0
    and @is_right(trial.setup, trial.case)
  claim findings.adds_once(old findings, riders)
  claim if is_valid { trial.are_right(departure.address, findings.splits) }
  claim if is_valid { findings.counts_steps(old findings, rig, old rig) }
  claim if is_valid { rig.is_made_of(trial.setup) and rig.is_like(old rig) }

  if @started.get(at) is some(started) {
    if (started.address, started.riders.members) != (departure.address, riders.members) {
      panic("other riders were run early")
    }

    trial.resume(edit rig, departure, started.splits, edit findings)
  } else {
    proof if is_valid {
      trial.recording.is_in_order(rig.machine.registers.layout())
      traces.came_this_far(trial.recording.run, trial.recording.steps)
      prove trial.can_run(rig, departure, riders)
    }

    trial.run(edit rig, departure, riders, edit findings)
  }
}

// Takes the forks as far as this part goes. `living` gives the mutants to run at an address.
pub fn Early.run_part(
  edit self,
  trial: Trial,
  group: Size,
  living: fn(Address) -> Lineup,
  edit rig: Rig,
  edit findings: Findings,
) {
  proved require findings.splits.is_empty()
  spec setup = trial.setup
  spec is_valid = (old rig).is_fit_for(setup)
    and trial.recording.is_part_of(setup, trial.case, setup.layout())
    and (old self).is_right(setup, trial.case)
  claim findings.splits.is_empty()
  claim if is_valid { @is_right(setup, trial.case) }
  claim if is_valid { findings.counts_steps(old findings, rig, old rig) }
  claim if is_valid { rig.is_fit_for(setup) and rig.has_ops_of(old rig) }

  before = replace(edit self, Early {})
  rig.machine.memory.inherit(trial.recording.history)
  for at, departure in trial.recording.logs[group].departures {
    invariant findings.splits.is_empty()
    invariant if is_valid { @is_right(setup, trial.case) }
    invariant if is_valid { findings.counts_steps(old findings, rig, old rig) }
    invariant if is_valid {
      rig.is_fit_for(setup) and rig.has_ops_of(old rig) and trial.can_use(rig.machine)
    }

    address = departure.address
    var all = living(address)
    riders = all.split_off(departure.riders)
    if riders.size > 0 {
      before.run(trial, at, departure, riders, edit rig, edit findings)
    }

    @started.push(Started { address, riders, splits: replace(edit findings.splits, []) })
  }
}
