// Carries the forks of a test that's recorded in parts from each part to the next.
import ./bytecode { Address }
import ./cases { Case }
import ./forks { Findings, Headway, Trial }
import ./lineup { Lineup }
import ./rig { Rig }
import ./setup { Setup }

// It's for one group's log, and has an item for each departure that was there in the last part.
// It stays empty if the test has no parts.
pub type Carryover { headways: List<Headway> = [] }

pub fn Carryover.new() -> Carryover {
  claim every setup: Setup, case: Case { result.is_right(setup, case) }

  Carryover {}
}

pub spec fn Carryover.is_right(self, setup: Setup, case: Case) -> Bool {
  every headway in @headways { headway.is_right(setup, case) }
}

// It's none unless the departure at this position in the log was in an earlier part.
pub inline fn Carryover.headway(self, position: Size) -> read Headway? { @headways.get(position) }

// Takes the forks as far as this part goes. `living` gives the mutants to run at an address.
pub fn Carryover.run_part(
  edit self,
  trial: Trial,
  group: Size,
  living: fn(Address) -> Lineup,
  edit rig: Rig,
  edit findings: Findings,
) {
  proved require findings.splits.is_empty()
  spec setup = trial.setup
  spec is_valid = (old rig).is_fit_for(setup)
    and trial.recording.is_part_of(setup, trial.case, setup.layout())
    and (old self).is_right(setup, trial.case)
  claim findings.splits.is_empty()
  claim if is_valid { @is_right(setup, trial.case) }
  claim if is_valid { findings.counts_steps(old findings, rig, old rig) }
  claim if is_valid { rig.is_fit_for(setup) and rig.has_ops_of(old rig) }

  before = replace(edit self, Carryover {})
  rig.machine.memory.inherit(trial.recording.history)
  for at, departure in trial.recording.logs[group].departures {
    invariant findings.splits.is_empty()
    invariant if is_valid { @is_right(setup, trial.case) }
    invariant if is_valid { findings.counts_steps(old findings, rig, old rig) }
    invariant if is_valid {
      rig.is_fit_for(setup) and rig.has_ops_of(old rig) and trial.can_use(rig.machine)
    }

    address = departure.address
    var all = living(address)
    riders = all.split_off(departure.riders)
    if riders.size > 0 {
      trial.run(edit rig, departure, riders, before.headway(at), edit findings)
    }

    @headways.push(Headway.new(address, riders, replace(edit findings.splits, [])))
  }
}
