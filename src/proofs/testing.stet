// What a tester keeps true, for claims to use. None of this is built.
part of tester

pub spec fn exists(setup: Setup, address: Address, rider: Int) -> Bool {
  address < setup.code.size and 0 <= rider < setup.mutants.changes_at(address).size
}

pub spec fn fails_alone(setup: Setup, case: Case, address: Address, rider: Int) -> Bool {
  setup.mutants.changes_at(address).get(rider) is some(change)
    and setup.alone(address, change, case).outcome(setup.step_limit).0 != :passed
}

pub spec fn lists(caught: [Caught], address: Address, rider: Int) -> Bool {
  any each in caught { each.address == address and has(each.mutants, rider) }
}

pub spec fn is_in(living: [RiderSet], address: Address, rider: Int) -> Bool {
  living.get(address) is some(set) and has(set, rider)
}

pub spec fn Tester.has(self, address: Address, rider: Int) -> Bool {
  is_in(@living, address, rider)
}

// Whether the next recording will have every living mutant.
spec fn carries(recorder: Recorder, living: [RiderSet], setup: Setup) -> Bool {
  every address: Address, rider: Int {
    if exists(setup, address, rider) and is_in(living, address, rider) {
      recorder.carries(address, rider)
    }
  }
}

// Whether nothing is left over from the last test.
pub spec fn Tester.is_ready(self, setup: Setup) -> Bool {
  @rig.is_fit_for(setup) and @recorder.is_ready(setup, @rig) and carries(@recorder, @living, setup)
}

spec fn Tester.can_follow(self, trial: Trial) -> Bool {
  @is_ready(trial.setup) and trial.can_use(@rig.machine) and trial.recording.is_whole
}

// Whether each mutant that it lists is living, and fails alone.
spec fn Tester.is_midway(self, trial: Trial, caught: [Caught]) -> Bool {
  @can_follow(trial) and every address: Address, rider: Int {
    if lists(caught, address, rider) {
      @has(address, rider) and fails_alone(trial.setup, trial.case, address, rider)
    }
  }
}

// Whether each of these departures' living riders is listed, or passes alone.
spec fn Tester.has_followed(self, trial: Trial, departures: [Departure], caught: [Caught]) -> Bool {
  every departure in departures {
    every rider in 0..16 {
      if has(departure.riders, rider) and @has(departure.address, rider) {
        lists(caught, departure.address, rider)
          or not fails_alone(trial.setup, trial.case, departure.address, rider)
      }
    }
  }
}
