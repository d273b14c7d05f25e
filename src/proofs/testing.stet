// What a tester keeps true, for claims to use. None of this is built.
part of tester

pub spec fn exists(setup: Setup, address: Address, rider: Int) -> Bool {
  address < setup.code.size and 0 <= rider < setup.mutants.changes_at(address).size
}

pub spec fn fails_alone(setup: Setup, case: Case, address: Address, rider: Int) -> Bool {
  setup.mutants.changes_at(address).get(rider) is some(change)
    and setup.alone(address, change, case).outcome(setup.step_limit).0 != :passed
}

pub spec fn lists(caught: [Caught], address: Address, rider: Int) -> Bool {
  any each in caught { each.address == address and has(each.mutants, rider) }
}

pub spec fn is_in(living: [RiderSet], address: Address, rider: Int) -> Bool {
  living.get(address) is some(set) and has(set, rider)
}

pub spec fn Tester.has(self, address: Address, rider: Int) -> Bool {
  is_in(@living, address, rider)
}

// Whether the next recording will have every living mutant.
spec fn carries(recorder: Recorder, living: [RiderSet], setup: Setup) -> Bool {
  every address: Address, rider: Int {
    if exists(setup, address, rider) and is_in(living, address, rider) {
      recorder.carries(address, rider)
    }
  }
}

spec fn is_fit(rig: Rig, setup: Setup) -> Bool {
  setup.is_valid(setup.layout())
    and rig.is_made_of(setup)
    and rig.machine.registers.layout() == setup.layout()
}

// Whether nothing is left over from the last test.
pub spec fn Tester.is_ready(self, setup: Setup) -> Bool {
  is_fit(@rig, setup) and @recorder.is_ready(setup, @rig) and carries(@recorder, @living, setup)
}

spec fn can_follow(rig: Rig, trial: Trial) -> Bool {
  is_fit(rig, trial.setup) and trial.can_use(rig.machine)
}

// Whether the mutant is listed, or else isn't living or passes alone.
spec fn Tally.is_settled(
  self,
  setup: Setup,
  case: Case,
  living: [RiderSet],
  address: Address,
  rider: Int,
) -> Bool {
  lists(@caught, address, rider)
    or not (is_in(living, address, rider) and fails_alone(setup, case, address, rider))
}

// Whether each mutant that it lists is living and fails alone, and it needn't run any again.
spec fn Tally.is_true(self, setup: Setup, case: Case, living: [RiderSet]) -> Bool {
  every address: Address, rider: Int {
    (not lists(@caught, address, rider)
        or (is_in(living, address, rider) and fails_alone(setup, case, address, rider)))
      and (not has(@followed.get(address) else 0, rider)
        or @is_settled(setup, case, living, address, rider))
  }
}

spec fn Tally.has_followed(
  self,
  trial: Trial,
  living: [RiderSet],
  departures: [Departure],
) -> Bool {
  every departure in departures {
    every rider in 0..16 {
      not has(departure.riders, rider)
        or @is_settled(trial.setup, trial.case, living, departure.address, rider)
    }
  }
}
