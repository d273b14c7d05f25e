// What it means for a recording to be true, for claims to use. None of this is built.
part of recording

// The steps before the checkpoint. The last stretch ends with the run.
pub spec fn Recording.steps_at(self, checkpoint: Int) -> Int {
  @checkpoints.get(checkpoint)?.steps else @steps
}

// Whether the checkpoint has the state that the run had.
pub spec fn is_checkpoint(
  snapshot: Snapshot,
  number: Int,
  album: Album,
  past: Past,
  run: Run,
  layout: Layout,
) -> Bool {
  state = run.after(snapshot.steps)
  snapshot.holds(album, layout, state)
    and every location: Location { past.word(location, number) == state.word(location) }
}

// Whether the stretch's notes have every read of these steps, and just their writes.
pub spec fn is_stretch(
  number: Int,
  touch: Touch,
  past: Past,
  run: Run,
  first: Int,
  end: Int,
) -> Bool {
  has_touches(touch, run, first, end)
    and (every step in first..end {
      if traces.loaded(run, step) is some(location) {
        past.use(location / page_words, number).was_read
      }
    })
    and every location: Location {
      has_word(past.use(location / page_words, number).written, location % page_words)
        == traces.stores_to(run, location, first, end)
    }
}

pub spec fn has_touches(touch: Touch, run: Run, first: Int, end: Int) -> Bool {
  every step in first..end {
    every register: Register {
      if traces.touches(run, step, register) { has_touch(touch, register) }
    }
  }
}

pub spec fn are_in_order(checkpoints: [Snapshot]) -> Bool {
  every later in 0..checkpoints.size {
    every at in 0..later { checkpoints[at].steps <= checkpoints[later].steps }
  }
}

// Whether its run takes all of its steps, and then passes if that's the whole of it.
pub spec fn Recording.has_steps(self) -> Bool {
  @run.after(@steps).steps == @steps and (not @is_whole or detours.passes(@run, @steps))
}

// Whether its checkpoints, touches and history are those of its run.
pub spec fn Recording.is_true(self, layout: Layout) -> Bool {
  opaque

  @has_steps()
    and are_in_order(@checkpoints)
    and @touches.stretches().size == @checkpoints.size
    and every number, snapshot in @checkpoints {
      0 <= snapshot.steps <= @steps
        and is_checkpoint(snapshot, number, @album, @history.past, @run, layout)
        and is_stretch(
          number,
          @touches.stretches()[number],
          @history.past,
          @run,
          snapshot.steps,
          @steps_at(number + 1),
        )
    }
}

pub proof fn Recording.is_in_order(self, layout: Layout) {
  require @is_true(layout)
  claim @has_steps()
    and are_in_order(@checkpoints)
    and @touches.stretches().size == @checkpoints.size
  claim every snapshot in @checkpoints { 0 <= snapshot.steps <= @steps }
}

pub proof fn Recording.has_checkpoint(self, layout: Layout, number: Int) {
  spec state = @run.after(@steps_at(number))

  require @is_true(layout), 0 <= number < @checkpoints.size

  claim @checkpoints[number].holds(@album, layout, state)
  claim every location: Location { @history.past.word(location, number) == state.word(location) }
}

// What several stretches in a row say of their steps.
pub proof fn Recording.has_stretches(self, layout: Layout, first: Int, end: Int, wanted: Touch) {
  spec past = @history.past

  require @is_true(layout), 0 <= first <= end <= @checkpoints.size

  claim if touches.misses(@touches.stretches(), first, end, wanted) {
    every step in @steps_at(first)..@steps_at(end) {
      every register: Register {
        if traces.touches(@run, step, register) { not has_touch(wanted, register) }
      }
    }
  }

  claim every step in @steps_at(first)..@steps_at(end) {
    if traces.loaded(@run, step) is some(location) {
      not past.is_unread(location / page_words, first, end)
    }
  }

  claim every location: Location {
    past.wrote(location / page_words, location % page_words, first, end)
      == traces.stores_to(@run, location, @steps_at(first), @steps_at(end))
  }

  decreases end - first

  if first < end {
    @has_stretches(layout, first, end - 1, wanted)
    touch = @touches.stretches()[end - 1]
    prove is_stretch(end - 1, touch, past, @run, @steps_at(end - 1), @steps_at(end))
  }
}

spec fn Departure.is_after_checkpoint(self, checkpoints: [Snapshot]) -> Bool {
  number = @checkpoint else return true
  checkpoints.get(number) is some(snapshot) and snapshot.steps <= @steps
}

// Whether it's right about the original, whoever its riders are.
pub spec fn Departure.is_in(self, recording: Recording) -> Bool {
  (run, state) = (recording.run, recording.run.after(@steps))
  0 <= @steps < recording.steps
    and state.at == @address
    and @address < run.code.size
    and @is_after_checkpoint(recording.checkpoints)
    and detours.avoids(run, @address, @last_visit, recording.steps)
    and (@stored_at is not some(location)
      or (run.code.get(@address) is some(store)
        and store.opcode == :store
        and state.value(store.first) == location))
}

// Whether it's right as far as a recording that's still being made can tell.
pub spec fn Departure.is_so_far(self, setup: Setup, case: Case, checkpoints: [Snapshot]) -> Bool {
  state = setup.original(case).after(@steps)
  0 <= @steps
    and state.ending is none
    and state.at == @address
    and @is_after_checkpoint(checkpoints)
    and setup.code.get(@address) is some(instruction)
    and (@stored_at is not some(location)
      or (instruction.opcode == :store and state.value(instruction.first) == location))
    and @has_riders(setup, case)
}

// Whether its riders were in the original's state up to here, and then took another step.
pub spec fn Departure.has_riders(self, setup: Setup, case: Case) -> Bool {
  original = setup.original(case)
  every rider in 0..16 {
    if has(@riders, rider) {
      setup.mutants.changes_at(@address).get(rider) is some(change)
        and setup.alone(@address, change, case).after(@steps) == original.after(@steps)
        and setup.alone(@address, change, case).after(@steps + 1) != original.after(@steps + 1)
    }
  }
}

pub spec fn has_departed(logs: [GroupLog], address: Address, rider: Int) -> Bool {
  logs.get(group_of(address)) is some(log) and any departure in log.departures {
    departure.address == address and has(departure.riders, rider)
  }
}

pub spec fn has_stayed(logs: [GroupLog], address: Address) -> Bool {
  logs.get(group_of(address)) is some(log) and any stay in log.stays { stay.address == address }
}

pub spec fn Recording.has_departed_from(self, address: Address, rider: Int) -> Bool {
  has_departed(@logs, address, rider)
}

pub spec fn Recording.has_stayed_at(self, address: Address) -> Bool { has_stayed(@logs, address) }

// Whether it's the original's run on this test so far, and its departures are true.
pub spec fn Recording.is_part_of(self, setup: Setup, case: Case, layout: Layout) -> Bool {
  @run == setup.original(case)
    and @is_true(layout)
    and @steps <= setup.step_limit
    and every group, log in @logs {
      every departure in log.departures {
        group_of(departure.address) == group
          and departure.is_in(self)
          and departure.has_riders(setup, case)
      }
    }
}

// Whether it's all of that run, which passes, and all that its logs say is true.
pub spec fn Recording.is_of(self, setup: Setup, case: Case, layout: Layout) -> Bool {
  @is_part_of(setup, case, layout)
    and @is_whole
    and @run.outcome(setup.step_limit).0 == :passed
    and every group, log in @logs {
      every stay in log.stays {
        group_of(stay.address) == group and @run.reaches(stay.address, setup.step_limit)
      }
    }
}

// Whether its logs leave out nothing about this mutant.
pub spec fn Recording.accounts_for(self, setup: Setup, address: Address, rider: Int) -> Bool {
  has_departed(@logs, address, rider)
    or (setup.mutants.changes_at(address).get(rider) is some(change)
      and not setup.alone(address, change, @run.case).differs_from(@run, setup.step_limit)
      and (has_stayed(@logs, address) or not @run.reaches(address, setup.step_limit)))
}
