// When a fork may take a shortcut, for claims to use. None of this is built.
part of shortcuts

// Whether it looks only for checkpoints after the original's last visit to this address.
pub spec fn Seeker.is_past(self, recording: Recording, address: Int) -> Bool {
  detours.avoids(recording.run, address, recording.steps_at(@target), recording.steps)
}

// Whether the machine can start from the recording's checkpoints.
pub spec fn can_use(machine: Machine, recording: Recording) -> Bool {
  machine.is_sound()
    and recording.is_true(machine.registers.layout())
    and identical(machine.memory.history, recording.history)
}

// A mutant of a store that nothing reads passes as the original does, after as many steps.
pub proof fn dead_store_passes(
  setup: Setup,
  recording: Recording,
  layout: Layout,
  departure: Departure,
  change: Change,
) {
  spec original = recording.run
  spec mutant = setup.alone(departure.address, change, original.case)

  require recording.is_true(layout),
    original == setup.original(original.case),
    departure.is_in(recording)
  require is_dead(recording, departure),
    mutant.after(departure.steps) == original.after(departure.steps)

  claim passes(mutant, recording.steps)

  (steps, address) = (departure.steps, departure.address)
  (state, store) = (original.after(steps), setup.code[address])
  location = state.value(store.first)
  recording.is_in_order(layout)
  traces.came_this_far(original, recording.steps)
  (fork, next) = (mutant.after(steps + 1), original.after(steps + 1))
  stores_nearby(state, store, change, original.case)
  recording.has_stretches(layout, departure.checkpoint else 0, recording.checkpoints.size, 0)
  prove every step in steps + 1..recording.steps {
    if traces.loaded(original, step) is some(read) { read < location - 1 or read > location + 1 }
  }

  detours.skipping_is_running(mutant, original, address, fork, steps + 1, recording.steps)
}

proof fn stores_nearby(state: State, store: Instruction, change: Change, case: Case) {
  spec location = state.value(store.first)
  spec fork = state.step(change.of(store), case)
  spec next = state.step(store, case)

  require store.opcode == :store, 0 < location < word_count - 1

  claim detours.is_in_place(fork, next) and fork.registers == next.registers
  claim every other: Location {
    location - 1 <= other <= location + 1 or fork.word(other) == next.word(other)
  }
}

pub spec fn is_dead(recording: Recording, departure: Departure) -> Bool {
  recording.is_whole
    and departure.checkpoint is some(checkpoint)
    and departure.stored_at is some(location)
    and 0 < location < word_count - 1
    and departure.last_visit <= departure.steps + 1
    and recording.history.past.is_unread((location - 1) / page_words, checkpoint, no_end)
    and recording.history.past.is_unread((location + 1) / page_words, checkpoint, no_end)
}
