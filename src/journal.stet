// The values that each part of the original's state has had since a checkpoint.
//
// A fork that splits off between checkpoints starts from the last one, and looks up what each
// changed cell held when it left. So it takes none of the original's steps again.
part of machine

// A part of a machine's state, other than its address and steps. A caller past the depth holds 0.
type Cell =
  | register(Register)
  | word(Location)
  | caller(Size)
  | depth
  | inputs_read
  | outputs_printed

// What a cell held after these steps, and until its next entry.
data Entry { steps: Int, value: Int }

// It covers the states after `first` steps and after `last`, and all of those between.
pub type Journal { first: Int, last: Int, cells: Map<Cell, List<Entry>> = Map() }
  claim @first <= @last
  claim every _, entries in @cells {
    are_sorted(entries) and every entry in entries { entry.steps <= @last }
  }

pub fn Journal.new(steps: Int) -> Journal {
  claim every run: Run { result.is_of(run) }

  Journal { first: steps, last: steps }
}

// Roughly how much memory it takes.
pub fn Journal.bytes(self) -> Int {
  var bytes = 0
  for _, entries in @cells { bytes += 112 + 16 * entries.size }
  bytes
}

// Call it after each step that doesn't end the run.
pub fn Journal.add_step(edit self, machine: Machine, instruction: Instruction) {
  require machine.steps == @last + 1
  claim @first == old @first and @last == machine.steps
  claim every run: Run {
    if (old self).is_of(run)
        and machine.steps > 0
        and machine.can_run(instruction)
        and run.has(machine.state())
        and run.code.get(run.after(machine.steps - 1).at) == instruction {
      @is_of(run)
    }
  } by {
    @has_one_more(old self, run, instruction)
  }

  @last += 1
  depth = machine.returns.size
  if instruction.opcode.has_destination() {
    @note(:register(instruction.destination), machine.registers.get(instruction.destination))
  }

  match instruction.opcode {
    :store => {
      location = Location(machine.value(instruction.first))
      @note(:word(location), machine.memory.read(location))
    }
    :call => {
      @note(:depth, depth)
      @note(:caller(depth - 1), machine.returns[depth - 1])
    }
    :ret => {
      @note(:depth, depth)
      @note(:caller(depth), 0)
    }
    :input => @note(:inputs_read, machine.inputs_read)
    :output => @note(:outputs_printed, machine.outputs_printed)
    else => {}
  }
}

fn Journal.note(edit self, cell: Cell, value: Int) {
  claim every other: Cell {
    @cells.has(other) == (other == cell or (old @cells).has(other))
  }

  claim every other: Cell, steps: Int {
    @value(other, steps)
      == if other == cell and steps >= @last { value } else { (old self).value(other, steps) }
  }

  @cells.get_or_insert(cell, []).push(Entry { steps: @last, value })
}

// It's none if the cell hadn't been written by then.
inline fn value_after(entries: [Entry], steps: Int) -> Int? {
  claim if are_sorted(entries) { result == latest_by(entries, steps) }

  entries.get(entries.partition_point(entry => entry.steps <= steps) - 1)?.value
}

// Changes the state that the journal began in into the one after these steps, which ended at `at`.
pub fn Machine.look_up(edit self, journal: Journal, steps: Int, at: Address) {
  require journal.first == @steps <= steps <= journal.last
  spec start = (old self).state()
  claim @is_like(old self) and @odometer() == (old self).odometer()
  claim every run: Run {
    state = run.after(steps)
    if journal.is_of(run)
        and (old self).is_sound()
        and run.has(start)
        and (state.steps, state.at, state.ending) == (steps, at, none) {
      @is_sound() and @state() == state
    }
  } by {
    @has_state(journal, run)
  }

  @at = at
  @set_steps(steps)

  // The depth comes first, as it says which callers there are.
  if journal.cells.get(:depth) is some(entries) and value_after(entries, steps) is some(depth) {
    @set_cell(:depth, depth)
  }

  for cell, entries in journal.cells {
    invariant @is_like(old self) and @has_cell(journal, start, :depth)
    invariant @is_sound() or not (old self).is_sound() or journal.cells.has(:register(0))
    invariant every other: Cell {
      @has_cell(journal, start, other)
        or (_rest.has(other) and journal.value(other, steps) is not none)
    }

    if value_after(entries, steps) is some(value) { @set_cell(cell, value) }
  }
}

inline fn Machine.set_cell(edit self, cell: Cell, value: Int) {
  claim @is_like(old self)
  claim @is_sound() or not (old self).is_sound() or cell == :register(0)
  claim every other: Cell {
    (other is :caller(depth) and depth >= @returns.size)
      or cell_in(@state(), other)
        == if other == cell { value } else { cell_in((old self).state(), other) }
  }

  match cell {
    :register(register) => @registers.set(register, value)
    :word(location) => @memory.write(location, value)
    :caller(depth) => if depth < @returns.size { @returns[depth] = Address(value) }
    :depth => {
      @returns.truncate(value)
      @returns.grow_to(value, 0)
    }
    :inputs_read => @inputs_read = value
    :outputs_printed => @outputs_printed = value
  }
}
