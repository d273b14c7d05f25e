// The values that each part of the original's state has had since a checkpoint.
//
// A fork that splits off between checkpoints starts from the last one, and looks up what each
// changed cell held when it left. So it takes none of the original's steps again.
part of machine

// A part of a machine's state, other than its address and steps. A caller past the depth holds 0.
type Cell =
  | register(Register)
  | word(Location)
  | caller(Size)
  | depth
  | inputs_read
  | outputs_printed

// What a cell held after these steps, and until its next entry.
data Entry { steps: Int, value: Int }

// It covers the states after `first` steps and after `last`, and all of those between.
pub type Journal { first: Int, last: Int, cells: Map<Cell, List<Entry>> = Map() }

pub fn Journal.new(steps: Int) -> Journal { Journal { first: steps, last: steps } }

// Roughly how much memory it takes.
pub fn Journal.bytes(self) -> Int {
  var bytes = 0
  for _, entries in @cells { bytes += 112 + 16 * entries.size }
  bytes
}

// Call it after each step that doesn't end the run.
pub fn Journal.add_step(edit self, machine: Machine, instruction: Instruction) {
  require machine.steps == @last + 1

  @last += 1
  depth = machine.returns.size
  if instruction.opcode.has_destination() {
    @note(:register(instruction.destination), machine.registers.get(instruction.destination))
  }

  match instruction.opcode {
    :store => {
      location = Location(machine.value(instruction.first))
      @note(:word(location), machine.memory.read(location))
    }
    :call => {
      @note(:depth, depth)
      @note(:caller(depth - 1), machine.returns[depth - 1])
    }
    :ret => {
      @note(:depth, depth)
      @note(:caller(depth), 0)
    }
    :input => @note(:inputs_read, machine.inputs_read)
    :output => @note(:outputs_printed, machine.outputs_printed)
    else => {}
  }
}

fn Journal.note(edit self, cell: Cell, value: Int) {
  @cells.get_or_insert(cell, []).push(Entry { steps: @last, value })
}

// It's none if the cell hadn't been written by then.
inline fn value_after(entries: [Entry], steps: Int) -> Int? {
  entries.get(entries.partition_point(entry => entry.steps <= steps) - 1)?.value
}

// Changes the state that the journal began in into the one after these steps, which ended at `at`.
pub fn Machine.look_up(edit self, journal: Journal, steps: Int, at: Address) {
  require journal.first == @steps <= steps <= journal.last

  @at = at
  @set_steps(steps)

  // The depth comes first, as it says which callers there are.
  if journal.cells.get(:depth) is some(entries) and value_after(entries, steps) is some(depth) {
    @set_cell(:depth, depth)
  }

  for cell, entries in journal.cells {
    if value_after(entries, steps) is some(value) { @set_cell(cell, value) }
  }
}

inline fn Machine.set_cell(edit self, cell: Cell, value: Int) {
  match cell {
    :register(register) => @registers.set(register, value)
    :word(location) => @memory.write(location, value)
    :caller(depth) => if depth < @returns.size { @returns[depth] = Address(value) }
    :depth => {
      @returns.truncate(value)
      @returns.grow_to(value, 0)
    }
    :inputs_read => @inputs_read = value
    :outputs_printed => @outputs_printed = value
  }
}
