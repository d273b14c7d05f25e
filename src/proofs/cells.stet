// What it means for a journal to be true, for claims to use. None of this is built.
part of machine

spec fn cell_in(state: State, cell: Cell) -> Int {
  match cell {
    :register(register) => state.register(register)
    :word(location) => state.word(location)
    :caller(depth) => state.returns.get(depth) else 0
    :depth => state.returns.size
    :inputs_read => state.inputs_read
    :outputs_printed => state.outputs_printed
  }
}

spec fn are_sorted(entries: [Entry]) -> Bool {
  every later in 0..entries.size {
    every at in 0..later { entries[at].steps <= entries[later].steps }
  }
}

spec fn latest_by(entries: [Entry], steps: Int) -> Int? {
  last = try entries.last()
  if last.steps <= steps { last.value } else { latest_by(entries[..entries.size - 1], steps) }
}

spec fn Journal.value(self, cell: Cell, steps: Int) -> Int? {
  latest_by(try @cells.get(cell), steps)
}

// What it says of a cell after these steps, given the state that it began in.
spec fn Journal.says(self, start: State, cell: Cell, steps: Int) -> Int {
  @value(cell, steps) else cell_in(start, cell)
}

// Whether it's right about every cell of each state of the run that it covers.
pub spec fn Journal.is_of(self, run: Run) -> Bool {
  opaque

  not @cells.has(:register(0)) and every steps in @first..=@last {
    every cell: Cell {
      @says(run.after(@first), cell, steps) == cell_in(run.after(steps), cell)
    }
  }
}

// Whether a lookup has given the machine this cell. It leaves out the callers past the depth.
spec fn Machine.has_cell(self, journal: Journal, start: State, cell: Cell) -> Bool {
  (cell is :caller(depth) and depth >= @returns.size)
    or cell_in(@state(), cell) == journal.says(start, cell, @steps)
}

proof fn Machine.has_state(self, journal: Journal, run: Run) {
  spec state = run.after(@steps)

  require journal.is_of(run), journal.first <= @steps <= journal.last
  require state.steps == @steps, state.at == @at, state.ending is none
  require every cell: Cell { @has_cell(journal, run.after(journal.first), cell) }

  claim @state() == state

  start = run.after(journal.first)
  prove every cell: Cell { journal.says(start, cell, @steps) == cell_in(state, cell) }
  prove @has_cell(journal, start, :depth)
    and @has_cell(journal, start, :inputs_read)
    and @has_cell(journal, start, :outputs_printed)
  prove every register: Register {
    @has_cell(journal, start, :register(register))
      and @state().register(register) == state.register(register)
  }

  prove every location: Location {
    @has_cell(journal, start, :word(location)) and @state().word(location) == state.word(location)
  }

  prove every depth in 0..@returns.size {
    @has_cell(journal, start, :caller(depth)) and @returns[depth] == state.returns[depth]
  }
}

// Whether the step of this instruction, which led to this state, may have written the cell.
spec fn writes(instruction: Instruction, after: State, cell: Cell) -> Bool {
  opcode = instruction.opcode
  match cell {
    :register(register) => opcode.has_destination() and register == instruction.destination
    :word(location) => opcode == :store and location == after.value(instruction.first)
    :caller(depth) => (opcode == :call and depth == after.returns.size - 1)
      or (opcode == :ret and depth == after.returns.size)
    :depth => opcode is :call | :ret
    :inputs_read => opcode == :input
    :outputs_printed => opcode == :output
  }
}

proof fn keeps_other_cells(before: State, instruction: Instruction, case: Case) {
  spec after = before.step(instruction, case)

  require after.ending is none

  claim every cell: Cell {
    writes(instruction, after, cell) or cell_in(after, cell) == cell_in(before, cell)
  }

  unfold before.step(instruction, case)
}

proof fn Journal.has_one_more(self, before: Journal, run: Run, instruction: Instruction) {
  spec state = run.after(@last)

  require before.is_of(run), @first == before.first, @last == before.last + 1, @last > 0
  require state.steps == @last, state.ending is none, not @cells.has(:register(0))
  require run.code.get(run.after(before.last).at) == instruction
  require every cell: Cell, steps: Int {
    if steps < @last { @value(cell, steps) == before.value(cell, steps) }
  }

  require every cell: Cell {
    @value(cell, @last)
      == if writes(instruction, state, cell) {
        cell_in(state, cell)
      } else {
        before.value(cell, before.last)
      }
  }

  claim @is_of(run)

  prove state == run.after(before.last).step(instruction, run.case)
  keeps_other_cells(run.after(before.last), instruction, run.case)
}
