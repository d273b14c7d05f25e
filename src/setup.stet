// What stays the same for every test: the program, its mutants and the step limit.
import ./bytecode { Address, Instruction, Program }
import ./cases { Case }
import ./machine { StepLimit }
import ./mutation { Change, Mutants }
import ./ops
import ./proofs/detours
import ./proofs/model { Run }
import ./registers { Layout }

pub data Setup {
  code: [Instruction],
  mutants: read Mutants,
  register_count: Size,
  step_limit: StepLimit,
}

pub fn Setup.new(program: Program, mutants: Mutants, step_limit: StepLimit) -> Setup {
  Setup { code: program.code, mutants, register_count: program.register_names.size, step_limit }
}

pub spec fn Setup.layout(self) -> Layout { registers.layout_for(@register_count) }

pub spec fn Setup.is_valid(self, layout: Layout) -> Bool {
  ops.all_fit(@code, layout) and @mutants.suit(@code)
}

pub spec fn Setup.original(self, case: Case) -> Run { Run { code: @code, case } }

// The run of the program with one instruction changed.
pub spec fn Setup.alone(self, address: Address, change: Change, case: Case) -> Run {
  claim detours.is_variant(result, @original(case), address)

  original = @code.get(address) else return @original(case)
  Run { code: @code.with_item_at(address, change.of(original)), case }
}
