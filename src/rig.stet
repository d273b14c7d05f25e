// What a core needs to run the original or a fork: a machine, and the program's ops for it.
import ./bytecode { Address }
import ./lineup { RiderSet }
import ./machine { Machine }
import ./ops { Code }
import ./registers { Difference }
import ./setup { Setup }

pub data Rig { machine: Machine, code: Code, differences: List<Difference> = [] }

// Whether it has the program's own ops, and nothing that a machine left could outlast a restore.
pub spec fn Rig.is_made_of(self, setup: Setup) -> Bool {
  @machine.is_sound() and @code.is_made_of(setup.code, @machine.registers)
}

// Whether it can also start from the checkpoints that any other such rig has made.
pub spec fn Rig.is_fit_for(self, setup: Setup) -> Bool {
  setup.is_valid(setup.layout())
    and @is_made_of(setup)
    and @machine.registers.layout() == setup.layout()
}

// Whether it has the other's ops and constants.
pub spec fn Rig.has_ops_of(self, other: Rig) -> Bool {
  @code.is_like(other.code) and @machine.registers.pool() == other.machine.registers.pool()
}

// Whether its ops and constants are the other's, and its memory has the same history.
pub spec fn Rig.is_like(self, other: Rig) -> Bool {
  @has_ops_of(other) and identical(@machine.memory.history, other.machine.memory.history)
}

pub fn Rig.new(setup: Setup) -> Rig {
  require setup.code.all(instruction => instruction.fits(setup.register_count))
  claim result.is_made_of(setup) and result.machine.registers.layout() == setup.layout()
  claim every op in result.code.ops { op.ended_after == 0 }

  var machine = Machine.new(setup.register_count)
  code = Code.new(setup.code, edit machine.registers)
  Rig { machine, code }
}

pub inline fn Rig.set_riders(edit self, setup: Setup, address: Address, riders: RiderSet) {
  spec plan = ops.plan_of(old @code.ops)
  claim identical(@machine, old @machine) and ops.ends_of(@code.ops) == ops.ends_of(old @code.ops)
  claim address < plan.size
  claim ops.plan_of(@code.ops) == plan.with_item_at(address, ops.plan_of(@code.ops)[address])
  claim ops.plan_of(@code.ops)[address].touch == plan[address].touch
  claim if (old self).is_made_of(setup) and setup.mutants.suit(setup.code) {
    @is_made_of(setup)
      and ops.plan_of(@code.ops)[address].carries(
        setup.code[address],
        setup.mutants.changes_at(address),
        riders,
        @machine.registers.pool(),
      )
  }

  @code.set_riders(address, setup.code[address], setup.mutants.at(address), riders)
}
