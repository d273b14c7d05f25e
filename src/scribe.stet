// Finds out what the unchanged program prints, for inputs that have no expected outputs yet.
import ./bytecode { Instruction }
import ./cases { Case }
import ./machine { StepLimit }
import ./numbers { Numbers }
import ./rig { Rig }
import ./setup { Setup }

// A run may print until it's out of steps. So past this many outputs, it first has to halt once.
const most_unsure_outputs = 65_536

pub type Scribe { code: [Instruction], rig: Rig }

pub fn Scribe.new(setup: Setup) -> Scribe { Scribe { code: setup.code, rig: Rig.new(setup) } }

// All the steps that it has taken.
pub fn Scribe.odometer(self) -> Int { @rig.machine.odometer() }

// Returns a nameless test that the program passes. It fails with the ending if the program crashes
// or runs out of steps.
pub fn Scribe.test_for(edit self, inputs: [Int], limit: StepLimit) -> Case {
  blank = Case { name: "", inputs: Numbers.of(inputs), outputs: [] }
  var outputs = List<Int>()
  @run(blank, limit, word => if outputs.size < most_unsure_outputs { outputs.push(word) })
  if outputs.size == most_unsure_outputs {
    outputs.clear()
    @run(blank, limit, word => outputs.push(word))
  }

  Case { ..blank, outputs }
}

// How many of the inputs the program reads. It fails as `test_for` does.
pub fn Scribe.inputs_read(edit self, inputs: [Int], limit: StepLimit) -> Size {
  @run(Case { name: "", inputs: Numbers.of(inputs), outputs: [] }, limit, _ => {})
  @rig.machine.inputs_read
}

// The case expects no outputs, so the machine reports each one as extra, and can then go on.
fn Scribe.run(edit self, blank: Case, limit: StepLimit, print: fn(Int)) {
  edit machine = @rig.machine
  machine.restart()
  loop {
    machine.sprint(edit @rig.code, blank, limit, limit)
    match machine.obstacle(@code, limit) else machine.step(@code[machine.at], blank) {
      none => {}
      some(:extra_output(word)) => print(word)
      some(:passed) => return
      some(ending) => fail ending
    }
  }
}
