// The verdict that the spec gives a mutant, from running it alone. None of this is built.
import ../bytecode { Address }
import ../cases { Case }
import ../mutation { Change }
import ../setup { Setup }
import ../verdicts { Verdict }

// Its verdict after the first `count` tests.
pub spec fn verdict(
  setup: Setup,
  cases: [Case],
  address: Address,
  change: Change,
  count: Size,
) -> Verdict {
  claim (result is :caught(_, _)) == is_caught(setup, cases, address, change, count)

  if count == 0 { return :never_reached }
  (index, limit) = (count - 1, setup.step_limit)
  earlier = verdict(setup, cases, address, change, index)
  case = cases.get(index) else return earlier
  run = setup.alone(address, change, case)
  (ending, _) = run.outcome(limit)
  if earlier is :caught(_, _) { return earlier }
  if ending != :passed { return :caught(index, ending) }
  if earlier is :unnoticed(_) { return earlier }
  if run.differs_from(setup.original(case), limit) { return :unnoticed(index) }
  if run.reaches(address, limit) { :never_changed } else { earlier }
}

pub spec fn is_caught(
  setup: Setup,
  cases: [Case],
  address: Address,
  change: Change,
  count: Int,
) -> Bool {
  any index, case in cases {
    index < count and setup.alone(address, change, case).outcome(setup.step_limit).0 != :passed
  }
}

// Whether the unchanged program passes the first `count` tests.
pub spec fn original_passes(setup: Setup, cases: [Case], count: Int) -> Bool {
  every index, case in cases {
    index >= count or setup.original(case).outcome(setup.step_limit).0 == :passed
  }
}
