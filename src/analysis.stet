// Runs the tests in order, and gives each mutant its verdict.
import ./bytecode { Address, Program }
import ./cases { Case }
import ./forks { Trial, Work }
import ./group { Group, News }
import ./lineup
import ./machine { Ending, Machine, StepLimit }
import ./mutation { Mutant, Mutants }
import ./recording { Recorder, Setup, group_count }

// A case is named by its position, and is the first one that caught the mutant or saw it differ.
pub type Verdict =
  | caught(case: Size, ending: Ending)
  | unnoticed(case: Size)
  | never_changed
  | never_reached

// `steps_alone` is what it would take to run the original on every test, and each mutant by itself
// on each test until one caught it.
pub data Analysis { mutants: List<Mutant>, verdicts: List<Verdict>, work: Work, steps_alone: Int }

pub data OriginalFails { case: Size, ending: Ending }

pub fn analyze(program: Program, cases: [Case], step_limit: StepLimit) -> Analysis {
  mutants = mutation.invent(program.code)
  setup = Setup { code: program.code, mutants, step_limit }
  var machine = Machine.new(program), recorder = Recorder.new(setup)
  var groups = List.filled_by(group_count, number => Group.new(setup, number))
  var verdicts = List.filled(mutants.count(), Verdict.never_reached), steps = 0
  for index, case in cases {
    recording = recorder.record(setup, edit machine, case) catch ending {
      fail OriginalFails { case: index, ending }
    }

    steps += recording.steps
    var news = List<News>()
    for edit group in groups {
      group.judge(Trial { setup, case, recording }, index, edit machine, edit news)
    }

    for item in news {
      note(edit verdicts, mutants, item)
      if item.ending != :passed { recorder.retire(item.address, item.mutants) }
    }
  }

  mark_reached(edit verdicts, setup, groups)
  var work = Work { steps }
  for group in groups { work.add(group.work()) }
  steps_alone = steps + groups.sum(group => group.steps_alone)
  Analysis { mutants: mutants.list(program.code), verdicts, work, steps_alone }
}

fn note(edit verdicts: [Verdict], mutants: Mutants, news: News) {
  verdict: Verdict = if news.ending == :passed {
    :unnoticed(news.case)
  } else {
    :caught(news.case, news.ending)
  }

  var rest = news.mutants
  while lineup.pop_lowest(edit rest) is some(rider) {
    verdicts[mutants.first_id(news.address) + rider] = verdict
  }
}

// The mutants that have no other verdict never split off.
fn mark_reached(edit verdicts: [Verdict], setup: Setup, groups: [Group]) {
  for at in 0..setup.code.size {
    address = Address(at)
    if not groups[recording.group_of(address)].was_reached(address) { continue }
    for edit verdict in verdicts[setup.mutants.first_id(at)..setup.mutants.first_id(at + 1)] {
      if verdict == :never_reached { verdict = :never_changed }
    }
  }
}
