// What the agenda keeps true, for claims to use. None of this is built.
part of agenda

spec fn Span.is_true(self, setup: Setup, cases: [Case]) -> Bool {
  match @progress {
    :recorded(batch) => batch.is_true(setup, cases)
    :paused(part, worker) =>
      part.is_true(setup, cases) and worker.can_resume(setup, cases, part.case)
    :unrecorded | :under_way => true
  }
}

spec fn Turn.is_true(self, setup: Setup, cases: [Case], number: Int) -> Bool {
  @group is not some(group)
    or (group.number == number
      and group.judged == @next_case
      and group.is_true(setup, cases, @next_case, []))
}

// Whether each mutant has the verdict of the tests that its group has reported on.
spec fn have_news(verdicts: Verdicts, turns: [Turn], setup: Setup, cases: [Case]) -> Bool {
  every address: Address, rider: Int {
    if address < setup.code.size and setup.mutants.changes_at(address).get(rider) is some(change) {
      turns.get(group_of(address)) is some(turn)
        and verdicts.of(setup.mutants.id(address, rider))
          == as_news(alone.verdict(setup, cases, address, change, turn.next_case))
    }
  }
}

pub spec fn Agenda.is_true(self, setup: Setup, cases: [Case]) -> Bool {
  setup.mutants.suit(setup.code)
    and have_news(@verdicts, @turns, setup, cases)
    and (every number, turn in @turns { turn.is_true(setup, cases, number) })
    and (every span in @spans { span.is_true(setup, cases) })
    and (every part in @parts { part.is_true(setup, cases) })
    and (every worker in @idle { worker.is_true(setup, cases) })
    and (every each in @catches { each.is_true(setup, cases, @caught_before) })
    and (@failure is not some(failure) or failure.is_true(setup, cases))
}
