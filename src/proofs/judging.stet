// What a group and its news say about its mutants, for claims to use. None of this is built.
part of group

// News doesn't say which mutants were reached.
pub spec fn as_news(verdict: Verdict) -> Verdict {
  if verdict == :never_changed { :never_reached } else { verdict }
}

pub spec fn News.verdict(self) -> Verdict {
  if @ending == :passed { :unnoticed(@case) } else { :caught(@case, @ending) }
}

pub spec fn latest(news: [News], address: Address, rider: Int) -> Verdict? {
  claim result is none or any item in news { item.address == address }

  item = try news.last()
  if item.address == address and has(item.mutants, rider) { return item.verdict() }
  latest(news[..news.size - 1], address, rider)
}

// Whether it's about mutants that exist, and those that it says were caught really were.
pub spec fn News.is_true(self, setup: Setup, cases: [Case]) -> Bool {
  @address < setup.code.size and every rider in 0..16 {
    if has(@mutants, rider) {
      setup.mutants.changes_at(@address).get(rider) is some(change)
        and (@ending == :passed or alone.is_caught(setup, cases, @address, change, @case + 1))
    }
  }
}

// The mutant's verdict by the first tests, and then by the news.
spec fn heard(
  news: [News],
  setup: Setup,
  cases: [Case],
  first: Size,
  address: Address,
  rider: Int,
  change: Change,
) -> Verdict {
  latest(news, address, rider) else as_news(alone.verdict(setup, cases, address, change, first))
}

spec fn Site.fits(self, rider: Int, verdict: Verdict) -> Bool {
  if verdict is :caught(_, _) { return not has(@living.members, rider) }
  has(@living.members, rider) and has(@changed, rider) == (verdict is :unnoticed(_))
}

// Whether the mutant is one of the group's.
pub spec fn Group.has(self, setup: Setup, address: Address, rider: Int, change: Change) -> Bool {
  address < setup.code.size
    and group_of(address) == @number
    and setup.mutants.changes_at(address).get(rider) == change
}

spec fn Group.site(self, address: Address) -> Site? { @sites.get(address / group_count) }

// Whether the forks that it has run in parts are right, if this is the next test.
pub spec fn Group.is_right_so_far(self, setup: Setup, case: Case) -> Bool {
  @carryover.is_right(setup, case)
}

// Whether its sites have the verdicts of the tests that it has judged, and the news is all that has
// happened to them since the first tests.
pub spec fn Group.is_true(self, setup: Setup, cases: [Case], first: Size, news: [News]) -> Bool {
  @keeps_up(setup, cases, first, news)
    and (cases.get(@judged) is not some(next) or @is_right_so_far(setup, next))
    and alone.original_passes(setup, cases, @judged)
    and @knows_reached(setup, cases, @judged)
    and every address: Address, rider: Int, change: Change {
      if @has(setup, address, rider, change) {
        heard(news, setup, cases, first, address, rider, change)
          == as_news(alone.verdict(setup, cases, address, change, @judged))
      }
    }
}

pub proof fn Group.has_told(self, setup: Setup, cases: [Case], first: Size, news: [News]) {
  require @is_true(setup, cases, first, news)
  claim @is_true(setup, cases, @judged, [])
  claim every address: Address, rider: Int {
    group_of(address) == @number or latest(news, address, rider) is none
  }
}

// Whether its sites agree with the news.
spec fn Group.keeps_up(self, setup: Setup, cases: [Case], first: Size, news: [News]) -> Bool {
  (every item in news {
    group_of(item.address) == @number and item.is_true(setup, cases)
  })
    and every address: Address, rider: Int, change: Change {
      if @has(setup, address, rider, change) {
        rider < 16
          and @site(address) is some(site)
          and site.fits(rider, heard(news, setup, cases, first, address, rider, change))
      }
    }
}

pub spec fn Group.knows_reached(self, setup: Setup, cases: [Case], count: Size) -> Bool {
  every address: Address, rider: Int, change: Change {
    verdict = alone.verdict(setup, cases, address, change, count)
    if @has(setup, address, rider, change) and verdict is :never_changed | :never_reached {
      @has_reached(address) == (verdict == :never_changed)
    }
  }
}

pub spec fn Group.has_reached(self, address: Address) -> Bool {
  @site(address)?.was_reached == true
}

// Whether each mutant has the verdict of the tests before this one, or else of this one too, which
// it has if it's among these departures.
spec fn Group.is_midway(
  self,
  setup: Setup,
  cases: [Case],
  first: Size,
  news: [News],
  case: Size,
  departures: [Departure],
) -> Bool {
  @keeps_up(setup, cases, first, news)
    and case < cases.size
    and every address: Address, rider: Int, change: Change {
      verdict = heard(news, setup, cases, first, address, rider, change)
      if @has(setup, address, rider, change) {
        verdict == as_news(alone.verdict(setup, cases, address, change, case + 1))
          or (verdict == as_news(alone.verdict(setup, cases, address, change, case))
            and every departure in departures {
              departure.address != address or not has(departure.riders, rider)
            })
      }
    }
}

// Whether the recording is of this test, and has every mutant that the earlier tests didn't catch.
pub spec fn is_recording(recording: Recording, setup: Setup, cases: [Case], case: Int) -> Bool {
  cases.get(case) is some(test)
    and recording.is_of(setup, test, setup.layout())
    and every address: Address, rider: Int {
      if address < setup.code.size
          and setup.mutants.changes_at(address).get(rider) is some(change) {
        alone.is_caught(setup, cases, address, change, case)
          or recording.accounts_for(setup, address, rider)
      }
    }
}

spec fn ending_in(splits: [Split], rider: Int) -> Ending? {
  claim forks.times_in(splits, rider) >= 0
  claim if forks.times_in(splits, rider) == 0 { result is none }
  claim if result is none and forks.have_ended(splits) { forks.times_in(splits, rider) == 0 }
  claim if result is some(ending) {
    any split in splits {
      has(split.mutants.members, rider) and split.fate is :ended(its) and its == ending
    }
  }

  split = try splits.last()
  if not has(split.mutants.members, rider) { return ending_in(splits[..splits.size - 1], rider) }
  if split.fate is :ended(ending) { ending } else { none }
}

// Whether it has taken the rider back as the splits say, and the news has any change in its
// verdict.
spec fn Site.has_taken_back(
  self,
  before: Site,
  rider: Int,
  ending: Ending?,
  case: Size,
  verdict: Verdict?,
  was: Verdict?,
) -> Bool {
  (is_living, has_changed) = (has(@living.members, rider), has(@changed, rider))
  match ending {
    none => verdict == was
      and is_living == has(before.living.members, rider)
      and has_changed == has(before.changed, rider)
    some(:passed) => is_living
      and has_changed
      and if has(before.changed, rider) {
        verdict == was
      } else {
        verdict == Verdict.unnoticed(case)
      }
    some(other) => not is_living and verdict == Verdict.caught(case, other)
  }
}

// A mutant that never differs from the original ends as it does, and goes where it does.
proof fn runs_alike(mutant: Run, original: Run, address: Address, limit: Int) {
  require not mutant.differs_from(original, limit), limit >= 0
  claim mutant.outcome(limit) == original.outcome(limit)
    and mutant.reaches(address, limit) == original.reaches(address, limit)
}

// What a recording says of a mutant that it doesn't list as departing.
proof fn stays_alike(
  recording: Recording,
  setup: Setup,
  cases: [Case],
  case: Size,
  address: Address,
  rider: Int,
  change: Change,
) {
  spec before = alone.verdict(setup, cases, address, change, case)
  spec after = alone.verdict(setup, cases, address, change, case + 1)

  require is_recording(recording, setup, cases, case),
    address < setup.code.size,
    setup.mutants.changes_at(address).get(rider) == change
  require recording.run.outcome(setup.step_limit).0 == :passed

  claim recording.has_departed_from(address, rider) or as_news(after) == as_news(before)
  claim if after is :never_changed | :never_reached {
    before is :never_changed | :never_reached
      and (after == :never_changed)
        == (before == :never_changed or recording.has_stayed_at(address))
  }

  mutant = setup.alone(address, change, cases[case])
  if mutant.differs_from(recording.run, setup.step_limit) {} else {
    // This is why a mutant that stays keeps its verdict.
    runs_alike(mutant, recording.run, address, setup.step_limit)
  }
}

spec fn Group.has_reached_of(self, other: Group) -> Bool {
  @number == other.number
    and @judged == other.judged
    and @sites.size == other.sites.size
    and every at, site in @sites { site.was_reached == other.sites[at].was_reached }
}

spec fn Site.has_news(
  self,
  before: Site,
  address: Address,
  splits: [Split],
  case: Size,
  news: [News],
  earlier: [News],
) -> Bool {
  adds_news(news, earlier, address, case)
    and (every at in earlier.size..news.size {
      every rider in 0..16 {
        not has(news[at].mutants, rider) or ending_in(splits, rider) == news[at].ending
      }
    })
    and every rider in 0..16 {
      @has_taken_back(
        before,
        rider,
        ending_in(splits, rider),
        case,
        latest(news, address, rider),
        latest(earlier, address, rider),
      )
    }
}

// Whether all that has been added is about this address and test.
spec fn adds_news(news: [News], earlier: [News], address: Address, case: Size) -> Bool {
  earlier.is_prefix_of(news)
    and (every at in earlier.size..news.size {
      news[at].address == address and news[at].case == case
    })
    and every other: Address, rider: Int {
      other == address or latest(news, other, rider) == latest(earlier, other, rider)
    }
}

// How the rider would end alone, if it's living and leaves at this departure.
spec fn Site.ending_of(
  self,
  setup: Setup,
  case: Case,
  departure: Departure,
  rider: Int,
) -> Ending? {
  if not (has(@living.members, rider) and has(departure.riders, rider)) { return none }
  change = try setup.mutants.changes_at(departure.address).get(rider)
  setup.alone(departure.address, change, case).outcome(setup.step_limit).0
}

// Whether only the departure's site has changed, as its riders' endings say it should.
spec fn Group.has_followed(
  self,
  before: Group,
  setup: Setup,
  case: Case,
  departure: Departure,
  news: [News],
  earlier: [News],
) -> Bool {
  address = departure.address
  @site(address) is some(site)
    and before.site(address) is some(was)
    and (every at, other in @sites { at == address / group_count or before.sites.get(at) == other })
    and adds_news(news, earlier, address, @judged)
    and (every at in earlier.size..news.size {
      every rider in 0..16 {
        not has(news[at].mutants, rider)
          or was.ending_of(setup, case, departure, rider) == news[at].ending
      }
    })
    and every rider in 0..16 {
      site.has_taken_back(
        was,
        rider,
        was.ending_of(setup, case, departure, rider),
        @judged,
        latest(news, address, rider),
        latest(earlier, address, rider),
      )
    }
}

proof fn Group.has_one_more(
  self,
  before: Group,
  setup: Setup,
  cases: [Case],
  first: Size,
  news: [News],
  earlier: [News],
  done: [Departure],
  departure: Departure,
) {
  spec case = @judged

  require @has_reached_of(before), before.is_midway(setup, cases, first, earlier, case, done)
  require @has_followed(before, setup, cases[case], departure, news, earlier)
  require group_of(departure.address) == @number, departure.address < setup.code.size
  require departure.has_riders(setup, cases[case]), 0 <= departure.steps < setup.step_limit

  claim @is_midway(setup, cases, first, news, case, done + [departure])

  prove every address: Address, rider: Int, change: Change {
    verdict = heard(news, setup, cases, first, address, rider, change)
    if @has(setup, address, rider, change) {
      @site(address) is some(site)
        and site.fits(rider, verdict)
        and if address == departure.address and has(departure.riders, rider) {
          verdict == as_news(alone.verdict(setup, cases, address, change, case + 1))
        } else {
          verdict == heard(earlier, setup, cases, first, address, rider, change)
        }
    }
  } by {
    prove before.has(setup, address, rider, change)
    if address == departure.address and has(departure.riders, rider) {
      prove setup.alone(address, change, cases[case])
        .differs_from(setup.original(cases[case]), setup.step_limit)
    }
  }
}

proof fn Group.has_them_all(
  self,
  before: Group,
  recording: Recording,
  setup: Setup,
  cases: [Case],
  first: Size,
  news: [News],
) {
  spec case = before.judged

  require is_recording(recording, setup, cases, case), @judged == case + 1, @number == before.number
  require recording.logs.get(@number) is some(log)
    and @is_midway(setup, cases, first, news, case, log.departures)
  require every next: Case { @is_right_so_far(setup, next) }
  require before.knows_reached(setup, cases, case), alone.original_passes(setup, cases, case)
  require every address: Address {
    if group_of(address) == @number {
      @has_reached(address) == (before.has_reached(address) or recording.has_stayed_at(address))
    }
  }

  claim @is_true(setup, cases, first, news)

  prove every address: Address, rider: Int, change: Change {
    verdict = alone.verdict(setup, cases, address, change, @judged)
    if @has(setup, address, rider, change) {
      heard(news, setup, cases, first, address, rider, change) == as_news(verdict)
        and (verdict is :caught(_, _) | :unnoticed(_)
          or @has_reached(address) == (verdict == :never_changed))
    }
  } by {
    stays_alike(recording, setup, cases, case, address, rider, change)
  }
}
