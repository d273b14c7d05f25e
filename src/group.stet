// Judges the mutants of one group of addresses, by going through the recordings in order.
part proofs/judging

import ./bytecode { Address }
import ./carryover { Carryover }
import ./cases { Case }
import ./forks { Findings, Headway, Split, Trial, Work }
import ./lineup { Lineup, RiderSet, has }
import ./machine { Ending }
import ./mutation { Change }
import ./proofs/alone
import ./proofs/model { Run }
import ./recording { Departure, Recording, Stay, group_count, group_of }
import ./rig { Rig }
import ./setup { Setup }
import ./verdicts { Verdict }

// `changed` has the mutants that have split off in some test.
data Site { living: Lineup, changed: RiderSet = 0, was_reached: Bool = false }

// A test caught these mutants, or if the ending is a pass, it was the first to see them differ.
pub data News { address: Address, mutants: RiderSet, case: Size, ending: Ending }

pub type Group {
  pub readonly number: Int,
  pub readonly judged: Size = 0,  // How many tests it has been through.
  sites: List<Site>,
  living_count: Int,
  findings: Findings = Findings {},
  carryover: Carryover = Carryover.new(),  // The forks from the parts of the next test.
  // The steps that it would take to run each mutant by itself, on each test until one caught it.
  pub readonly steps_alone: Int = 0,
}
  claim @findings.splits.is_empty()

pub fn Group.new(setup: Setup, number: Int) -> Group {
  require 0 <= number < group_count
  claim result.number == number and result.judged == 0
  claim every cases: List<Case> { result.is_true(setup, cases, 0, []) }

  count = (setup.code.size + group_count - 1 - number) / group_count
  var sites = List<Site>()
  for at in 0..count {
    invariant sites.size == at

    sites.push(Site { living: Lineup.of_first(setup.mutants.at(at * group_count + number).size) })
  }

  Group { number, living_count: sites.sum(site => Int(site.living.size)), sites }
}

pub fn Group.work(self) -> Work { @findings.work }

pub spec fn Group.counts_steps(self, before: Group, rig: Rig, was: Rig) -> Bool {
  @findings.counts_steps(before.findings, rig, was)
}

pub fn Group.was_reached(self, address: Address) -> Bool {
  claim result == @has_reached(address)

  @sites[address / group_count].was_reached
}

// Runs the forks in a part of the next test. Their verdicts wait for the whole of it.
pub fn Group.run_part(edit self, trial: Trial, case: Size, edit rig: Rig) {
  require case == @judged
  spec setup = trial.setup
  spec is_valid = (old rig).is_fit_for(setup)
    and trial.recording.is_part_of(setup, trial.case, setup.layout())
    and (old self).is_right_so_far(setup, trial.case)
  claim identical(self, Group { ..old self, findings: @findings, carryover: @carryover })
  claim if is_valid { rig.is_made_of(setup) and rig.has_ops_of(old rig) }
  claim if is_valid {
    @counts_steps(old self, rig, old rig) and @is_right_so_far(setup, trial.case)
  }

  @carryover.run_part(
    trial,
    @number,
    address => @sites[address / group_count].living,
    edit rig,
    edit @findings,
  )
}

// Judges the next test. The recording may have mutants that an earlier test has caught since it was
// made.
pub fn Group.judge(edit self, trial: Trial, case: Size, edit rig: Rig, edit news: List<News>) {
  require case == @judged
  spec setup = trial.setup
  spec is_valid = (old rig).is_fit_for(setup)
    and trial.recording.is_of(setup, trial.case, setup.layout())
    and (old self).is_right_so_far(setup, trial.case)
  claim @number == old @number and @judged == case + 1
  claim if is_valid { rig.is_made_of(setup) and rig.has_ops_of(old rig) }
  claim if is_valid { @counts_steps(old self, rig, old rig) }

  // Each of its mutants then has the verdict that it would get alone.
  claim every cases: List<Case>, first: Size {
    if is_valid
        and is_recording(trial.recording, setup, cases, case)
        and (old self).is_true(setup, cases, first, old news) {
      @is_true(setup, cases, first, news)
    }
  }

  recording = trial.recording
  log = recording.logs[@number]
  @steps_alone += @living_count * recording.steps
  carryover = replace(edit @carryover, Carryover.new())
  @note_stays(log.stays)
  if not log.departures.is_empty() { rig.machine.memory.inherit(recording.history) }
  for done, departure in log.departures {
    invariant if is_valid { rig.is_made_of(setup) and rig.has_ops_of(old rig) }
    invariant if is_valid { @counts_steps(old self, rig, old rig) }
    invariant every cases: List<Case>, first: Size {
      if is_valid
          and cases.get(case) == trial.case
          and (old self).is_true(setup, cases, first, old news) {
        @is_midway(setup, cases, first, news, case, log.departures[..done])
      }
    }

    spec before = self
    spec earlier = news
    @follow(trial, departure, carryover.headway(done), edit rig, edit news)
    prove every cases: List<Case>, first: Size {
      if is_valid
          and cases.get(case) == trial.case
          and before.is_midway(setup, cases, first, earlier, case, log.departures[..done]) {
        @is_midway(setup, cases, first, news, case, log.departures[..done + 1])
      }
    } by {
      @has_one_more(before, setup, cases, first, news, earlier, log.departures[..done], departure)
    }
  }

  spec last = self
  @judged += 1
  prove every cases: List<Case>, first: Size {
    if is_valid
        and is_recording(recording, setup, cases, case)
        and (old self).is_true(setup, cases, first, old news) {
      @is_true(setup, cases, first, news)
    }
  } by {
    prove cases[case] == trial.case
      and last.is_midway(setup, cases, first, news, case, log.departures)
    prove every address: Address {
      if group_of(address) == @number {
        @has_reached(address)
          == ((old self).has_reached(address) or recording.has_stayed_at(address))
      }
    }

    @has_them_all(old self, recording, setup, cases, first, news)
  }
}

fn Group.note_stays(edit self, stays: [Stay]) {
  claim @number == old @number and @judged == old @judged and @sites.size == (old @sites).size
  claim every at, site in @sites {
    was = (old @sites)[at]
    site.living.members == was.living.members
      and site.changed == was.changed
      and site.was_reached
        == (was.was_reached or any stay in stays { stay.address / group_count == at })
  }

  claim every stay in stays { stay.address / group_count < @sites.size }

  for stay in stays {
    edit site = @sites[stay.address / group_count]
    site.was_reached = true
    @findings.work.previews += Int((site.living.members & stay.riders).count_ones()) * stay.visits
  }
}

// Runs those of the departure's riders that are still living.
inline fn Group.follow(
  edit self,
  trial: Trial,
  departure: Departure,
  headway: read Headway?,
  edit rig: Rig,
  edit news: List<News>,
) {
  spec is_valid = trial.can_run(old rig, departure, headway) and trial.recording.is_whole
  claim @has_reached_of(old self)
  claim if is_valid { rig.is_made_of(trial.setup) and rig.is_like(old rig) }
  claim if is_valid { @counts_steps(old self, rig, old rig) }
  claim if is_valid {
    @has_followed(old self, trial.setup, trial.case, departure, news, old news)
  }

  edit site = @sites[departure.address / group_count]
  spec was = site
  riders = site.living.split_off(departure.riders)
  prove every rider in 0..16 {
    has(riders.members, rider) == (has(was.living.members, rider) and has(departure.riders, rider))
  }

  if riders.size == 0 { return }
  @findings.work.previews += riders.size * departure.visit
  trial.run(edit rig, departure, riders, headway, edit @findings)
  for split in @findings.splits {
    @steps_alone += split.mutants.size * (split.steps - trial.recording.steps)
    if split.ending() != :passed { @living_count -= split.mutants.size }
  }

  site.take_back(departure.address, @findings.splits, @judged, edit news)
  prove if is_valid {
    every rider in 0..16 {
      ending_in(@findings.splits, rider) == was.ending_of(trial.setup, trial.case, departure, rider)
    }
  }

  @findings.splits.clear()
}

// Lets the mutants ride again if they passed, and reports those whose verdict has changed.
inline fn Site.take_back(
  edit self,
  address: Address,
  splits: [Split],
  case: Size,
  edit news: List<News>,
) {
  proved require every rider in 0..16 { @living.times(rider) + forks.times_in(splits, rider) <= 1 }
  claim @was_reached == old @was_reached
    and @has_news(old self, address, splits, case, news, old news)

  for done, split in splits {
    invariant every rider in 0..16 {
      @living.times(rider) + forks.times_in(splits[done..], rider) <= 1
    }

    invariant @has_news(old self, address, splits[..done], case, news, old news)

    prove every rider in 0..16 { forks.times_in(splits[done + 1..], rider) >= 0 }
    prove every rider in 0..16 {
      not has(split.mutants.members, rider) or ending_in(splits[..done], rider) is none
    }

    var mutants = split.mutants.members
    if split.ending() == :passed {
      @living.append(split.mutants)
      mutants &= ~replace(edit @changed, @changed | mutants)
    }

    if mutants != 0 {
      news.push(News { address, mutants, case, ending: split.ending() })
    }
  }
}
