// Judges the mutants of one group of addresses, by going through the recordings in order.
import ./bytecode { Address }
import ./forks { Findings, Split, Trial, Work }
import ./lineup { Lineup, RiderSet }
import ./machine { Ending }
import ./recording { Rig, Setup, group_count }

// `changed` has the mutants that have split off in some test.
data Site { living: Lineup, changed: RiderSet = 0, was_reached: Bool = false }

// A test caught these mutants, or if the ending is a pass, it was the first to see them differ.
pub data News { address: Address, mutants: RiderSet, case: Size, ending: Ending }

pub type Group {
  pub readonly number: Int,
  sites: List<Site>,
  living_count: Int,
  findings: Findings = Findings {},
  // The steps that it would take to run each mutant by itself, on each test until one caught it.
  pub readonly steps_alone: Int = 0,
}
  claim @findings.splits.is_empty()

pub fn Group.new(setup: Setup, number: Int) -> Group {
  var sites = List<Site>()
  for address in number..setup.code.size by group_count {
    sites.push(Site { living: Lineup.of_first(setup.mutants.at(address).size) })
  }

  Group { number, living_count: sites.sum(site => Int(site.living.size)), sites }
}

pub fn Group.work(self) -> Work { @findings.work }

pub fn Group.was_reached(self, address: Address) -> Bool {
  @sites[address / group_count].was_reached
}

// The recording may have mutants that an earlier test has caught since it was made.
pub fn Group.judge(edit self, trial: Trial, case: Size, edit rig: Rig, edit news: List<News>) {
  recording = trial.recording
  log = recording.logs[@number]
  @steps_alone += @living_count * recording.steps
  for stay in log.stays {
    edit site = @sites[stay.address / group_count]
    site.was_reached = true
    @findings.work.previews += Int((site.living.members & stay.riders).count_ones()) * stay.visits
  }

  if log.departures.is_empty() { return }
  rig.machine.memory.inherit(recording.history)
  for departure in log.departures {
    invariant @findings.splits.is_empty()

    edit site = @sites[departure.address / group_count]
    riders = site.living.split_off(departure.riders)
    if riders.size == 0 { continue }
    @findings.work.previews += riders.size * departure.visit
    trial.run(edit rig, departure, riders, edit @findings)
    for done, split in @findings.splits {
      invariant every rider in 0..16 {
        site.living.times(rider) + forks.times_in(@findings.splits[done..], rider) <= 1
      }

      prove every rider in 0..16 { forks.times_in(@findings.splits[done + 1..], rider) >= 0 }
      @steps_alone += split.mutants.size * (split.steps - recording.steps)
      if split.ending != :passed { @living_count -= split.mutants.size }
      mutants = site.take_back(split)
      if mutants != 0 {
        news.push(News { address: split.address, mutants, case, ending: split.ending })
      }
    }

    @findings.splits.clear()
  }
}

// Lets the mutants ride again if they passed, and returns those whose verdict has changed.
inline fn Site.take_back(edit self, split: Split) -> RiderSet {
  proved require every rider in 0..16 { @living.times(rider) + split.mutants.times(rider) <= 1 }
  claim every rider in 0..16 {
    @living.times(rider)
      == (old @living).times(rider)
        + if split.ending == :passed { split.mutants.times(rider) } else { 0 }
  }

  mutants = split.mutants.members
  if split.ending != :passed { return mutants }
  @living.append(split.mutants)
  mutants & ~replace(edit @changed, @changed | mutants)
}
