import random
import ./listing

// It writes to as many pages as its input says, so that sets the size of a test's recording.
const filler = listing.parse("""
  input pages
  again: ble pages, 0, end
  store at, 1
  add at, at, 32
  sub pages, pages, 1
  jump again
  end: halt
  """)

fn Agenda.bytes_held(self) -> Int {
  var bytes = 0
  for span in @spans {
    if span.progress is :recorded(batch) {
      bytes += batch.recordings.sum(recording => recording.bytes())
    }
  }

  bytes
}

// Takes every job on offer, as many cores would, and returns the most that the recordings took.
fn peak_bytes(page_counts: [Int], pace: Pace, seed: u64) -> Int {
  tests = cases.parse(
    List.filled_by(page_counts.size, at => "test {at}: {page_counts[at]} ->").join("\n")
  )

  mutants = mutation.invent(filler.code)
  setup = Setup.new(filler, mutants, 600)
  var agenda = Agenda.new(setup, tests.size, pace), jobs = List<Job>()
  var rng = random.new(seed), peak = 0
  loop {
    while agenda.next(setup, tests) is some(job) { jobs.push(job) }
    if jobs.is_empty() { break }
    rng.shuffle(edit jobs)

    // Recording is the slow job, so it usually finishes last.
    next = jobs.find_where(job => job.task is :judge(_, _) or rng.below(50) == 0) else 0
    agenda.finish(jobs.swap_remove(next).run(setup, tests), setup, tests)
    peak = max(peak, agenda.bytes_held())
  }

  expect agenda.turns.all(turn => turn.next_case == tests.size)
  peak
}

test "large tests take about as much memory after many small ones as before them" {
  (small, large, pace) = (List.filled(600, 0), List.filled(200, 100), Pace { bytes: 20_000 })
  expect peak_bytes(small + large, pace, 1) <= 3 * peak_bytes(large + small, pace, 1)
}

test "the memory depends on the pace and the largest test, and not on the order" (seed: u64) {
  var rng = random.new(seed), page_counts = List<Int>()
  for _ in 0..3 {
    page_counts.grow_by(rng.below(400), [0, 0, 10, 100][rng.below(4)])
  }

  pace = Pace { bytes: 20_000, waiting: rng.between(1, 10) }
  largest = peak_bytes([page_counts.max() else 0], pace, seed)
  expect peak_bytes(page_counts, pace, seed) <= 2 * pace.waiting * (2 * pace.bytes + largest)
}
