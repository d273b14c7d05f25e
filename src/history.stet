// What the original's memory held at each checkpoint of a test, and when it used each page.
//
// Checkpoints are numbered in order. *Stretch* n is the steps from checkpoint n to the next.
part proofs/uses

import ./proofs/past { PageUse, Past, has_word, no_end }

pub const word_count = 1 << 20
pub const page_words = 32
pub const page_count = word_count / page_words

pub type PageNumber = Int where 0 <= it < page_count
pub type Page = [Int; page_words]
pub type Stretch = u32

// A bit for each word of a page.
pub type Words = u32

const never_read = Stretch.max_value()

// One stretch's use of one page. `version` is the page after it, or 0 if it's never been written.
pub data Use { page: u16, written: Words, stretch: Stretch, version: u32, next_read: Stretch }

inline fn key_of(page: u16, stretch: Stretch) -> Int { (Int(page) << 32) + stretch }

inline fn Use.key(self) -> Int { key_of(@page, @stretch) }

// A history that's still being recorded. Its uses are in order of their stretches.
pub type Log {
  uses: List<Use> = [],
  versions: List<Page> = [[0; page_words]],
  written_pages: List<u16> = [],
  stretch_starts: List<u32> = [0],  // Where each stretch's are in `written_pages`.
  reads_end: Stretch = 0,           // No page is read from this stretch on.
  pub readonly past: ProofOnly<Past> = proof_only(Past {}),
}
  claim @stretch_starts.size > 0 and @versions.first() == [0; page_words]
  claim every start in @stretch_starts { start <= @written_pages.size }
  claim every use in @uses {
    use.stretch < @stretch_starts.size and is_logged(use, @versions, @past)
  }
  claim every later in 0..@uses.size {
    every at in 0..later {
      @uses[at].stretch <= @uses[later].stretch and @uses[at].key() != @uses[later].key()
    }
  }
  claim has_every_use(@uses, @past) and ends_reads(@reads_end, @past)
  claim lists_writes(@written_pages, @stretch_starts, @past)

pub fn Log.new() -> Log {
  claim result.stretch() == 0 and result.is_between_stretches()

  Log {}
}

// Adds the current stretch's only use of a page, which then held `words`.
pub inline fn Log.add_use(
  edit self,
  page: PageNumber,
  was_read: Bool,
  written: Words,
  words: [Int],
) {
  require words.size == page_words
  proved require not @past.has(page, @stretch())
  spec now = (old self).stretch()
  claim @stretch() == now
  claim @past.uses == (old @past).uses.with_entry((page, now), @past.use(page, now))
  claim @past.use(page, now).was_read == was_read and @past.use(page, now).written == written
  claim written == 0 or @past.use(page, now).words == words

  stretch = Stretch(@stretch_starts.size - 1)
  var use = Use { page: u16(page), written, stretch, version: 0, next_read: never_read }
  if was_read {
    (use.next_read, @reads_end) = (stretch, max(@reads_end, stretch + 1))
  }

  if written != 0 {
    use.version = u32(@versions.size)
    @versions.push([0; page_words])
    @versions[use.version][..].copy_from(words)
    @written_pages.push(use.page)
  }

  @uses.push(use)
  spec meant = PageUse { was_read, written, words: @versions[use.version] }
  @past = proof_only(Past { uses: @past.uses.with_entry((page, now), meant) })
}

pub inline fn Log.end_stretch(edit self) {
  claim @stretch() == (old self).stretch() + 1 and @is_between_stretches()
  claim identical(@past, old @past)

  @stretch_starts.push(u32(@written_pages.size))
}

pub type History {
  pub readonly uses: List<Use>,  // In order of page, and then of stretch.
  versions: List<Page>,
  written_pages: List<u16>,
  stretch_starts: List<u32>,
  reads_end: Stretch,
  ranges: Ranges,
  pub readonly past: ProofOnly<Past>,
}
  claim @versions.first() == [0; page_words] and are_in_order(@uses) and @ranges.divide(@uses)
  claim every use in @uses {
    has_version(use, @versions, @past) and has_next_read(use, @past)
  }
  claim has_every_use(@uses, @past) and ends_reads(@reads_end, @past)
  claim lists_writes(@written_pages, @stretch_starts, @past)

// The history of a run that uses no memory.
pub fn History.new() -> History { Log.new().finish() }

// Roughly how much memory they take.
inline fn bytes_of(uses: [Use], versions: [Page]) -> Int {
  24 * uses.size + 8 * page_words * versions.size
}

pub inline fn Log.bytes(self) -> Int { bytes_of(@uses, @versions) }

pub fn History.bytes(self) -> Int { bytes_of(@uses, @versions) }

// Gets it ready for the lookups below.
pub fn Log.finish(take self) -> History {
  claim identical(result.past, @past)

  Log { uses: logged, versions, written_pages, stretch_starts, reads_end, past } = take self
  var uses = take logged
  if not uses.is_sorted_by(use => use.key()) { uses.sort_by_int(use => use.page) }
  prove are_in_order(uses) and has_every_use(uses, past)
  prove every use in uses { is_logged(use, versions, past) }
  spec sorted = uses
  prove every at in 0..uses.size { follows_on(sorted, past, at) } by { neighbors(sorted, past, at) }
  for at in 1..uses.size {
    invariant have_same_keys(uses, sorted)
    invariant every i, use in uses {
      if i < at { has_version(use, versions, past) } else { use.version == sorted[i].version }
    }

    prove is_logged(uses[at], versions, past) and has_version(uses[at - 1], versions, past)
    prove follows_on(sorted, past, at)
    if uses[at].version == 0 and uses[at].page == uses[at - 1].page {
      uses[at].version = uses[at - 1].version
    }

    prove has_version(uses[at], versions, past)
  }

  for at in reverse 1..uses.size {
    invariant every i, use in uses {
      if i + 1 >= at { has_next_read(use, past) } else { use.next_read == sorted[i].next_read }
    }

    prove has_next_read(uses[at], past) and sorted[at - 1].key() < sorted[at].key()
    if uses[at].page == uses[at - 1].page {
      uses[at - 1].next_read = min(uses[at - 1].next_read, uses[at].next_read)
    }
  }

  ranges = Ranges.of(uses)
  History { uses, versions, written_pages, stretch_starts, reads_end, ranges, past }
}

// Where the uses of each range of pages start. The ranges have a size of 1 << `bits`.
data Ranges { starts: List<u32>, bits: Int where 0 <= it <= 16 }

fn Ranges.of(uses: [Use]) -> Ranges {
  claim if are_in_order(uses) { result.divide(uses) }

  highest = Int(uses.last()?.page else return Ranges { starts: [], bits: 0 })
  var ranges = Ranges { starts: [], bits: (highest / (4 * uses.size)).bit_width() }
  for done, use in uses {
    invariant every start in ranges.starts { start < done }

    ranges.starts.grow_to((Int(use.page) >> ranges.bits) + 1, u32(done))
  }

  ranges.starts.push(u32(uses.size))
  ranges
}

// Finds the page's first use from this stretch on, or where that would be.
inline fn History.find(self, page: PageNumber, stretch: Stretch) -> Int {
  claim 0 <= result <= @uses.size
  claim every at, use in @uses { (at < result) == (use.key() < key_of(u16(page), stretch)) }

  range = page >> @ranges.bits
  if range + 1 >= @ranges.starts.size { return @uses.size }
  (start, key) = (Int(@ranges.starts[range]), key_of(u16(page), stretch))
  start + @uses[start..@ranges.starts[range + 1]].partition_point(use => use.key() < key)
}

// The page as it was when the stretch began.
pub fn History.page_before(self, page: PageNumber, stretch: Stretch) -> [Int] {
  claim result.size == page_words
  claim result == @past.page(page, stretch)

  at = @find(page, stretch)
  was_used = at > 0 and @uses[at - 1].page == page
  proof @past.unwritten_page_stays(
    page,
    if was_used { @uses[at - 1].stretch + 1 } else { 0 },
    stretch,
  )
  @versions[if was_used { @uses[at - 1].version } else { 0 }][..]
}

// Finds the first stretch that reads the page, from this one on.
pub inline fn History.next_read(self, page: PageNumber, stretch: Stretch) -> Stretch? {
  claim stretch <= (result else stretch) and @past.is_unread(page, stretch, result else no_end)

  if stretch >= @reads_end { return none }
  at = @find(page, stretch)
  use = try @uses.get(at)
  if use.page == page and use.next_read != never_read { use.next_read } else { none }
}

// The pages that the stretches from `first` up to `end` wrote to. One may be there many times.
pub inline fn History.pages_written(self, first: Stretch, end: Stretch) -> [u16] {
  claim every page: PageNumber, stretch: Stretch {
    if first <= stretch < end and @past.use(page, stretch).written != 0 {
      any listed in result { listed == page }
    }
  }

  @written_pages[@stretch_starts[first]..@stretch_starts[end]]
}

// Makes the writes of the stretches from `first` up to `end` to a fork's copy of the page.
pub fn History.replay_writes(
  self,
  page: PageNumber,
  first: Stretch,
  end: Stretch,
  edit words: [Int],
) {
  require words.size == page_words
  claim every offset in 0..page_words {
    words[offset]
      == if @past.wrote(page, offset, first, end) {
        @past.page(page, end).get(offset) else 0
      } else {
        (old words)[offset]
      }
  }

  var written: Words = 0, version: u32 = 0, at = @find(page, first)
  spec var done: Int = first
  while @uses.get(at) is some(use) and use.key() < key_of(u16(page), end) {
    invariant 0 <= at <= @uses.size and first <= done <= max(first, end)
    invariant every i, other in @uses { (i < at) == (other.key() < (page << 32) + done) }
    invariant every offset in 0..page_words {
      has_word(written, offset) == @past.wrote(page, offset, first, done)
    }

    invariant written == 0 or @versions.get(version) == @past.page(page, done)

    proof nothing_between(@uses, @past, at)

    (written, version, at) = (written | use.written, use.version, at + 1)
    spec done = use.stretch + 1
  }

  prove every stretch in done..end { not @past.has(page, stretch) }
  if written == 0 { return }
  proof @past.unwritten_page_stays(page, done, end)
  for offset, word in @versions[version] {
    words[offset] = if (written >> offset) & 1 != 0 { word } else { words[offset] }
  }
}
