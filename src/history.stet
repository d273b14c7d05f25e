// What the original's memory held at each checkpoint of a test, and when it used each page.
//
// Checkpoints are numbered in order. *Stretch* n is the steps from checkpoint n to the next.

pub const word_count = 1 << 20
pub const page_words = 16
pub const page_count = word_count / page_words

pub type PageNumber = Int where 0 <= it < page_count
pub type Page = [Int; page_words]
pub type Stretch = u32

// One stretch's use of one page. `version` is the page after it, or 0 if it's never been written.
data Use { key: u64, version: u32, is_read_from_here_on: Bool }

fn key_of(page: PageNumber, stretch: Stretch) -> u64 { (u64(page) << 32) | stretch }

inline fn Use.page(self) -> u64 { @key >> 32 }

pub type History {
  uses: List<Use> = [],  // Once it's finished, they're in order of page, and then of stretch.
  versions: List<Page> = [[0; page_words]],
  writes: List<(Stretch, u16)> = [],  // In order of stretch.
  reads_end: Stretch = 0,             // No page is read from this stretch on.
}

pub fn History.new() -> History { History {} }

pub fn History.bytes(self) -> Int { 16 * @uses.size + 8 * page_words * @versions.size }

// Stretches have to be added in order, and each may name a page once.
pub fn History.add_read(edit self, stretch: Stretch, page: PageNumber) {
  @uses.push(Use { key: key_of(page, stretch), version: 0, is_read_from_here_on: true })
  @reads_end = stretch + 1
}

pub fn History.add_write(
  edit self,
  stretch: Stretch,
  page: PageNumber,
  words: [Int],
  was_read: Bool,
) {
  require words.size == page_words

  version = u32(@versions.size)
  @uses.push(Use { key: key_of(page, stretch), version, is_read_from_here_on: was_read })
  @versions.push([0; page_words])
  @versions[version][..].copy_from(words)
  @writes.push((stretch, u16(page)))
  if was_read { @reads_end = stretch + 1 }
}

// Gets it ready for the lookups below.
pub fn History.finish(edit self) {
  if not @uses.is_sorted_by(use => use.key) { @uses.sort_by(use => use.key) }
  for at in 1..@uses.size {
    if @uses[at].version == 0 and @uses[at].page() == @uses[at - 1].page() {
      @uses[at].version = @uses[at - 1].version
    }
  }

  for at in reverse 1..@uses.size {
    if @uses[at].is_read_from_here_on and @uses[at].page() == @uses[at - 1].page() {
      @uses[at - 1].is_read_from_here_on = true
    }
  }
}

inline fn History.find(self, page: PageNumber, stretch: Stretch) -> Int {
  key = key_of(page, stretch)
  @uses.partition_point(use => use.key < key)
}

// The page as it was when the stretch began.
pub fn History.page_before(self, page: PageNumber, stretch: Stretch) -> [Int] {
  claim result.size == page_words

  at = @find(page, stretch)
  was_used = at > 0 and @uses[at - 1].page() == u64(page)
  @versions[if was_used { @uses[at - 1].version } else { 0 }][..]
}

pub data NextUse { stretch: Stretch, is_ever_read: Bool }

// Finds the first stretch that uses the page, from this one on.
pub fn History.next_use(self, page: PageNumber, stretch: Stretch) -> NextUse? {
  use = try @uses.get(@find(page, stretch))
  if use.page() != u64(page) { return none }
  NextUse { stretch: u32.wrap(use.key), is_ever_read: use.is_read_from_here_on }
}

pub inline fn History.is_ever_read(self, page: PageNumber, stretch: Stretch) -> Bool {
  stretch < @reads_end and @next_use(page, stretch)?.is_ever_read == true
}

// The stretches from `first` up to `end` that wrote to a page, each with the page's number.
pub fn History.writes_between(self, first: Stretch, end: Stretch) -> [(Stretch, u16)] {
  later = @writes[@writes.partition_point(write => write.0 < first)..]
  later[..later.find_where(write => write.0 >= end) else later.size]
}
