// What the original's memory held at each checkpoint of a test, and when it used each page.
//
// Checkpoints are numbered in order. *Stretch* n is the steps from checkpoint n to the next.

pub const word_count = 1 << 20
pub const page_words = 32
pub const page_count = word_count / page_words

pub type PageNumber = Int where 0 <= it < page_count
pub type Page = [Int; page_words]
pub type Stretch = u32

// A bit for each word of a page.
pub type Words = u32

const never_read = Stretch.max_value()

// One stretch's use of one page. `version` is the page after it, or 0 if it's never been written.
data Use { page: u16, written: Words, stretch: Stretch, version: u32, next_read: Stretch }

inline fn key_of(page: PageNumber, stretch: Stretch) -> Int { (page << 32) + stretch }

inline fn Use.key(self) -> Int { key_of(@page, @stretch) }

pub type History {
  uses: List<Use> = [],  // Once it's finished, they're in order of page, and then of stretch.
  versions: List<Page> = [[0; page_words]],
  written_pages: List<u16> = [],
  stretch_starts: List<u32> = [0],  // Where each stretch's are in `written_pages`.
  reads_end: Stretch = 0,           // No page is read from this stretch on.
  // Where the uses of each range of pages start. The ranges have a size of 1 << `range_bits`.
  range_starts: List<u32> = [],
  range_bits: Int where 0 <= it <= 16 = 0,
}

pub fn History.new() -> History { History {} }

pub fn History.bytes(self) -> Int { 24 * @uses.size + 8 * page_words * @versions.size }

// Adds the current stretch's only use of a page, which then held `words`.
pub inline fn History.add_use(
  edit self,
  page: PageNumber,
  was_read: Bool,
  written: Words,
  words: [Int],
) {
  require words.size == page_words

  stretch = Stretch(@stretch_starts.size - 1)
  var use = Use { page: u16(page), written, stretch, version: 0, next_read: never_read }
  if was_read { (use.next_read, @reads_end) = (stretch, stretch + 1) }
  if written != 0 {
    use.version = u32(@versions.size)
    @versions.push([0; page_words])
    @versions[use.version][..].copy_from(words)
    @written_pages.push(use.page)
  }

  @uses.push(use)
}

pub inline fn History.end_stretch(edit self) { @stretch_starts.push(u32(@written_pages.size)) }

// Gets it ready for the lookups below.
pub fn History.finish(edit self) {
  if not @uses.is_sorted_by(use => use.key()) { @uses.sort_by_int(use => use.page) }
  for at in 1..@uses.size {
    if @uses[at].version == 0 and @uses[at].page == @uses[at - 1].page {
      @uses[at].version = @uses[at - 1].version
    }
  }

  for at in reverse 1..@uses.size {
    if @uses[at].page == @uses[at - 1].page {
      @uses[at - 1].next_read = min(@uses[at - 1].next_read, @uses[at].next_read)
    }
  }

  highest = Int(@uses.last()?.page else return)
  @range_bits = (highest / (4 * @uses.size)).bit_width()
  for at, use in @uses {
    @range_starts.grow_to((Int(use.page) >> @range_bits) + 1, u32(at))
  }

  @range_starts.push(u32(@uses.size))
}

// Finds the page's first use from this stretch on, or where that would be.
inline fn History.find(self, page: PageNumber, stretch: Stretch) -> Int {
  range = page >> @range_bits
  if range + 1 >= @range_starts.size { return @uses.size }
  (start, key) = (Int(@range_starts[range]), key_of(page, stretch))
  start + @uses[start..@range_starts[range + 1]].partition_point(use => use.key() < key)
}

// The page as it was when the stretch began.
pub fn History.page_before(self, page: PageNumber, stretch: Stretch) -> [Int] {
  claim result.size == page_words

  at = @find(page, stretch)
  was_used = at > 0 and @uses[at - 1].page == page
  @versions[if was_used { @uses[at - 1].version } else { 0 }][..]
}

// Finds the first stretch that reads the page, from this one on.
pub inline fn History.next_read(self, page: PageNumber, stretch: Stretch) -> Stretch? {
  if stretch >= @reads_end { return none }
  use = try @uses.get(@find(page, stretch))
  if use.page == page and use.next_read != never_read { use.next_read } else { none }
}

// The pages that the stretches from `first` up to `end` wrote to. One may be there many times.
pub inline fn History.pages_written(self, first: Stretch, end: Stretch) -> [u16] {
  @written_pages[@stretch_starts[first]..@stretch_starts[end]]
}

// Makes the writes of the stretches from `first` up to `end` to a fork's copy of the page.
pub fn History.replay_writes(
  self,
  page: PageNumber,
  first: Stretch,
  end: Stretch,
  edit words: [Int],
) {
  require words.size == page_words

  var written: Words = 0, version: u32 = 0
  for use in @uses[@find(page, first)..] {
    if use.key() >= key_of(page, end) { break }
    (written, version) = (written | use.written, use.version)
  }

  if written == 0 { return }
  for offset, word in @versions[version] {
    words[offset] = if (written >> offset) & 1 != 0 { word } else { words[offset] }
  }
}
