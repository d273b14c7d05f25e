// A machine's memory. It reads the original's pages as they were at some checkpoint, and copies a
// page when it first uses it. The history is frozen, so nothing that it writes can reach another.
import ./history { History, Page, PageNumber, Stretch, Words, page_count, page_words, word_count }

pub type Location = Int where 0 <= it < word_count

// The bits of a page's mark. The last two are cleared at each of the original's checkpoints.
const is_held: u8 = 1
const was_read: u8 = 2
const was_written: u8 = 4

// One Memory serves one machine after another, so that starting a machine allocates nothing.
pub type Memory {
  // Only the held pages mean anything. The system doesn't back the rest until they're used.
  words: List<Int> = List.filled(word_count, 0),
  marks: List<u8> = List.filled(page_count, 0),
  written: List<Words> = List.filled(page_count, 0),  // By the original, in this stretch.
  held: List<PageNumber> = [],
  used: List<PageNumber> = [],  // The pages that are marked as read or written.
  history: Frozen<History> = Frozen.of(History.new()),
  pub readonly checkpoint: Stretch = 0,
} where words.size == word_count and marks.size == page_count and written.size == page_count

pub fn Memory.new() -> Memory { Memory {} }

// Forgets everything, and starts at the history's first checkpoint, where every word is zero.
pub fn Memory.inherit(edit self, take history: Frozen<History>) {
  @history = history
  @rewind(0)
}

// Forgets its own pages, and becomes what the original's memory was at the checkpoint.
pub inline fn Memory.rewind(edit self, checkpoint: Stretch) {
  for page in @held { (@marks[page], @written[page]) = (0, 0) }
  @held.clear()
  @used.clear()
  @checkpoint = checkpoint
}

pub inline fn Memory.read(self, location: Location) -> Int {
  page = location / page_words
  if @marks[page] != 0 { return @words[location] }
  @history.value.page_before(page, @checkpoint)[location % page_words]
}

pub inline fn Memory.note_read(edit self, location: Location) {
  @mark(location / page_words, was_read)
}

pub inline fn Memory.write(edit self, location: Location, value: Int) {
  // A write changes its own word and no other.
  tested claim @read(location) == value
  tested claim every other: Location {
    if other != location { @read(other) == (old self).read(other) }
  }

  @mark(location / page_words, was_written)
  @words[location] = value
  @note_written(location)
}

// A read that needs no bookkeeping, since the page is marked as read already.
pub inline fn Memory.read_again(self, address: Int) -> Int? {
  location = try Location.of(address)
  if @marks[location / page_words] & was_read == 0 { none } else { @words[location] }
}

// The same for a write. It returns whether it wrote.
pub inline fn Memory.write_again(edit self, address: Int, value: Int, is_original: Bool) -> Bool {
  location = Location.of(address) else return false
  if @marks[location / page_words] & was_written == 0 { return false }
  @words[location] = value
  if is_original { @note_written(location) }
  true
}

inline fn Memory.note_written(edit self, location: Location) {
  @written[location / page_words] |= u32(1) << (location % page_words)
}

inline fn fetch(edit words: [Int], history: History, page: PageNumber, checkpoint: Stretch) {
  words.chunk(page, page_words).copy_from(history.page_before(page, checkpoint))
}

fn Memory.mark(edit self, page: PageNumber, use: u8) {
  if @marks[page] == 0 {
    fetch(edit @words, @history.value, page, @checkpoint)
    @held.push(page)
  }

  if @marks[page] & (was_read | was_written) == 0 { @used.push(page) }
  @marks[page] |= is_held | use
}

// Records what the original has done to its memory since the last call.
pub fn Memory.end_stretch(edit self, edit history: History) {
  for page in @used {
    history.add_use(
      page,
      @marks[page] & was_read != 0,
      @written[page],
      @words.chunk(page, page_words),
    )
    (@marks[page], @written[page]) = (is_held, 0)
  }

  @used.clear()
  history.end_stretch()
}

// Moves on to a later checkpoint without changing a word. It then holds just the pages that differ
// from the original's there.
pub fn Memory.catch_up(edit self, checkpoint: Stretch) {
  for page in @history.value.pages_written(@checkpoint, checkpoint) {
    if @marks[page] == 0 {
      fetch(edit @words, @history.value, page, @checkpoint)
      @held.push(page)
    }

    @marks[page] |= is_held | was_written
  }

  @checkpoint = checkpoint
  @used.clear()
  for page in @held {
    differs = @marks[page] & was_written != 0
      and @words.chunk(page, page_words) != @history.value.page_before(page, checkpoint)
    if differs { @used.push(page) } else { (@marks[page], @written[page]) = (0, 0) }
  }

  @held.clear()
  @held.extend(@used)
}

// The first stretch in which the original reads any of the pages that it holds.
pub fn Memory.next_read(self) -> Stretch? {
  var first: Stretch? = none
  for page in @held {
    stretch = @history.value.next_read(page, @checkpoint) else continue
    first = min(stretch, first else stretch)
  }

  first
}

// Takes on what the original wrote up to a later checkpoint. It has to have just caught up.
pub fn Memory.skip_to(edit self, checkpoint: Stretch) {
  for page in @held {
    @history.value.replay_writes(page, @checkpoint, checkpoint, edit @words.chunk(page, page_words))
  }

  @checkpoint = checkpoint
}

// A fork's memory, as the pages that it has written since it left a checkpoint.
pub type SavedMemory { checkpoint: Stretch, pages: List<(PageNumber, Page)> }

pub fn Memory.save(self) -> SavedMemory {
  var pages = List<(PageNumber, Page)>()
  for number in @held {
    if @marks[number] & was_written == 0 { continue }
    var page = [0; page_words]
    page[..].copy_from(@words.chunk(number, page_words))
    pages.push((number, page))
  }

  SavedMemory { checkpoint: @checkpoint, pages }
}

pub fn Memory.restore(edit self, saved: SavedMemory) {
  @rewind(saved.checkpoint)
  for (number, page) in saved.pages {
    @mark(number, was_written)
    @words.chunk(number, page_words).copy_from(page)
  }
}
