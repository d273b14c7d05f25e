// A machine's memory. It reads the original's pages as they were at some checkpoint, and copies a
// page when it first uses it. The history is frozen, so nothing that it writes can reach another.
import ./history { History, Page, PageNumber, Stretch, Words, page_count, page_words, word_count }

pub type Location = Int where 0 <= it < word_count

// The bits of a page's mark. The last two are cleared at each of the original's checkpoints.
const is_held: u8 = 1
const was_read: u8 = 2
const was_written: u8 = 4

// Low addresses are the most used, so their words are kept at their own positions. A higher page is
// given room after those when it's first held, so that a stray address takes little memory.
const near_words = 1 << 14

// One Memory serves one machine after another, so that starting a machine allocates nothing.
pub type Memory {
  words: List<Int> = List.filled(near_words, 0),   // Only those of the held pages mean anything.
  frames: List<u16> = List.filled(page_count, 0),  // Where each higher page is, in pages, or 0.
  marks: List<u8> = List.filled(page_count, 0),
  written: List<Words> = List.filled(page_count, 0),  // By the original, in this stretch.
  held: List<PageNumber> = [],
  used: List<PageNumber> = [],  // The pages that are marked as read or written.
  history: Frozen<History> = Frozen.of(History.new()),
  pub readonly checkpoint: Stretch = 0,
}
  where words.size >= near_words
    and frames.size == page_count
    and marks.size == page_count
    and written.size == page_count

pub fn Memory.new() -> Memory { Memory {} }

// Forgets everything, and starts at the history's first checkpoint, where every word is zero.
pub fn Memory.inherit(edit self, take history: Frozen<History>) {
  @history = history
  @rewind(0)
}

// Forgets its own pages, and becomes what the original's memory was at the checkpoint.
pub inline fn Memory.rewind(edit self, checkpoint: Stretch) {
  for page in @held { (@marks[page], @written[page]) = (0, 0) }
  @held.clear()
  @used.clear()
  @checkpoint = checkpoint
}

inline fn Memory.frame_of(self, page: PageNumber) -> Int {
  if page < near_words / page_words { page } else { @frames[page] }
}

inline fn Memory.position_of(self, location: Location) -> Int {
  @frame_of(location / page_words) * page_words + location % page_words
}

inline fn Memory.words_of(self, page: PageNumber) -> edit [Int] {
  @words.chunk(@frame_of(page), page_words)
}

pub inline fn Memory.read(self, location: Location) -> Int {
  page = location / page_words
  if @marks[page] != 0 { return @words[@position_of(location)] }
  @history.value.page_before(page, @checkpoint)[location % page_words]
}

pub inline fn Memory.note_read(edit self, location: Location) {
  @mark(location / page_words, was_read)
}

pub inline fn Memory.write(edit self, location: Location, value: Int) {
  // A write changes its own word and no other.
  claim @read(location) == value
  tested claim every other: Location {
    if other != location { @read(other) == (old self).read(other) }
  }

  @mark(location / page_words, was_written)
  position = @position_of(location)
  @words[position] = value
  @note_written(location)
}

// A read that needs no bookkeeping, since the page is marked as read already.
pub inline fn Memory.read_again(self, address: Int) -> Int? {
  if 0 <= address < near_words {
    return if @marks[address / page_words] & was_read == 0 { none } else { @words[address] }
  }

  location = try Location.of(address)
  if @marks[location / page_words] & was_read == 0 { none } else { @words[@position_of(location)] }
}

// The same for a write. It returns whether it wrote.
pub inline fn Memory.write_again(edit self, address: Int, value: Int, is_original: Bool) -> Bool {
  if 0 <= address < near_words {
    if @marks[address / page_words] & was_written == 0 { return false }
    @words[address] = value
  } else {
    location = Location.of(address) else return false
    if @marks[location / page_words] & was_written == 0 { return false }
    position = @position_of(location)
    @words[position] = value
  }

  if is_original { @note_written(address) }
  true
}

inline fn Memory.note_written(edit self, location: Location) {
  @written[location / page_words] |= u32(1) << (location % page_words)
}

fn Memory.hold(edit self, page: PageNumber) {
  if page >= near_words / page_words and @frames[page] == 0 {
    @frames[page] = u16(@words.size / page_words)
    @words.grow_by(page_words, 0)
  }

  frame = @frame_of(page)
  @words.chunk(frame, page_words).copy_from(@history.value.page_before(page, @checkpoint))
  @held.push(page)
}

inline fn Memory.mark(edit self, page: PageNumber, use: u8) {
  if @marks[page] == 0 { @hold(page) }
  if @marks[page] & (was_read | was_written) == 0 { @used.push(page) }
  @marks[page] |= is_held | use
}

// Records what the original has done to its memory since the last call.
pub fn Memory.end_stretch(edit self, edit history: History) {
  for page in @used {
    history.add_use(page, @marks[page] & was_read != 0, @written[page], @words_of(page))
    (@marks[page], @written[page]) = (is_held, 0)
  }

  @used.clear()
  history.end_stretch()
}

// Moves on to a later checkpoint without changing a word. It then holds just the pages that differ
// from the original's there.
pub fn Memory.catch_up(edit self, checkpoint: Stretch) {
  for at in 0..@history.value.pages_written(@checkpoint, checkpoint).size {
    page = Int(@history.value.pages_written(@checkpoint, checkpoint)[at])
    if @marks[page] == 0 { @hold(page) }
    @marks[page] |= is_held | was_written
  }

  @checkpoint = checkpoint
  @used.clear()
  for page in @held {
    differs = @marks[page] & was_written != 0
      and @words_of(page) != @history.value.page_before(page, checkpoint)
    if differs { @used.push(page) } else { (@marks[page], @written[page]) = (0, 0) }
  }

  @held.clear()
  @held.extend(@used)
}

// The first stretch in which the original reads any of the pages that it holds.
pub fn Memory.next_read(self) -> Stretch? {
  var first: Stretch? = none
  for page in @held {
    stretch = @history.value.next_read(page, @checkpoint) else continue
    first = min(stretch, first else stretch)
  }

  first
}

// Takes on what the original wrote up to a later checkpoint. It has to have just caught up.
pub fn Memory.skip_to(edit self, checkpoint: Stretch) {
  for page in @held {
    frame = @frame_of(page)
    @history.value.replay_writes(
      page,
      @checkpoint,
      checkpoint,
      edit @words.chunk(frame, page_words),
    )
  }

  @checkpoint = checkpoint
}

// A fork's memory, as the pages that it has written since it left a checkpoint.
pub type SavedMemory { checkpoint: Stretch, pages: List<(PageNumber, Page)> }

pub fn Memory.save(self) -> SavedMemory {
  var pages = List<(PageNumber, Page)>()
  for number in @held {
    if @marks[number] & was_written == 0 { continue }
    var page = [0; page_words]
    page[..].copy_from(@words_of(number))
    pages.push((number, page))
  }

  SavedMemory { checkpoint: @checkpoint, pages }
}

pub fn Memory.restore(edit self, saved: SavedMemory) {
  @rewind(saved.checkpoint)
  for (number, page) in saved.pages {
    @mark(number, was_written)
    @words_of(number).copy_from(page)
  }
}
