// A machine's memory. It reads the original's pages as they were at some checkpoint, and copies a
// page when it first uses it. The history is frozen, so nothing that it writes can reach another.
part proofs/words

import ./bytecode { Instruction }
import ./frames { Frames, Location, near_words }
import ./history {
  History, Log, Page, PageNumber, Stretch, Words, page_count, page_words, word_count,
}
import ./proofs/model { Run, State }
import ./proofs/past { PageUse, Past, has_word, no_end }
import ./proofs/traces

// The bits of a page's mark. At each of the original's checkpoints, the last replaces the others.
const was_read: u8 = 1
const was_written: u8 = 2
const was_recorded: u8 = 4

type Use = u8 where it == was_read or it == was_written

// One Memory serves one machine after another, so that starting a machine allocates nothing.
pub type Memory {
  frames: Frames = Frames.new(),  // Only the words of the held pages mean anything.
  marks: List<u8> = List.filled(page_count, 0),
  written: List<Words> = List.filled(page_count, 0),  // By the original, in this stretch.
  held: List<PageNumber> = [],
  used: List<PageNumber> = [],  // The pages that are marked as read or written.
  pub readonly history: Frozen<History> = Frozen.of(History.new()),
  pub readonly checkpoint: Stretch = 0,
} where marks.size == page_count and written.size == page_count
  claim are_distinct(@held) and are_distinct(@used)
  claim every page: PageNumber { @held.has(page) == (@marks[page] != 0) }
  claim every page: PageNumber { @used.has(page) == is_used(@marks[page]) }
  claim every page: PageNumber {
    if @marks[page] != 0 { @frames.has_room(page) }
  }
  claim every page: PageNumber { @written[page] == 0 or @marks[page] & was_written != 0 }

  // A page that has only been read is still the original's.
  claim every location: Location {
    mark = @marks[location / page_words]
    if mark != 0 and not may_differ(mark) {
      @frames.word(location) == @history.past.word(location, @checkpoint)
    }
  }

inline fn is_used(mark: u8) -> Bool { mark & (was_read | was_written) != 0 }

inline fn may_differ(mark: u8) -> Bool { mark & (was_written | was_recorded) != 0 }

pub fn Memory.new() -> Memory { Memory {} }

pub fn Memory.pages_held(self) -> Size { @held.size }

// Forgets everything, and starts at the history's first checkpoint, where every word is zero.
pub fn Memory.inherit(edit self, take history: Frozen<History>) {
  claim identical(@history, history) and @has_no_notes()
  claim every location: Location { @word(location) == 0 }

  @rewind(0)
  @history = history
}

// Forgets its own pages, and becomes what the original's memory was at the checkpoint.
pub inline fn Memory.rewind(edit self, checkpoint: Stretch) {
  claim identical(@history, old @history) and @checkpoint == checkpoint
  claim @is_at_checkpoint() and @has_no_notes() and @held.is_empty()

  for done, page in @held {
    invariant every other: PageNumber {
      @held[done..].has(other) or (@marks[other] == 0 and @written[other] == 0)
    }

    (@marks[page], @written[page]) = (0, 0)
  }

  @held.clear()
  @used.clear()
  @checkpoint = checkpoint
}

pub inline fn Memory.read(self, location: Location) -> Int {
  claim result == @word(location)

  page = location / page_words
  if @marks[page] != 0 { return @frames.get(location) }
  @history.value.page_before(page, @checkpoint)[location % page_words]
}

pub inline fn Memory.note_read(edit self, location: Location) {
  claim @has_words_of(old self) and @has_base_of(old self) and @written == old @written
  claim @contents() == (old self).contents()
  claim @has_read(location / page_words) and @keeps_reads_of(old self)

  @mark(location / page_words, was_read)
}

pub inline fn Memory.write(edit self, location: Location, value: Int) {
  // A write changes its own word and no other.
  claim @contents() == (old self).contents().with_item_at(location, value)
  claim @is_after_write(old self, location, value) and @notes_write(old self, location)

  @mark(location / page_words, was_written)
  @frames.set(location, value)
  @note_written(location)
}

// A read that needs no bookkeeping, since the page is marked as read already.
pub inline fn Memory.read_again(self, address: Int) -> Int? {
  claim (result is not none)
    == (Location.of(address) is some(location) and @has_read(location / page_words))
  claim if result is some(value) { value == @word(Location(address)) }

  if 0 <= address < near_words {
    return if @marks[address / page_words] & was_read == 0 { none } else { @frames.get(address) }
  }

  location = try Location.of(address)
  if @marks[location / page_words] & was_read == 0 { none } else { @frames.get(location) }
}

// The same for a write. It returns whether it wrote.
pub inline fn Memory.write_again(edit self, address: Int, value: Int, is_original: Bool) -> Bool {
  claim if result {
    Location.of(address) is not none and @is_after_write(old self, address, value)
  }

  claim if result {
    @contents() == (old self).contents().with_item_at(address, value)
  }

  claim if result and is_original { @notes_write(old self, address) }
  claim if not result { identical(self, old self) }

  if 0 <= address < near_words {
    if @marks[address / page_words] & was_written == 0 { return false }
    @frames.set(address, value)
  } else {
    location = Location.of(address) else return false
    if @marks[location / page_words] & was_written == 0 { return false }
    @frames.set(location, value)
  }

  if is_original { @note_written(address) }
  true
}

inline fn Memory.note_written(edit self, location: Location) {
  proved require @marks[location / page_words] & was_written != 0
  claim @notes_write(old self, location)

  @written[location / page_words] |= u32(1) << (location % page_words)
}

fn Memory.hold(edit self, page: PageNumber, use: Use) {
  proved require @marks[page] == 0
  claim @has_words_of(old self) and @marks == (old @marks).with_item_at(page, use)

  @frames.fill(page, @history.value.page_before(page, @checkpoint))
  @held.push(page)
  @used.push(page)
  @marks[page] = use
}

inline fn Memory.mark(edit self, page: PageNumber, use: Use) {
  claim @has_words_of(old self)
    and @marks == (old @marks).with_item_at(page, (old @marks)[page] | use)

  if @marks[page] == 0 {
    @hold(page, use)
  } else {
    if not is_used(@marks[page]) { @used.push(page) }
    @marks[page] |= use
  }
}

// Records what the original has done to its memory since the last call.
pub fn Memory.end_stretch(edit self, edit log: Log) {
  proved require log.is_between_stretches()
  spec before = old self
  spec now = (old log).stretch()
  claim @contents() == before.contents() and @has_base_of(before) and @has_no_notes()
  claim log.stretch() == now + 1
    and log.is_between_stretches()
    and log.past.adds_to(old log.past, now)
  claim every page: PageNumber { before.is_told_in(log.past.use(page, now), page) }

  for done, page in @used {
    invariant log.stretch() == now and log.past.adds_to(old log.past, now)
    invariant every other: PageNumber { log.past.has(other, now) == @used[..done].has(other) }
    invariant every other: PageNumber {
      if @used[..done].has(other) {
        @marks[other] == was_recorded
          and @written[other] == 0
          and before.is_told_in(log.past.use(other, now), other)
      } else {
        @marks[other] == before.marks[other] and @written[other] == before.written[other]
      }
    }

    log.add_use(page, @marks[page] & was_read != 0, @written[page], @frames.page(page))
    (@marks[page], @written[page]) = (was_recorded, 0)
  }

  @used.clear()
  log.end_stretch()
}

// Notes again all that the original did in the stretches before `end`, as if in the current one.
pub fn Memory.recall(edit self, history: History, end: Stretch) {
  claim @contents() == (old self).contents() and @has_base_of(old self)
  claim every page: PageNumber { @has_read(page) or history.past.is_unread(page, 0, end) }
  claim every location: Location {
    @has_written(location)
      == ((old self).has_written(location)
        or history.past.wrote(location / page_words, location % page_words, 0, end))
  }

  for done, use in history.uses {
    invariant every earlier in history.uses[..done] {
      earlier.stretch >= end or @has_read(Int(earlier.page))
    }

    invariant every location: Location {
      @has_written(location)
        == ((old self).has_written(location) or any earlier in history.uses[..done] {
          earlier.stretch < end
            and earlier.page == location / page_words
            and has_word(earlier.written, location % page_words)
        })
    }

    if use.stretch >= end { continue }
    page = PageNumber(use.page)
    @mark(page, was_read)
    if use.written == 0 { continue }
    @mark(page, was_written)
    @written[page] |= use.written
  }
}

// Moves on to a later checkpoint without changing a word. It then holds just the pages that differ
// from the original's there.
pub fn Memory.catch_up(edit self, checkpoint: Stretch) {
  require @checkpoint <= checkpoint
  spec first = old @checkpoint
  claim identical(@history, old @history) and @checkpoint == checkpoint and @is_caught_up()
  claim @has_words_of(old self)

  spec pages = @history.pages_written(first, checkpoint)
  for at in 0..@history.value.pages_written(@checkpoint, checkpoint).size {
    invariant @has_words_of(old self) and @has_base_of(old self)
    invariant every page in pages[..at] { page < page_count and may_differ(@marks[page]) }

    @mark(Int(@history.value.pages_written(@checkpoint, checkpoint)[at]), was_written)
  }

  prove every page: PageNumber {
    may_differ(@marks[page])
      or @history.past.page(page, checkpoint) == @history.past.page(page, first)
  } by {
    if not may_differ(@marks[page]) { @history.past.unwritten_page_stays(page, first, checkpoint) }
  }

  spec before = self
  @checkpoint = checkpoint
  @used.clear()
  for done, page in @held {
    invariant are_distinct(@used)
    invariant every other: PageNumber {
      if @used.has(other) {
        @held[..done].has(other) and @marks[other] & was_written != 0
      }
    }

    invariant every other: PageNumber {
      if not @held[..done].has(other) {
        @marks[other] == before.marks[other] and @written[other] == before.written[other]
      } else {
        @used.has(other) or (@marks[other] == 0 and @written[other] == 0)
      }
    }

    invariant every location: Location {
      @marks[location / page_words] != 0
        or before.word(location) == @history.past.word(location, checkpoint)
    }

    differs = may_differ(@marks[page])
      and @frames.page(page) != @history.value.page_before(page, checkpoint)
    if differs {
      @used.push(page)
      @marks[page] |= was_written
    } else {
      (@marks[page], @written[page]) = (0, 0)
    }
  }

  @held.clear()
  @held.extend(@used)
}

// The first stretch in which the original reads any of the pages that it holds.
pub fn Memory.next_read(self) -> Stretch? {
  claim @checkpoint <= (result else @checkpoint) and @differs_unread(result else no_end)

  var first: Stretch? = none
  for done, page in @held {
    invariant every other in @held[..done] {
      @history.past.is_unread(other, @checkpoint, first else no_end)
    }

    stretch = @history.value.next_read(page, @checkpoint) else continue
    first = min(stretch, first else stretch)
  }

  first
}

// Takes on what the original wrote up to a later checkpoint.
pub fn Memory.skip_to(edit self, checkpoint: Stretch) {
  proved require @is_caught_up()
  spec before = old self
  spec first = old @checkpoint
  claim identical(@history, before.history) and @checkpoint == checkpoint
  claim every location: Location {
    was = before.word(location)
    @word(location) == @history.past.replayed(location, was, first, checkpoint)
      or (was == @history.past.word(location, first)
        and @word(location) == @history.past.word(location, checkpoint))
  }

  for done, page in @held {
    invariant every location: Location {
      was = before.word(location)
      if @marks[location / page_words] != 0 {
        @frames.word(location)
          == if @held[..done].has(location / page_words) {
            @history.past.replayed(location, was, first, checkpoint)
          } else {
            was
          }
      }
    }

    @frames.replay_writes(@history.value, page, @checkpoint, checkpoint)
  }

  @checkpoint = checkpoint
}

// A fork's memory, as the pages that it has written since it left a checkpoint.
pub type SavedMemory { pub readonly checkpoint: Stretch, pages: List<(PageNumber, Page)> }

// The same pages, over another checkpoint or that of another history.
pub fn SavedMemory.over(self, checkpoint: Stretch) -> SavedMemory {
  claim result.checkpoint == checkpoint
  claim every location: Location { result.own_word(location) == @own_word(location) }

  SavedMemory { checkpoint, pages: @pages }
}

pub fn Memory.save(self) -> SavedMemory {
  claim result.checkpoint == @checkpoint
  claim every location: Location { result.word(@history.past, location) == @word(location) }

  var pages = List<(PageNumber, Page)>()
  for done, number in @held {
    invariant every location: Location {
      own = location / page_words
      if @held[..done].has(own) and may_differ(@marks[own]) {
        saved_word(pages, location) == @word(location)
      } else {
        saved_word(pages, location) is none
      }
    }

    if not may_differ(@marks[number]) { continue }
    var page = [0; page_words]
    page[..].copy_from(@frames.page(number))
    pages.push((number, page))
  }

  SavedMemory { checkpoint: @checkpoint, pages }
}

pub fn Memory.restore(edit self, saved: SavedMemory) {
  claim identical(@history, old @history) and @checkpoint == saved.checkpoint

  // Nothing is left over from before.
  claim every location: Location { @word(location) == saved.word(@history.past, location) }

  @rewind(saved.checkpoint)
  for done, (number, page) in saved.pages {
    invariant every location: Location {
      @word(location)
        == (saved_word(saved.pages[..done], location)
          else @history.past.word(location, @checkpoint))
    }

    @mark(number, was_written)
    @frames.fill(number, page)
  }
}
