// What a memory holds and has noted, for claims to use. None of this is built.
part of memory

spec fn are_distinct(pages: [PageNumber]) -> Bool {
  every later in 0..pages.size {
    every at in 0..later { pages[at] != pages[later] }
  }
}

// The word that a program would find there.
pub spec fn Memory.word(self, location: Location) -> Int {
  if @marks[location / page_words] != 0 {
    @frames.word(location)
  } else {
    @history.past.word(location, @checkpoint)
  }
}

pub spec fn Memory.contents(self) -> [Int] {
  opaque

  claim result.size == word_count
    and every location: Location { result[location] == @word(location) }

  range_list(0, word_count).map(location => @word(location))
}

pub spec fn Memory.has_words_of(self, other: Memory) -> Bool {
  every location: Location { @word(location) == other.word(location) }
}

// Whether it has just the words that the original had at its checkpoint.
pub spec fn Memory.is_at_checkpoint(self) -> Bool {
  every location: Location { @word(location) == @history.past.word(location, @checkpoint) }
}

pub spec fn Memory.has_base_of(self, other: Memory) -> Bool {
  identical(@history, other.history) and @checkpoint == other.checkpoint
}

// What it will tell the log about the current stretch.
pub spec fn Memory.has_read(self, page: PageNumber) -> Bool { @marks[page] & was_read != 0 }

pub spec fn Memory.has_written(self, location: Location) -> Bool {
  has_word(@written[location / page_words], location % page_words)
}

pub spec fn Memory.has_no_notes(self) -> Bool {
  (every page: PageNumber { not @has_read(page) })
    and every location: Location { not @has_written(location) }
}

pub spec fn Memory.keeps_reads_of(self, other: Memory) -> Bool {
  every page: PageNumber {
    if other.has_read(page) { @has_read(page) }
  }
}

// Whether it differs from the other just by this write.
pub spec fn Memory.is_after_write(self, other: Memory, address: Int, value: Int) -> Bool {
  @has_base_of(other) and @keeps_reads_of(other) and every location: Location {
    @word(location) == if location == address { value } else { other.word(location) }
  }
}

pub spec fn Memory.notes_write(self, other: Memory, address: Int) -> Bool {
  every location: Location {
    @has_written(location) == (location == address or other.has_written(location))
  }
}

// Whether it has added just this step's use of memory to the other's notes.
pub spec fn Memory.notes_step(self, other: Memory, state: State, instruction: Instruction) -> Bool {
  @keeps_reads_of(other)
    and (traces.location_in(state, instruction, :load) is not some(location)
      or @has_read(location / page_words))
    and @notes_write(other, traces.location_in(state, instruction, :store) else -1)
}

// Whether it has noted every read of these steps, and just their writes.
pub spec fn Memory.has_notes_of(self, run: Run, first: Int, end: Int) -> Bool {
  opaque

  (every step in first..end {
    if traces.loaded(run, step) is some(location) { @has_read(location / page_words) }
  })
    and every location: Location {
      @has_written(location) == traces.stores_to(run, location, first, end)
    }
}

pub proof fn Memory.notes_one_more(self, before: Memory, run: Run, first: Int, step: Int) {
  require first <= step, before.has_notes_of(run, first, step)
  require @notes_step(before, run.after(step), traces.instruction_of(run, step))
  claim @has_notes_of(run, first, step + 1)
}

pub spec fn Memory.is_told_in(self, use: PageUse, page: PageNumber) -> Bool {
  use.was_read == @has_read(page) and every location: Location {
    if location / page_words == page {
      has_word(use.written, location % page_words) == @has_written(location)
        and (use.written == 0 or use.words.get(location % page_words) == @word(location))
    }
  }
}

// Whether it holds only pages that it has written.
pub spec fn Memory.is_caught_up(self) -> Bool {
  every page: PageNumber { @marks[page] == 0 or may_differ(@marks[page]) }
}

// Whether the original reads none of the words that differ from its own, up to this checkpoint.
pub spec fn Memory.differs_unread(self, end: Int) -> Bool {
  every location: Location {
    @word(location) == @history.past.word(location, @checkpoint)
      or @history.past.is_unread(location / page_words, @checkpoint, end)
  }
}

pub spec fn SavedMemory.word(self, past: Past, location: Location) -> Int {
  @own_word(location) else past.word(location, @checkpoint)
}

pub spec fn SavedMemory.own_word(self, location: Location) -> Int? { saved_word(@pages, location) }

spec fn saved_word(pages: [(PageNumber, Page)], location: Location) -> Int? {
  (number, page) = try pages.last()
  if number == location / page_words { return page[location % page_words] }
  saved_word(pages[..pages.size - 1], location)
}
