// How a list of uses stands for a past, for claims to use. None of this is built.
part of history

spec fn is_logged(use: Use, versions: [Page], past: Past) -> Bool {
  meant = past.use(use.page, use.stretch)
  use.page < page_count
    and past.has(use.page, use.stretch)
    and use.written == meant.written
    and (use.version == 0) == (use.written == 0)
    and versions.get(use.version) is some(words)
    and (use.written == 0 or words == meant.words)
    and use.next_read == if meant.was_read { use.stretch } else { never_read }
}

spec fn has_every_use(uses: [Use], past: Past) -> Bool {
  every page: Int, stretch: Int {
    if past.has(page, stretch) {
      any use in uses { use.page == page and use.stretch == stretch }
    }
  }
}

spec fn ends_reads(end: Stretch, past: Past) -> Bool {
  every page: Int, stretch: Int {
    if past.use(page, stretch).was_read { stretch < end }
  }
}

spec fn lists_writes(pages: [u16], starts: [u32], past: Past) -> Bool {
  (every later in 0..starts.size {
    every at in 0..later { starts[at] <= starts[later] }
  })
    and every page: Int, stretch: Int {
      if 0 <= stretch < starts.size and past.use(page, stretch).written != 0 {
        any at in 0..pages.size {
          pages[at] == page
            and starts[stretch] <= at
            and (stretch + 1 == starts.size or at < starts[stretch + 1])
        }
      }
    }
}

// The stretch that's being recorded.
pub spec fn Log.stretch(self) -> Int { @stretch_starts.size - 1 }

pub spec fn Log.is_between_stretches(self) -> Bool {
  every page: Int { not @past.has(page, @stretch()) }
}

spec fn are_in_order(uses: [Use]) -> Bool {
  every later in 0..uses.size {
    every at in 0..later { uses[at].key() < uses[later].key() }
  }
}

spec fn has_version(use: Use, versions: [Page], past: Past) -> Bool {
  use.page < page_count
    and use.written == past.use(use.page, use.stretch).written
    and versions.get(use.version) == past.page(use.page, use.stretch + 1)
}

spec fn has_next_read(use: Use, past: Past) -> Bool {
  use.stretch <= use.next_read and past.is_unread(use.page, use.stretch, use.next_read)
}

spec fn have_same_keys(uses: [Use], others: [Use]) -> Bool {
  uses.size == others.size and every at, use in uses {
    use.page == others[at].page
      and use.stretch == others[at].stretch
      and use.written == others[at].written
  }
}

// Whether the use finds the page as the one before it left it, and nothing reads it before the
// next.
spec fn follows_on(uses: [Use], past: Past, at: Int) -> Bool {
  Use { page, stretch, .. } = uses.get(at) else return false
  start = if uses.get(at - 1) is some(last) and last.page == page { last.stretch + 1 } else { 0 }
  end = if uses.get(at + 1) is some(next) and next.page == page { next.stretch } else { never_read }
  past.page(page, stretch) == past.page(page, start) and past.is_unread(page, stretch + 1, end)
}

proof fn neighbors(uses: [Use], past: Past, at: Int) {
  require are_in_order(uses), has_every_use(uses, past), 0 <= at < uses.size
  claim follows_on(uses, past, at)

  page = uses[at].page
  start = if uses.get(at - 1) is some(last) and last.page == page { last.stretch + 1 } else { 0 }
  past.unwritten_page_stays(page, start, uses[at].stretch)
}

// Nothing happens to a page between two neighbors, or beyond the ends of the list.
proof fn nothing_between(uses: [Use], past: Past, at: Int) {
  require are_in_order(uses), has_every_use(uses, past), 0 <= at <= uses.size
  claim every page: u16, stretch: Stretch {
    key = key_of(page, stretch)
    if (at == 0 or uses[at - 1].key() < key) and (at == uses.size or key < uses[at].key()) {
      not past.has(page, stretch)
    }
  }
}

spec fn Ranges.divide(self, uses: [Use]) -> Bool {
  every at, use in uses {
    range = Int(use.page) >> @bits
    range + 1 < @starts.size and every other, start in @starts { (at < start) == (range < other) }
  }
}
