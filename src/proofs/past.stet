// What a history stands for, in words for claims to use. None of this is built.
import ../history { Words, page_words }

// No run has this many stretches.
pub const no_end = 1 << 62

// What one stretch did to one page. `words` is the page after it, if it wrote any.
pub spec data PageUse { was_read: Bool = false, written: Words = 0, words: List<Int> = [] }

// The keys are a page and a stretch.
pub spec data Past { uses: SpecMap<(Int, Int), PageUse> = SpecMap<(Int, Int), PageUse>() }

pub spec fn Past.has(self, page: Int, stretch: Int) -> Bool { @uses.has((page, stretch)) }

pub spec fn Past.use(self, page: Int, stretch: Int) -> PageUse {
  @uses.get((page, stretch)) else PageUse {}
}

// The page as it was when the stretch began.
pub spec fn Past.page(self, page: Int, stretch: Int) -> [Int] {
  if stretch <= 0 { return [0; page_words] }
  last = @use(page, stretch - 1)
  if last.written != 0 { last.words } else { @page(page, stretch - 1) }
}

pub spec fn Past.word(self, location: Int, stretch: Int) -> Int {
  @page(location / page_words, stretch).get(location % page_words) else 0
}

pub spec fn has_word(words: Words, offset: Int) -> Bool {
  0 <= offset < page_words and (words >> offset) & 1 != 0
}

// Whether any of the stretches from `first` up to `end` wrote this word of the page.
pub spec fn Past.wrote(self, page: Int, offset: Int, first: Int, end: Int) -> Bool {
  any stretch in first..end { has_word(@use(page, stretch).written, offset) }
}

pub spec fn Past.is_unread(self, page: Int, first: Int, end: Int) -> Bool {
  every stretch in first..end { not @use(page, stretch).was_read }
}

pub proof fn Past.unwritten_page_stays(self, page: Int, first: Int, end: Int) {
  require 0 <= first <= end, every stretch in first..end { @use(page, stretch).written == 0 }
  claim @page(page, end) == @page(page, first)
}

// What a word that held `value` holds after the writes of the stretches from `first` up to `end`.
pub spec fn Past.replayed(self, location: Int, value: Int, first: Int, end: Int) -> Int {
  if @wrote(location / page_words, location % page_words, first, end) {
    @word(location, end)
  } else {
    value
  }
}

// Whether it differs from the other only in what this stretch did.
pub spec fn Past.adds_to(self, other: Past, added: Int) -> Bool {
  every page: Int, stretch: Int {
    stretch == added or @use(page, stretch) == other.use(page, stretch)
  }
}
