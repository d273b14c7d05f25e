// A stretch writes `word` to the words of a page that are in `written`.
data Access { was_read: Bool, written: Words, word: Int }

fn after(take words: Page, accesses: [Access?]) -> Page {
  for access in accesses.filter_map(access => access) {
    for offset in 0..page_words {
      if (access.written >> offset) & 1 != 0 { words[offset] = access.word }
    }
  }

  words
}

test "it finds what a search through the stretches would" (
  pages: [u16; 3],
  stretches: List<[Access?; 3]>,
) {
  var log = Log.new()
  numbers: List<PageNumber> = [pages[0] % 7 + 8, pages[1] % 7, max(Int(pages[2]) % page_count, 16)]
  by_page = List.filled_by(3, which => stretches.map(all => all[which]))
  for stretch, accesses in stretches {
    for which, page in numbers {
      Access { was_read, written, .. } = accesses[which] else continue
      log.add_use(page, was_read, written, after([0; page_words], by_page[which][..stretch + 1]))
    }

    log.end_stretch()
  }

  history = log.finish()
  for which, page in numbers {
    accesses = by_page[which]
    for at in 0..=stretches.size {
      (first, end) = (Stretch(at), Stretch(min(at + 3, stretches.size)))
      expect history.page_before(page, first) == after([0; page_words], accesses[..at])
      next = accesses[at..].find_where(access => access?.was_read == true)
      expect history.next_read(page, first) == next.map(ahead => Stretch(at + ahead))

      is_written = accesses[first..end].any(access => (access?.written else 0) != 0)
      expect history.pages_written(first, end).has(u16(page)) == is_written
      var forked = [-7; page_words]
      history.replay_writes(page, first, end, edit forked[..])
      expect forked == after([-7; page_words], accesses[first..end])
    }
  }
}
