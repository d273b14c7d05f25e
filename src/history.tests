type Access = untouched | only_read | written(Int, was_read: Bool)

const pages: [PageNumber] = [page_count - 1, 0, 1]

test "it finds what a search through the stretches would" (stretches: List<[Access; 3]>) {
  var history = History.new()
  for stretch, accesses in stretches {
    for which, access in accesses {
      match access {
        :untouched => {}
        :only_read => history.add_read(Stretch(stretch), pages[which])
        :written(word, was_read) =>
          history.add_write(Stretch(stretch), pages[which], [word; page_words], was_read)
      }
    }
  }

  history.finish()
  for which, page in pages {
    accesses = stretches.map(all => all[which])
    var word = 0
    for at in 0..=stretches.size {
      stretch = Stretch(at)
      expect history.page_before(page, stretch) == [word; page_words]
      is_ever_read = accesses[at..].any(access => access is :only_read | :written(_, true))
      expect history.is_ever_read(page, stretch) == is_ever_read
      next = accesses[at..].find_where(access => access != :untouched)
      expect history.next_use(page, stretch)
        == next.map(ahead => NextUse { stretch: Stretch(at + ahead), is_ever_read })

      is_written = accesses.get(at) is some(:written(_, _))
      expect history.writes_between(stretch, stretch + 1).any(write => write.1 == page)
        == is_written
      if accesses.get(at) is some(:written(new_word, _)) { word = new_word }
    }
  }
}
