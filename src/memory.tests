// The locations are few, so that steps often meet, and they lie on both sides of a page's edge.
table Spot      | location: Location {
  first         | 0
  end_of_page   | page_words - 1
  start_of_page | page_words
  after_gap     | 3 * page_words
  last          | word_count - 1
}

type Step = fork(u8) | write(u8, Spot, Int)

test "every copy has just what it inherited and what it wrote" (steps: List<Step>) {
  var memories: List<Memory> = [Memory.new()], models: List<Map<Int, Int>> = [Map()]
  for step in steps {
    match step {
      :fork(choice) => {
        parent = Int(choice) % memories.size
        child = memories[parent].fork()
        memories.push(child)
        models.push(models[parent])
      }
      :write(choice, spot, value) => {
        owner = Int(choice) % memories.size
        memories[owner].write(spot.location, value)
        models[owner][spot.location] = value
      }
    }
  }

  for owner, memory in memories {
    for spot in Spot.all {
      expect memory.read(spot.location) == (models[owner].get(spot.location) else 0)
    }
  }
}

test "the blank pages in a gap don't share what's later written to one of them" {
  var memory = Memory.new()
  memory.write(3 * page_words, 1)
  memory.write(page_words, 2)
  expect [0, 1, 2, 3].map(page => memory.read(page * page_words)) == [0, 2, 0, 1]
}

test "a fork copies no page until it writes, and then only that one" {
  var parent = Memory.new()
  parent.write(0, 1)
  parent.write(page_words, 2)
  var child = parent.fork()
  expect child.own.is_empty()
  child.write(page_words, 3)
  expect parent.own.is_empty() and child.own is [none, some(_)]
}
