// The locations are few, so that steps often meet, and they lie on both sides of a page's edge.
table Spot      | location: Location {
  first         | 0
  end_of_page   | page_words - 1
  start_of_page | page_words
  after_gap     | 3 * page_words
  end_of_near   | near_words - 1
  start_of_far  | near_words
  last          | word_count - 1
}

type Step = checkpoint | write(Spot, Int)

fn expect_words(memory: Memory, model: Map<Int, Int>) {
  for spot in Spot.all {
    expect memory.read(spot.location) == (model.get(spot.location) else 0)
  }
}

// Returns the history of these steps, and the words at each checkpoint.
fn record(steps: [Step]) -> (Frozen<History>, List<Map<Int, Int>>) {
  var memory = Memory.new(), log = Log.new(), model = Map<Int, Int>()
  var models: List<Map<Int, Int>> = [Map()]
  for step in steps {
    match step {
      :checkpoint => {
        memory.end_stretch(edit log)
        models.push(model)
      }
      :write(spot, value) => {
        memory.write(spot.location, value)
        model[spot.location] = value
      }
    }

    expect_words(memory, model)
  }

  (Frozen.of(log.finish()), models)
}

test "every copy has just what it inherited and what it wrote" (
  steps: List<Step>,
  forks: List<(u8, Spot, Int)>,
) {
  (history, models) = record(steps)
  var memory = Memory.new(), saved = List<(SavedMemory, Map<Int, Int>)>()
  memory.inherit(history)
  for (choice, spot, value) in forks {
    // Its parent is a checkpoint, or an earlier fork.
    parent = Int(choice) % (models.size + saved.size)
    var model = if parent < models.size {
      memory.rewind(Stretch(parent))
      models[parent]
    } else {
      memory.restore(saved[parent - models.size].0)
      saved[parent - models.size].1
    }

    expect_words(memory, model)
    memory.write(spot.location, value)
    model[spot.location] = value
    expect_words(memory, model)
    saved.push((memory.save(), model))
  }
}

test "the blank pages in a gap don't share what's later written to one of them" {
  var memory = Memory.new()
  memory.write(3 * page_words, 1)
  memory.write(page_words, 2)
  expect [0, 1, 2, 3].map(page => memory.read(page * page_words)) == [0, 2, 0, 1]
}

test "a fork copies no page until it writes, and then only that one" {
  var child = Memory.new()
  child.inherit(record([:write(:first, 1), :write(:start_of_page, 2), :checkpoint]).0)
  child.rewind(1)
  expect child.read(0) == 1 and child.held.is_empty()
  child.write(page_words, 3)
  expect child.held == [1]
}
