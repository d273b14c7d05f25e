// Writes the suggestions as text that can be appended to the cases file.
import ./cases { Case }
import ./mutation { Mutant }
import ./sieve { Subject }
import ./suggestions { Suggestions }
import ./tables
import ./trimming { Suggestion }
import ./variations { Variation }

pub fn write<E>(found: Suggestions, print: fn([u8]) fails E) {
  // It has to begin with a comment, as the cases file may not end its last line.
  print("# Suggested tests. Their outputs are what the program prints now, so check each one.\n\n")

  var taken = Set<Text>(), number = 0
  for case in found.subject.cases { taken.add(case.name) }
  found.each_test((suggestion, test) => {
    number += 1
    while taken.has(name_for(number)) { number += 1 }
    print(comment(found.subject, suggestion))
    print("{name_for(number)}:{spaced(test.inputs.list())} ->{spaced(test.outputs)}\n\n")
  })

  caught = found.tests.sum(test => test.mutants.size)
  print("# Variations tried: {share(found.tally.tried, found.variation_count)}\n")
  print("# Variations skipped: {found.tally.skipped.with_commas()}\n")
  print("# Survivors caught: {share(caught, found.survivor_count)}\n")
}

fn name_for(number: Int) -> Text { "suggested {number}" }

fn share(part: Int, whole: Int) -> Text { "{part.with_commas()} of {whole.with_commas()}" }

fn spaced(words: [Int]) -> Text {
  var text = ""
  for word in words { text.add(" {word}") }
  text
}

fn comment(subject: Subject, suggestion: Suggestion) -> Text {
  program = subject.program
  var text = "# From {origin(subject.cases, suggestion.variation)}. It catches:\n"
  for id in suggestion.mutants {
    Mutant { address, instruction } = subject.mutants.get(program.code, id)
    text.add("#   line {program.sources[address].line}: {program.show(address, instruction)}\n")
  }

  text
}

pub fn origin(cases: [Case], variation: Variation) -> Text {
  case = cases[variation.case]
  "{tables.shown_name(case.name)}, with input {variation.input + 1} changed "
    + "from {case.inputs.list()[variation.input]} to {variation.value}"
}
