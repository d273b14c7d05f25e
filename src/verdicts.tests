test "each mutant has the last verdict that it was given" (changes: List<(u8, Verdict)>) {
  var verdicts = Verdicts.new(4), model = List.filled(4, Verdict.never_reached)
  for (id, verdict) in changes {
    verdicts.set(id % 4, verdict)
    model[id % 4] = verdict
    expect verdicts.list() == model
  }
}

test "a wrong output is kept exactly, on both sides of 32 bits" {
  word = each(-(1 << 31) - 1, -(1 << 31), (1 << 31) - 1, 1 << 31)
  verdict = Verdict.caught(
    each(0, 1 << 32),
    each(Ending.wrong_output(word, 0), Ending.wrong_output(0, word)),
  )
  var verdicts = Verdicts.new(1)
  verdicts.set(0, verdict)
  expect verdicts.get(0) == verdict
}
