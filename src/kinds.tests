test "a kind takes the steps that it's named for" {
  for kind in Kind.all {
    expect steps_of(kind).map(step => step.name).join("_") == kind.name
  }
}

test "a pair is made from the first step of each kind" {
  expect Kind.add.before(:load) == :add_load
  expect Kind.add_sub.before(:load_store) == :add_load
  expect Kind.add_load.before(:slow) == :add
  expect Kind.jump.before(:add) == :jump
}
