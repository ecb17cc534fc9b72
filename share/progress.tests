import ./gate { load, rule }

// A version with this many rules, which revealed the load with that name.
fn version(size: Size, revealed: Str?) -> Version {
  Version {
    rules: List.filled(size, rule([], :accept)),
    revealed: revealed.map(name => load(name, [], :refuse)),
    run_at: Moment.epoch(),
  }
}

test "someone who has run nothing hasn't started" {
  expect standing([]) == Standing { status: :not_started, versions: 0, examples: 0, shortest: none }
}

test "a load that's revealed twice is one example" {
  versions = [version(1, "Fence"), version(2, "Shed"), version(2, "Fence")]
  expect examples(versions).map(it => it.name) == ["Fence", "Shed"]
  expect standing(versions)
    == Standing { status: :working, versions: 3, examples: 2, shortest: none }
}

test "looking for a shorter checklist costs neither the pass nor any examples" {
  versions = [
    version(1, "Fence"), version(5, none), version(4, none), version(6, none), version(2, "Shed"),
  ]
  expect standing(versions) == Standing { status: :passed, versions: 5, examples: 1, shortest: 4 }
}
