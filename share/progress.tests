import ./gate { load, rule }

// A version with this many rules, which revealed the load with that name.
fn version(size: Size, revealed: Str?, round: Int = 1) -> Version {
  Version {
    rules: List.filled(size, rule([], :accept)),
    revealed: revealed.map(name => load(name, [], :refuse)),
    run_at: Moment.epoch(),
    round,
  }
}

test "someone who has run nothing hasn't started" {
  expect standing([], 1)
    == Standing { status: :not_started, versions: 0, examples: 0, shortest: none }
}

test "a load that's revealed twice is one example" {
  versions = [version(1, "Fence"), version(2, "Shed"), version(2, "Fence")]
  expect revealed_loads(versions).map(it => it.name) == ["Fence", "Shed"]
  expect standing(versions, 1)
    == Standing { status: :working, versions: 3, examples: 2, shortest: none }
}

test "looking for a shorter checklist costs neither the pass nor any examples" {
  versions = [
    version(1, "Fence"), version(5, none), version(4, none), version(6, none), version(2, "Shed"),
  ]
  expect standing(versions, 1)
    == Standing { status: :passed, versions: 5, examples: 1, shortest: 4 }
}

test "a new round counts every load that's been revealed, and only its own passes" {
  versions = [
    version(1, "Fence"), version(2, none), version(1, "Shed"), version(3, none, round: 2),
    version(3, "Barn", round: 4), version(5, none, round: 4), version(1, "Hut", round: 4),
  ]
  expect standing(versions[..4], 2)
    == Standing { status: :passed, versions: 4, examples: 2, shortest: 3 }
  expect standing(versions[..5], 4)
    == Standing { status: :working, versions: 5, examples: 3, shortest: none, passed_earlier: 2 }
  expect standing(versions, 4)
    == Standing { status: :passed, versions: 7, examples: 3, shortest: 5 }
}
