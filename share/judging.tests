import ./gate { load, rule }

fn yard() -> List<Load> {
  [
    load("Bricks", [], :accept),
    load("Fence", ["wood"], :sort),
    load("Ceiling", ["plaster"], :refuse),
    load("Stud wall", ["wood", "plaster"], :refuse),
  ]
}

fn revealed(rules: [Rule], seen: [Str] = []) -> Text? {
  load_to_reveal(rules, yard(), yard().filter(it => seen.has(it.name)))?.name
}

test "a checklist that gets every load right reveals nothing" {
  expect revealed([rule(["plaster"], :refuse), rule(["wood"], :sort), rule([], :accept)]) is none
}

test "a wrongly accepted load comes ahead of an earlier mistake, even one that's been seen" {
  expect revealed([rule(["plaster"], :accept)]) == "Ceiling"
  expect revealed([rule(["plaster"], :accept)], seen: ["Bricks", "Fence"]) == "Ceiling"
}

test "accepting a load that should be sorted is wrongly accepting it" {
  expect revealed([rule(["wood", "no plaster"], :accept)]) == "Fence"
}

test "among equal mistakes, one that's been seen comes first, and then the oldest" {
  expect revealed([rule([], :accept)]) == "Fence"
  expect revealed([rule([], :accept)], seen: ["Stud wall"]) == "Stud wall"
  expect revealed([]) == "Bricks"
  expect revealed([], seen: ["Fence", "Ceiling"]) == "Fence"
}
