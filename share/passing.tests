import ./gate { load }

test "an exercise can't be passed if two loads contradict, or one has a feature it lacks" {
  (shed, hut) = (load("Shed", ["wood", "steel"], :sort), load("Hut", ["steel", "wood"], :refuse))
  expect can_be_passed(["wood", "steel"], [copy shed, load("Fence", ["wood"], :refuse)])
  expect not can_be_passed(["wood"], [copy shed])
  expect not can_be_passed(["wood", "steel"], [shed, hut])
}
