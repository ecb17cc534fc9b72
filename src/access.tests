import calls { Edit, Seen }
import server/access_test { Customer }
import server/request_search
import server/scenarios { TestClient, anonymous, served_routes }
import server/two_worlds
import ../share/gate { load, rule }
import ./exercises
import ./helpers/accounts { id_of, invited, signed_in }
import ./helpers/actions {
  as_seen, move_to, next_round, set_yard_rules, setup_of, take_back, try_rules,
}
import ./helpers/fixtures { monday_exercise, monday_solution }
import ./home
import ./loads
import ./main { play }
import ./people
import ./practice
import ./stages

// This fails if a user can see or change what's another's, or use what's only for staff. It finds
// each export by itself.
test "each route keeps users apart" with scenarios {
  set_time_limit(5m)
  access_test.run(play_with_exercise, set_up_users, [
    :shared("/_calls/account/join"),
    :shared("/_calls/reset/*"),
    :shared_input("/_calls/practice/*", "id"),  // Every trainee may practice on an open exercise.
  ])
}

// A new export has to be listed here on purpose. If a trainee can call it and it reads loads or
// versions, give it a claim in secrecy.stet too.
test "visitors and trainees are let into just these exports" with scenarios {
  play(() => {
    for_anyone: List<Text> = [
      "account/join", "account/sign_in", "reset/send_link", "reset/set_password",
    ]
    for_trainees: List<Text> = [
      "account/change_password", "account/is_admin", "account/is_manager", "account/my_name",
      "home/cards", "practice/run", "practice/sheet",
    ]
    expect exports_open_to(anonymous()) == for_anyone
    expect exports_open_to(invited("ann")) == (for_anyone + for_trainees).sorted()
  })
}

// The library's own calls, such as /_calls/live, have no file in their path.
fn exports_open_to(client: TestClient) -> List<Text> {
  names =
    served_routes().filter_map(((_, path)) => path.strip_prefix("/_calls/").map(it => Text(it)))
  exports = names.filter(name => name.has('/'))
  exports.filter(name => client.post("/_calls/{name}", "\{}").status() is not (401 | 403)).sorted()
}

// The first test lets a `:shared` route send anything. Those that follow each play a scene twice,
// changing only a secret, and fail if any route then sends an outsider something different.
test "only staff can tell what a member's email address is" with scenarios {
  set_time_limit(5m)
  two_worlds.run(play, worlds => {
    (admin, bo) = (signed_in("admin"), invited("bo"))
    _ = worlds.secretly_either(
      owner: admin,
      outsiders: [bo, anonymous()],
      () => admin.post_call(Server.people.invite("Ann", "ann@example.com", :trainee)),
      () => admin.post_call(Server.people.invite("Ann", "amy@example.com", :trainee)),
    )
  })
}

test "a trainee can't tell what's in a load that hasn't been revealed to them" with scenarios {
  set_time_limit(5m)
  two_worlds.run(play, worlds => {
    ((manager, id), ann) = (monday_exercise(:draft), invited("ann"))

    // Ann's first mistakes come earlier in the list, so this one stays hidden.
    _ = worlds.secretly_either(
      owner: manager,
      outsiders: [copy ann, anonymous()],
      () => manager.post_call(Server.loads.add(id, load("Beams", ["steel"], :sort))),
      () => manager.post_call(Server.loads.add(id, load("Barn", ["steel", "wood"], :refuse))),
    )

    guess_at_a_load(manager, ann, id)
    move_to(manager, id, :open)
    expect try_rules(ann, id, [rule([], :accept)]) == "Fence"
  })
}

test "a trainee can't tell how many loads there are, or how many they got wrong" with scenarios {
  set_time_limit(5m)
  two_worlds.run(play, worlds => {
    ((manager, id), ann) = (monday_exercise(:draft), invited("ann"))

    // Each of Ann's checklists that fails gets some of these wrong, and some right.
    _ = worlds.secretly(owner: manager, outsiders: [copy ann, anonymous()], () => {
      _ = manager.post_call(Server.loads.add(id, load("Beams", ["steel"], :accept)))
      _ = manager.post_call(Server.loads.add(id, load("Barn", ["steel", "wood"], :sort)))
      manager.post_call(Server.loads.add(id, load("Lath", ["steel", "plaster"], :refuse)))
    })

    guess_at_a_load(manager, ann, id)
    move_to(manager, id, :open)
    expect try_rules(ann, id, []) == "Bricks"
    expect try_rules(ann, id, []) fails e and e.kind is :invalid
    expect try_rules(ann, id, [rule(["glass"], :sort)]) fails e and e.kind is :invalid
    expect try_rules(ann, id, [rule([], :accept)]) == "Fence"
    expect try_rules(ann, id, monday_solution()) is none
  })
}

test "a trainee can't tell that there's a draft" with scenarios {
  set_time_limit(5m)
  two_worlds.run(play, worlds => {
    ((manager, id), ann) = (monday_exercise(), invited("ann"))
    created = worlds.secretly(
      owner: manager,
      outsiders: [copy ann, anonymous()],
      () => manager.post_call(Server.exercises.create_sample()),
    )

    guess_at_a_load(manager, ann, id)
    expect try_rules(ann, created.text_at(""), []) fails e and e.kind is :not_found
  })
}

test "a trainee can't tell what another has run, or was shown" with scenarios {
  set_time_limit(5m)
  two_worlds.run(play, worlds => {
    ((_, id), ann, bo) = (monday_exercise(), invited("ann"), invited("bo"))
    (_, second_id) = monday_exercise()
    expect try_rules(bo, id, []) == "Bricks"

    // Ann is shown loads that Bo never is, passes, and starts an exercise that he hasn't.
    _ = worlds.secretly(owner: ann, outsiders: [copy bo, anonymous()], () => {
      _ = ann.post_call(Server.practice.run(second_id, []))
      _ = ann.post_call(Server.practice.run(id, [rule(["missing paperwork"], :accept)]))
      _ = ann.post_call(Server.practice.run(id, monday_solution()))
      ann.post_call(Server.practice.run(id, [rule(["plaster"], :accept)]))
    })

    expect try_rules(bo, id, [rule([], :accept)]) == "Fence"
    expect try_rules(bo, id, monday_solution()) is none
  })
}

test "a trainee can't tell that there are yard's rules, or a waiting load" with scenarios {
  set_time_limit(5m)
  two_worlds.run(play, worlds => {
    ((manager, id), ann) = (monday_exercise(), invited("ann"))

    // Ann's pass has gaps, and gets this load wrong.
    _ = worlds.secretly(owner: manager, outsiders: [copy ann, anonymous()], () => {
      set_yard_rules(manager, id, monday_solution()[..3] + [rule(["no steel"], :accept)])
      manager.post_call(Server.loads.add(id, load("Beams", ["steel"], :refuse)))
    })

    expect try_rules(ann, id, [rule(["steel"], :accept)]) == "Bricks"
    expect try_rules(ann, id, monday_solution()) is none
    expect try_rules(ann, id, monday_solution()) fails e and e.kind is :invalid
    guess_at_a_load(manager, ann, id)
  })
}

test "a new round doesn't tell a trainee what it added, or how much" with scenarios {
  set_time_limit(5m)
  two_worlds.run(play, worlds => {
    ((manager, id), ann) = (monday_exercise(), invited("ann"))
    expect try_rules(ann, id, monday_solution()) is none
    manager.send(Server.loads.add(id, load("Beams", ["steel"], :sort)))
    _ = worlds.secretly(
      owner: manager,
      outsiders: [copy ann, anonymous()],
      () => manager.post_call(Server.loads.add(id, load("Barn", ["steel", "wood"], :refuse))),
    )

    next_round(manager, id)
    expect try_rules(ann, id, monday_solution()) == "Beams"
    guess_at_a_load(manager, ann, id)
  })
}

test "a round that's taken back doesn't tell a trainee what it had added" with scenarios {
  set_time_limit(5m)
  two_worlds.run(play, worlds => {
    ((manager, id), ann) = (monday_exercise(), invited("ann"))
    manager.send(Server.loads.add(id, load("Beams", ["steel"], :sort)))
    _ = worlds.secretly(
      owner: manager,
      outsiders: [copy ann, anonymous()],
      () => manager.post_call(Server.loads.add(id, load("Barn", ["steel", "wood"], :accept))),
    )

    next_round(manager, id)
    take_back(manager, id)
    expect try_rules(ann, id, monday_solution()) is none
    guess_at_a_load(manager, ann, id)
  })
}

// An edit or a decision names what it was made on, so it could confirm a guess. two_worlds can't
// make one up.
fn guess_at_a_load(manager: TestClient, trainee: TestClient, id: Str) {
  load_id = copy setup_of(manager, id).loads[0].id
  guess = Edit.of(load("Beams", ["steel"], :sort), load("Beams", ["steel"], :accept))
  for outsider in [copy trainee, anonymous()] {
    expect outsider.send(Server.loads.update(id, load_id, guess)) fails e
      and e.kind is (:forbidden | :signed_out)
    expect outsider.send(Server.stages.start_round(as_seen(manager, id))) fails e
      and e.kind is (:forbidden | :signed_out)
    expect outsider.send(Server.stages.take_back_round(as_seen(manager, id))) fails e
      and e.kind is (:forbidden | :signed_out)
  }
}

test "no request panics or breaks a rule" (seed: request_search.Seed) with scenarios {
  set_time_limit(5m)
  request_search.run(play_with_exercise, seed, set_up_users, requests: 300)
}

// Both users work on the same exercise, as trainees at one yard do.
fn play_with_exercise(scene: fn()) {
  play(() => {
    _ = monday_exercise()
    scene()
  })
}

// List what a lower role may use after `except`, so that a route that's added later is refused too.
const only_for_admins = """
  /_calls/people/* except /_calls/people/list /_calls/people/invite /_calls/people/withdraw
  /_calls/people/set_disabled
  """

// This is called for each of two users, on one server. If the test can't make an export work, it
// prints a line to add here, and a release waits for that.
fn set_up_users(name: Str) -> Customer {
  (user, signed_out, admin) = (invited(name), invited("old-{name}"), signed_in("admin"))
  expect signed_out.post("/_calls/sign_out", "").status() == 204
  (clerk, leaver) = (invited("clerk-{name}", :manager), invited("left-{name}", :manager))
  leaver_id = id_of(admin, "left-{name}")
  promote_someone(admin, "new-{name}")
  id = copy user.send(Server.home.cards())[0].id
  move_to(admin, id, :closed)
  move_to(admin, id, :open)
  user.send(Server.practice.run(id, monday_solution()))
  edit_a_copy(admin, id, name)
  Customer {
    people: [user],
    staff: [copy admin, copy clerk],  // They may see every user's data.
    staff_only: [
      "/_calls/people/*", "/_calls/exercises/*", "/_calls/features/*", "/_calls/loads/*",
      "/_calls/stages/*", "/_calls/results/*", "/_calls/yard_rules/*",
    ],
    refused: [(signed_out, "/_calls/account/my_name"), (clerk, only_for_admins)],
    leavers: [(leaver, admin.new_call(Server.people.set_disabled(leaver_id, true)))],
  }
}

// Gives the searches a draft to work on, and calls that they can copy.
fn edit_a_copy(manager: TestClient, original_id: Str, name: Str) {
  id = manager.send(Server.exercises.duplicate(original_id))
  saved = setup_of(manager, id).loads
  change = Edit.of(saved[0].load, load("Bricks for {name}", [], :accept))
  _ = manager.send(Server.loads.update(id, saved[0].id, change))
  manager.send(Server.loads.remove(id, Seen.of(saved[1])))
  set_yard_rules(manager, id, monday_solution())
  move_to(manager, id, :open)
  manager.send(Server.loads.add(id, load("Shed for {name}", ["wood"], :sort)))
  next_round(manager, id)
  take_back(manager, id)
  next_round(manager, id)
  move_to(manager, id, :draft)
}

// Gives the searches a change of role to copy, for someone on whom no other check depends.
fn promote_someone(admin: TestClient, name: Str) {
  _ = invited(name)
  admin.send(Server.people.set_role(id_of(admin, name), :manager))
}
