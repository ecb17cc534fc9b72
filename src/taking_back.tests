// Taking back a round, on the server.
import tasks
import server/scenarios { anonymous }
import ../share/gate { rule }
import ./exercises
import ./helpers/accounts { invited }
import ./helpers/actions {
  as_seen, load_names, move_to, next_round, set_yard_rules, setup_of, start_round_with, take_back,
  try_rules, versions_of,
}
import ./helpers/fixtures {
  anns_rules, formwork, lintels, small_exercise, small_without_yard_rules, stud_wall,
}
import ./loads
import ./main { play }
import ./practice
import ./stages
import ./state

with scenarios

test "taking back a round leaves the exercise as it was before that round started" {
  play(() => {
    ((manager, id), (_, other_id)) = (small_exercise(), small_exercise())
    for it in [id, other_id] {
      start_round_with(manager, it, [stud_wall()])
      manager.send(Server.loads.add(it, lintels()))
      manager.send(Server.loads.add(it, formwork()))
    }

    before = setup_of(manager, id)
    for it in [id, other_id] { next_round(manager, it) }
    expect try_rules(invited("ann"), other_id, []) == "Bricks"
    (stage, other) = (each(state.Stage.open, state.Stage.closed), setup_of(manager, other_id))
    move_to(manager, id, stage)
    take_back(manager, id)
    after = setup_of(manager, id)
    expect after == exercises.Setup { ..before, stage, moves: after.moves }
    expect setup_of(manager, other_id) == other
  })
}

test "round 1 can't be taken back" {
  play(() => {
    (manager, id) = small_exercise(each(state.Stage.all))
    expect take_back(manager, id) fails e and e.message == "Round 1 can't be taken back."
  })
}

test "a round isn't taken back once a trainee has run a checklist in it, whatever came of that" {
  play(() => {
    ((manager, id), ann, bo) = (small_without_yard_rules(), invited("ann"), invited("bo"))
    expect try_rules(ann, id, anns_rules()) is none
    start_round_with(manager, id, [stud_wall()])
    (rules, revealed): (List<gate.Rule>, Text?) = each(
      ([], "Bricks"),
      (anns_rules(), "Stud wall"),
      ([rule(["plaster"], :refuse)] + anns_rules(), none),
    )
    expect try_rules(each(ann, bo), id, rules) == revealed

    // A later round can still go, since nobody has run in that.
    start_round_with(manager, id, [formwork()])
    take_back(manager, id)
    before = setup_of(manager, id)
    expect take_back(manager, id) fails e
      and e.message.starts_with("A trainee has run a checklist in round 2")
    expect setup_of(manager, id) == before
  })
}

test "a round isn't taken back if the exercise has changed since it was seen" {
  play(() => {
    (manager, id) = small_exercise()
    start_round_with(manager, id, [stud_wall()])
    seen = as_seen(manager, id)
    match each("add", "clear", "close", "start", "start again") {
      "add" => manager.send(Server.loads.add(id, lintels()))
      "clear" => set_yard_rules(manager, id, none)
      "close" => move_to(manager, id, :closed)
      "start" => start_round_with(manager, id, [lintels()])
      else => {
        take_back(manager, id)
        next_round(manager, id)
      }
    }

    expect manager.send(Server.stages.take_back_round(seen)) fails e
      and e.code == "changed_elsewhere"
  })
}

test "a late start doesn't bring back a round that was taken back" {
  play(() => {
    (manager, id) = small_without_yard_rules()
    manager.send(Server.loads.add(id, stud_wall()))
    seen = as_seen(manager, id)
    next_round(manager, id)
    take_back(manager, id)
    expect manager.send(Server.stages.start_round(seen)) fails e and e.code == "changed_elsewhere"
  })
}

test "if two managers take back a round as a trainee runs, it goes once, or stays with the run" {
  play(() => {
    simulate(only: [], () => {
      ((manager, id), ann) = (small_without_yard_rules(), invited("ann"))
      start_round_with(manager, id, [lintels()])
      start_round_with(manager, id, [stud_wall()])
      (seen, runner) = (as_seen(manager, id), each(0..3))
      replies = tasks.map_index(3, i => if i == runner {
        ann.post_call(Server.practice.run(id, anns_rules()))
      } else {
        manager.post_call(Server.stages.take_back_round(seen))
      })

      (round, version) = (setup_of(manager, id).round, copy versions_of(ann, id)[0])
      accepted = replies.count(reply => reply.status() == 200)
      expect version.round == round
      expect (round, accepted, version.has_passed()) is ((2, 2, true) | (3, 1, false))
    })
  })
}

test "only a manager can take back a round" {
  play(() => {
    (manager, id) = small_without_yard_rules()
    start_round_with(manager, id, [lintels()])
    seen = as_seen(manager, id)
    for (outsider, status) in [(invited("ann"), 403), (anonymous(), 401)] {
      expect outsider.post_call(Server.stages.take_back_round(seen)).status() == status
    }

    expect setup_of(manager, id).round == 2
    expect load_names(manager, id) == (["Bricks", "Fence", "Ceiling", "Lintels"], [])
  })
}
