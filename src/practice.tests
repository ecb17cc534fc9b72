import tasks
import server/scenarios { anonymous, kill, start }
import ../share/gate { rule }
import ./helpers/accounts { invited }
import ./helpers/actions { as_seen, move_to, try_rules, versions_of }
import ./helpers/fixtures { monday_exercise, monday_solution }
import ./main { play }
import ./stages

with scenarios

test "each run reveals one mistake, with wrongly accepted loads first, until the list passes" {
  play(() => {
    ((_, id), ann) = (monday_exercise(), invited("ann"))
    expect try_rules(ann, id, [rule(["plaster"], :accept)]) == "Ceiling"
    expect try_rules(ann, id, []) == "Bricks"
    expect try_rules(ann, id, [rule(["no plaster"], :accept)]) == "Fence"
    expect try_rules(ann, id, [rule(["wood"], :sort), rule(["no plaster"], :accept)])
      == "Stray skip"
    expect try_rules(ann, id, monday_solution()) is none
    expect versions_of(ann, id).size == 5
  })
}

test "a load that a trainee has seen comes up again before a new one, but only for them" {
  play(() => {
    ((_, id), ann, bo) = (monday_exercise(), invited("ann"), invited("bo"))
    expect try_rules(ann, id, [rule(["plaster"], :accept)]) == "Ceiling"
    expect try_rules(ann, id, [rule([], :accept)]) == "Ceiling"
    expect try_rules(bo, id, [rule([], :accept)]) == "Fence"
    expect versions_of(bo, id).size == 1
  })
}

test "a checklist that's unchanged or makes no sense is refused, and isn't a version" {
  play(() => {
    ((_, id), ann) = (monday_exercise(), invited("ann"))
    _ = try_rules(ann, id, [])
    expect try_rules(ann, id, []) fails e
      and e.message == "You've just run this checklist, as version 1. Change something first."
    expect try_rules(ann, id, [rule(["glass"], :sort)]) fails e and e.message.contains("“glass”")
    expect try_rules(ann, id, [rule([], :sort), rule(["wood", "no wood"], :sort)]) fails e
      and e.message == "Rule 2 asks about the same feature twice."
    expect versions_of(ann, id).size == 1
  })
}

test "a draft is hidden, and a closed exercise can be read but not run" {
  play(() => {
    ((manager, id), ann) = (monday_exercise(:draft), invited("ann"))
    expect versions_of(ann, id) fails e and e.kind is :not_found
    expect try_rules(ann, id, []) fails e and e.kind is :not_found

    move_to(manager, id, :open)
    _ = try_rules(ann, id, [])
    move_to(manager, id, :closed)
    expect try_rules(ann, id, monday_solution()) fails e
      and e.message == "The manager has closed this exercise."
    expect versions_of(ann, id).size == 1
  })
}

test "neither a manager nor a visitor can run a checklist" {
  play(() => {
    (manager, id) = monday_exercise()
    expect try_rules(manager, id, []) fails e and e.kind is :forbidden
    expect try_rules(anonymous(), id, []) fails e and e.kind is :signed_out
  })
}

test "a trainee has up to 200 runs" {
  play(() => {
    ((_, id), ann) = (monday_exercise(), invited("ann"))
    for count in 0..200 {
      ann.send(Server.practice.run(id, List.filled(count % 2, rule([], :sort))))
    }

    expect try_rules(ann, id, monday_solution()) fails e and e.message.contains("all 200 runs")
  })
}

test "runs from several devices at once each become a version" {
  play(() => {
    simulate(only: [], () => {
      ((_, id), ann, bo) = (monday_exercise(), invited("ann"), invited("bo"))
      devices = [copy ann, copy ann, copy ann, copy bo]
      replies = tasks.map_index(4, i => {
        devices[i].post_call(Server.practice.run(id, List.filled(i, rule([], :sort))))
      })

      expect replies.all(reply => reply.status() == 200)
      expect versions_of(ann, id).map(it => it.rules.size).sorted() == [0, 1, 2]
      expect versions_of(bo, id).map(it => it.rules.size) == [3]
    })
  })
}

test "if a first run races with going back to a draft, just one of them works" {
  play(() => {
    simulate(only: [], () => {
      ((manager, id), ann) = (monday_exercise(), invited("ann"))
      seen = as_seen(manager, id)
      replies = tasks.map_index(2, i => match i {
        0 => manager.post_call(Server.stages.move(seen, :draft))
        else => ann.post_call(Server.practice.run(id, []))
      })

      expect replies.count(reply => reply.status() == 200) == 1
      expect replies.all(reply => reply.status() < 500)
    })
  })
}

test "a run is saved once, even if the server crashes or its disk fails, and outlasts a restart" {
  play(() => {
    ((_, id), ann) = (monday_exercise(), invited("ann"))
    same_call = ann.with_header("idempotency-key", "first-run")
    _ = simulate(() => same_call.post_call(Server.practice.run(id, [])))
    same_call.send(Server.practice.run(id, []))
    kill()
    start([])
    expect versions_of(ann, id).map(it => it.revealed?.name) == [some("Bricks")]
  })
}
