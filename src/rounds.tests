// Starting a round, and how runs are judged from then on.
import calls { Edit, Seen }
import tasks
import server/scenarios { anonymous }
import ../share/gate { Load, load, rule }
import ./exercises
import ./helpers/accounts { invited }
import ./helpers/actions {
  as_seen, load_names, move_to, next_round, set_yard_rules, setup_of, try_rules, versions_of,
}
import ./helpers/fixtures {
  Class, anns_rules, bos_rules, class_with_waiting_loads, formwork, small_exercise,
  small_yard_rules, stud_wall,
}
import ./loads
import ./main { play }
import ./practice
import ./stages
import ./yard_rules

with scenarios

test "a round puts all the waiting loads in play, and a checklist may then be run unchanged, once" {
  play(() => {
    Class { manager, id, ann, bo, cy } = class_with_waiting_loads()
    expect try_rules(ann, id, anns_rules()) fails e and e.message.starts_with("You've just run")
    next_round(manager, id)
    expect load_names(manager, id) == (["Bricks", "Fence", "Ceiling", "Stud wall", "Formwork"], [])

    expect try_rules(cy, id, small_yard_rules()) is none
    expect try_rules(bo, id, bos_rules()) == "Formwork"
    expect try_rules(ann, id, anns_rules()) == "Stud wall"
    expect try_rules(ann, id, anns_rules()) fails e and e.message.starts_with("You've just run")
    expect versions_of(ann, id).map(it => (it.round, it.has_passed()))
      == [(1, false), (1, false), (1, true), (2, false)]

    in_play = copy setup_of(manager, id).loads[3]
    expect manager.send(Server.loads.remove(id, Seen.of(in_play))) fails e
      and e.message.contains("a load in play")
  })
}

test "a load that was revealed in an earlier round still counts as seen" {
  play(() => {
    ((manager, id), ann, bo) = (small_exercise(), invited("ann"), invited("bo"))
    expect try_rules(ann, id, [rule(["wood"], :sort), rule([], :accept)]) == "Ceiling"
    manager.send(Server.loads.add(id, load("Shed", ["wood", "steel"], :sort)))
    next_round(manager, id)
    expect try_rules(ann, id, [rule([], :accept)]) == "Ceiling"
    expect try_rules(bo, id, [rule([], :accept)]) == "Fence"
  })
}

test "a round needs an open exercise, and a waiting load that the yard's rules get right" {
  play(() => {
    (manager, id) = small_exercise(:draft)
    expect next_round(manager, id) fails e and e.message.contains("only in an open exercise")
    move_to(manager, id, :open)
    expect next_round(manager, id) fails e and e.message.starts_with("Add a load")
    manager.send(Server.loads.add(id, load("Shed", ["wood"], :sort)))
    manager.send(Server.loads.add(id, Load { ..formwork(), verdict: :accept }))
    before = setup_of(manager, id)
    expect next_round(manager, id) fails e and e.message.contains("“Formwork”")
    expect setup_of(manager, id) == before

    set_yard_rules(manager, id, none)
    move_to(manager, id, :closed)
    expect next_round(manager, id) fails e and e.message.contains("only in an open exercise")
    move_to(manager, id, :open)
    expect setup_of(manager, id).round == 1
    next_round(manager, id)
    expect setup_of(manager, id).round == 2
  })
}

test "a round isn't started if the loads or the yard's rules have changed since they were seen" {
  play(() => {
    Class { manager, id, .. } = class_with_waiting_loads()
    seen = as_seen(manager, id)
    saved = seen.value.waiting[1]
    match each("add", "edit", "remove", "replace", "clear") {
      "add" => manager.send(Server.loads.add(id, load("Beams", ["steel"], :accept)))
      "edit" => {
        change = Edit.of(saved.load, Load { ..formwork(), features: ["wood"] })
        _ = manager.send(Server.loads.update(id, saved.id, change))
      }
      "remove" => manager.send(Server.loads.remove(id, Seen.of(saved)))
      "replace" => set_yard_rules(manager, id, small_yard_rules() + [rule([], :sort)])
      else => set_yard_rules(manager, id, none)
    }

    expect manager.send(Server.stages.start_round(seen)) fails e and e.code == "changed_elsewhere"
  })
}

test "if two managers start a round as a trainee runs, one starts, and the run is of one round" {
  play(() => {
    simulate(only: [], () => {
      ((manager, id), ann) = (small_exercise(), invited("ann"))
      manager.send(Server.loads.add(id, stud_wall()))
      seen = as_seen(manager, id)
      replies = tasks.map_index(3, i => match i {
        1 => ann.post_call(Server.practice.run(id, anns_rules()))
        else => manager.post_call(Server.stages.start_round(seen))
      })

      expect replies.count(reply => reply.status() == 200) == 2
      expect setup_of(manager, id).round == 2
      version = copy versions_of(ann, id)[0]
      expect version.has_passed() == (version.round == 1)
    })
  })
}

test "a copy, or an unstarted exercise that's put back to draft, has every load in its round 1" {
  play(() => {
    (manager, id) = small_exercise()
    manager.send(Server.loads.add(id, load("Shed", ["wood"], :sort)))
    next_round(manager, id)
    manager.send(Server.loads.add(id, load("Beams", ["steel"], :accept)))
    copy_id = manager.send(Server.exercises.duplicate(id))
    move_to(manager, id, :draft)
    draft_id = each(id, copy_id)
    move_to(manager, draft_id, :open)
    setup = setup_of(manager, draft_id)
    expect setup.round == 1 and setup.loads.map(it => it.round) == [1, 1, 1, 1, 1]
  })
}

test "the 200 runs cover all rounds" {
  play(() => {
    ((manager, id), ann) = (small_exercise(), invited("ann"))
    for count in 0..200 {
      ann.send(Server.practice.run(id, List.filled(count % 2, rule([], :sort))))
    }

    manager.send(Server.loads.add(id, load("Shed", ["wood"], :sort)))
    next_round(manager, id)
    expect try_rules(ann, id, small_yard_rules()) fails e and e.message.contains("all 200 runs")
  })
}

test "only a manager can read, save or clear the yard's rules, or start a round" {
  play(() => {
    Class { manager, id, ann, .. } = class_with_waiting_loads()
    seen = as_seen(manager, id)
    for (outsider, status) in [(ann, 403), (anonymous(), 401)] {
      replies = [
        outsider.post_call(Server.exercises.setup(id)),
        outsider.post_call(Server.yard_rules.set(id, Edit.of(some(small_yard_rules()), some([])))),
        outsider.post_call(Server.yard_rules.set(id, Edit.of(some(small_yard_rules()), none))),
        outsider.post_call(Server.stages.start_round(seen)),
      ]
      expect replies.all(reply => reply.status() == status)
    }

    expect setup_of(manager, id) == seen.value
  })
}
