import tasks
import server/scenarios { kill, start }
import ../share/gate { rule }
import ./exercises
import ./features
import ./helpers/accounts { invited }
import ./helpers/actions { move_to, set_yard_rules, try_rules, yard_rules_of }
import ./helpers/fixtures { empty_draft, sample_yard_rules, small_exercise, small_yard_rules }
import ./main { play }

with scenarios

test "a manager replaces and clears the yard's rules at any stage, and they outlast a restart" {
  play(() => {
    (manager, id) = small_exercise(each(state.Stage.all))
    longer = [rule(["steel"], :sort)] + small_yard_rules()
    set_yard_rules(manager, id, longer)
    kill()
    start([])
    expect yard_rules_of(manager, id) == longer
    set_yard_rules(manager, id, none)
    expect yard_rules_of(manager, id) is none
  })
}

test "once it's opened, rules that get a load wrong are refused, and the old ones stay" {
  play(() => {
    (manager, id) = small_exercise(each(:open, :closed))
    expect set_yard_rules(manager, id, [rule(["wood"], :sort), rule([], :accept)]) fails e
      and e.message.starts_with(
        "The yard's rules would accept “Ceiling”, but its verdict is refuse."
      )
    expect set_yard_rules(manager, id, []) fails e and e.message.contains("“Bricks”")
    expect yard_rules_of(manager, id) == small_yard_rules()
  })
}

test "a draft's rules may get a load wrong, but then it can't be opened" {
  play(() => {
    (manager, id) = small_exercise(:draft)
    set_yard_rules(manager, id, [])
    expect yard_rules_of(manager, id)?.size == 0
    expect move_to(manager, id, :open) fails e and e.message.contains("“Bricks”")
    set_yard_rules(manager, id, none)
    move_to(manager, id, :open)
  })
}

test "the yard's rules have a trainee's limits" {
  play(() => {
    (manager, id) = empty_draft()
    expect set_yard_rules(manager, id, [rule(["glass"], :sort)]) fails e
      and e.message.contains("“glass”")
    expect set_yard_rules(manager, id, [rule(["wood", "no wood"], :sort)]) fails e
      and e.message == "Rule 1 asks about the same feature twice."
    set_yard_rules(manager, id, List.filled(60, rule([], :sort)))
  })
}

test "the yard's rules judge no run" {
  play(() => {
    ((_, id), ann) = (small_exercise(), invited("ann"))
    expect try_rules(ann, id, [rule(["steel"], :refuse)] + small_yard_rules()) is none
  })
}

test "a feature is renamed in the yard's rules, and isn't removed while they ask about it" {
  play(() => {
    (manager, id) = small_exercise(:draft)
    prefix = each("", "no ")
    set_yard_rules(manager, id, [rule(["wood", "{prefix}steel"], :sort), rule([], :accept)])
    manager.send(Server.features.rename(id, "steel", "rebar"))
    expect yard_rules_of(manager, id) == [rule(["wood", "{prefix}rebar"], :sort), rule([], :accept)]
    expect manager.send(Server.features.remove(id, "rebar")) fails e
      and e.message == "The yard's rules ask about “rebar”. Take it out of them first."

    set_yard_rules(manager, id, none)
    manager.send(Server.features.rename(id, "rebar", "iron"))
    manager.send(Server.features.remove(id, "iron"))
    expect yard_rules_of(manager, id) is none
  })
}

test "a copy has yard's rules of its own, which start as the original's" {
  play(() => {
    (manager, id) = small_exercise()
    copy_id = manager.send(Server.exercises.duplicate(id))
    expect yard_rules_of(manager, copy_id) == small_yard_rules()
    set_yard_rules(manager, copy_id, none)
    expect yard_rules_of(manager, id) == small_yard_rules()
  })
}

test "the sample comes with yard's rules, and a new exercise with none" {
  play(() => {
    (manager, id) = empty_draft()
    expect yard_rules_of(manager, id) is none
    expect yard_rules_of(manager, manager.send(Server.exercises.create_sample()))
      == sample_yard_rules()
  })
}

test "of three managers who replace or clear the same rules at once, one does" {
  play(() => {
    simulate(only: [], () => {
      (manager, id) = small_exercise(:draft)
      wanted: List<Checklist?> = [none, some([]), some([rule([], :sort)])]
      replies = tasks.map_index(3, i => {
        manager.post_call(Server.yard_rules.set(id, Edit.of(some(small_yard_rules()), wanted[i])))
      })

      expect replies.count(reply => reply.status() == 200) == 1
      expect replies.find_where(reply => reply.status() == 200)
        == wanted.find(yard_rules_of(manager, id))
    })
  })
}
