// The exercises, loads and checklists that scenes start from.
import server/scenarios { TestClient }
import ../../share/gate { Checklist, Load, Rule, load, rule }
import ../exercises
import ../features
import ../loads
import ../state { Details, Stage }
import ./accounts { invited, signed_in }
import ./actions { move_to, set_yard_rules, try_rules }

// A draft has to be opened before it can be closed.
fn bring_to(manager: TestClient, id: Str, stage: Stage) {
  if stage == :closed { move_to(manager, id, :open) }
  move_to(manager, id, stage)
}

// ## Loads

pub fn stud_wall() -> Load { load("Stud wall", ["wood", "plaster"], :refuse) }

pub fn formwork() -> Load { load("Formwork", ["wood", "steel"], :sort) }

pub fn lintels() -> Load { load("Lintels", ["steel"], :accept) }

// ## The exercise Small

// Returns a manager, and the id of an exercise with wood, plaster and steel, three loads, and the
// yard's rules below.
pub fn small_exercise(stage: Stage = :open) -> (TestClient, Text) {
  manager = signed_in("admin")
  id = manager.send(Server.exercises.create(Details { title: "Small" }))
  manager.send(Server.features.remove(id, "missing paperwork"))
  manager.send(Server.loads.add(id, load("Bricks", [], :accept)))
  manager.send(Server.loads.add(id, load("Fence", ["wood"], :sort)))
  manager.send(Server.loads.add(id, load("Ceiling", ["plaster"], :refuse)))
  set_yard_rules(manager, id, small_yard_rules())
  bring_to(manager, id, stage)
  (manager, id)
}

pub fn small_without_yard_rules() -> (TestClient, Text) {
  (manager, id) = small_exercise()
  set_yard_rules(manager, id, none)
  (manager, id)
}

pub fn small_yard_rules() -> Checklist {
  [rule(["plaster"], :refuse), rule(["wood"], :sort), rule([], :accept)]
}

// This passes Small, but sorts a load that has both wood and plaster.
pub fn anns_rules() -> Checklist {
  [rule(["wood"], :sort), rule(["plaster"], :refuse), rule([], :accept)]
}

// This passes it too, and also gets loads with steel wrong.
pub fn bos_rules() -> Checklist {
  [rule(["wood", "steel"], :accept), rule(["steel"], :refuse)] + anns_rules()
}

pub data Class { manager: TestClient, id: Text, ann: TestClient, bo: TestClient, cy: TestClient }

// All three trainees have passed Small. Ann needed two examples, and only Cy's pass has no gaps.
pub fn class_that_passed() -> Class {
  ((manager, id), ann, bo, cy) = (small_exercise(), invited("ann"), invited("bo"), invited("cy"))
  expect try_rules(ann, id, [rule([], :accept)]) == "Fence"
  expect try_rules(ann, id, [rule(["wood"], :sort), rule([], :accept)]) == "Ceiling"
  expect try_rules(ann, id, anns_rules()) is none
  expect try_rules(bo, id, bos_rules()) is none
  expect try_rules(cy, id, small_yard_rules()) is none
  Class { manager, id, ann, bo, cy }
}

// The same, with two loads waiting. Ann's pass gets the first wrong, and Bo's gets both wrong.
pub fn class_with_waiting_loads() -> Class {
  class = class_that_passed()
  class.manager.send(Server.loads.add(class.id, stud_wall()))
  class.manager.send(Server.loads.add(class.id, formwork()))
  class
}

// ## The exercise Monday's loads

// Returns a manager, and the id of a draft that has the usual four features, and no loads yet.
pub fn empty_draft() -> (TestClient, Text) {
  manager = signed_in("admin")
  id = manager.send(Server.exercises.create(Details { title: "Monday's loads" }))
  (manager, id)
}

// The same with five loads, and no yard's rules.
pub fn monday_exercise(stage: Stage = :open) -> (TestClient, Text) {
  (manager, id) = empty_draft()
  for it in [
    load("Bricks", [], :accept),
    load("Fence", ["wood"], :sort),
    Load { ..load("Ceiling", ["plaster"], :refuse), reason: "Gypsum spoils the batch." },
    stud_wall(),
    load("Stray skip", ["missing paperwork"], :refuse),
  ] {
    manager.send(Server.loads.add(id, it))
  }

  bring_to(manager, id, stage)
  (manager, id)
}

// The shortest checklist that passes it.
pub fn monday_solution() -> List<Rule> {
  [
    rule(["plaster"], :refuse),
    rule(["missing paperwork"], :refuse),
    rule(["wood"], :sort),
    rule([], :accept),
  ]
}

// ## The sample

pub fn sample_yard_rules() -> Checklist {
  [
    rule(["suspected asbestos"], :refuse),
    rule(["missing paperwork"], :refuse),
    rule(["plaster", "standing water"], :refuse),
    rule(["wood"], :sort),
    rule(["plaster"], :sort),
    rule(["steel", "big slabs"], :sort),
    rule([], :accept),
  ]
}
