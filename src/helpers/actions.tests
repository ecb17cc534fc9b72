// What a manager or a trainee does, by the calls that the page would make. A client's `send`
// returns a call's result, or fails as it would on the page, and its `post_call` returns the whole
// reply.
import calls { Edit, Seen }
import server/scenarios { TestClient }
import ../../share/gate { Checklist, Load, Rule }
import ../../share/progress { Version }
import ../exercises { Setup }
import ../features
import ../loads
import ../practice
import ../stages
import ../state { Stage }
import ../yard_rules

// ## A manager reads

pub fn setup_of(manager: TestClient, id: Str) -> Setup { manager.send(Server.exercises.setup(id)) }

// For a call that's refused if the exercise has changed since.
pub fn as_seen(manager: TestClient, id: Str) -> Seen<Setup> { Seen.of(setup_of(manager, id)) }

// Returns the names of a draft's loads or those in play, and of those that are waiting.
pub fn load_names(manager: TestClient, id: Str) -> (List<Text>, List<Text>) {
  setup = setup_of(manager, id)
  (setup.loads.map(it => Text(it.load.name)), setup.waiting.map(it => Text(it.load.name)))
}

pub fn yard_rules_of(manager: TestClient, id: Str) -> Checklist? {
  setup_of(manager, id).yard_rules
}

// ## A manager changes

pub fn move_to(manager: TestClient, id: Str, stage: Stage) {
  manager.send(Server.stages.move(as_seen(manager, id), stage))
}

pub fn next_round(manager: TestClient, id: Str) {
  manager.send(Server.stages.start_round(as_seen(manager, id)))
}

pub fn start_round_with(manager: TestClient, id: Str, added: [Load]) {
  for it in added { manager.send(Server.loads.add(id, it)) }
  next_round(manager, id)
}

pub fn take_back(manager: TestClient, id: Str) {
  manager.send(Server.stages.take_back_round(as_seen(manager, id)))
}

pub fn set_yard_rules(manager: TestClient, id: Str, rules: Checklist?) {
  _ = manager.send(Server.yard_rules.set(id, Edit.of(yard_rules_of(manager, id), rules)))
}

// What can happen to the features of Monday's draft under an open screen. No load has steel.
pub type FeatureChange = nothing | add | rename_used | rename_unused | remove | swap_names

pub fn FeatureChange.make(self, manager: TestClient, id: Str) {
  match self {
    :nothing => {}
    :add => manager.send(Server.features.add(id, "glass"))
    :rename_used => manager.send(Server.features.rename(id, "wood", "timber"))
    :rename_unused => manager.send(Server.features.rename(id, "steel", "iron"))
    :remove => manager.send(Server.features.remove(id, "steel"))
    :swap_names => {
      manager.send(Server.features.rename(id, "wood", "spare"))
      manager.send(Server.features.rename(id, "steel", "wood"))
      manager.send(Server.features.rename(id, "spare", "steel"))
    }
  }
}

// ## A trainee

// Runs a checklist, and returns the name of the load that it reveals.
pub fn try_rules(trainee: TestClient, id: Str, rules: List<Rule>) -> Text? {
  trainee.send(Server.practice.run(id, rules))
  versions_of(trainee, id).last()?.revealed?.name
}

pub fn versions_of(trainee: TestClient, id: Str) -> List<Version> {
  trainee.send(Server.practice.sheet(id)).versions
}
