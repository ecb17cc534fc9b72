// An exercise that a manager can start from. Its verdicts are made up, and aren't any real yard's.
import ../share/gate { Checklist, Condition, Features, Load, LoadName, Reason, Rule, Verdict }
import ./state { Details, Exercise }

pub fn exercise() -> Exercise {
  Exercise {
    details: Details {
      title: "First week on the gate",
      briefing: "We crush concrete and brick into clean aggregate. Accept a load if it can go straight to the crusher, send it to be sorted if it needs work first, and refuse it if it shouldn't come in at all.",
    },
    features: [wood, plaster, steel, slabs, water, asbestos, no_papers],
  }
}

const wood = "wood"
const plaster = "plaster"
const steel = "steel"
const slabs = "big slabs"
const water = "standing water"
const asbestos = "suspected asbestos"
const no_papers = "missing paperwork"

pub fn loads() -> List<Load> {
  [
    load("Garden wall", [], :accept, "Clean brick is just what the crusher wants."),
    load("Loft conversion", [wood], :sort, "Timber has to be picked out first."),
    load("Broken lintels", [steel], :accept, "The magnet pulls rebar out after crushing."),
    load("Unmarked tipper", [no_papers], :refuse, "We can't take waste with no transfer note."),
    load("Bathroom refit", [plaster], :sort, "Dry board lifts out whole."),
    load("Old driveway", [slabs], :accept, "Plain slabs snap in the jaws."),
    load("Garage roof", [asbestos], :refuse, "It needs a licensed site. Don't let it tip."),
    load("Footings after rain", [water], :accept, "Water does no harm to concrete."),
    load("Car park deck", [steel, slabs], :sort, "Big reinforced slabs jam the jaws."),
    load("Skip left open", [plaster, water], :refuse, "Wet plaster can't be picked out."),
    load("Stud walls", [wood, plaster], :sort, "Both come out on the picking line."),
    load("Concrete formwork", [wood, steel], :sort, "The steel is fine, but the boards aren't."),
    load("Farm shed", [wood, steel, asbestos], :refuse, "Nobody picks through asbestos."),
    load("Flooded cellar", [wood, plaster, water], :refuse, "The plaster has turned to slurry."),
    load("Canal coping", [steel, water], :accept, "It's small enough for the jaws and the magnet."),
    load("Weekend clearance", [wood, no_papers], :refuse, "Sorting doesn't replace the note."),
    load("Rotten decking", [wood, water], :sort, "Wet timber still lifts out."),
    load("Bridge beams", [steel, slabs, no_papers], :refuse, "A big job still needs its note."),
  ]
}

fn load(name: LoadName, features: Features, verdict: Verdict, reason: Reason) -> Load {
  Load { name, features, verdict, reason }
}

pub fn yard_rules() -> Checklist {
  [
    rule([asbestos], :refuse),
    rule([no_papers], :refuse),
    rule([plaster, water], :refuse),
    rule([wood], :sort),
    rule([plaster], :sort),
    rule([steel, slabs], :sort),
    rule([], :accept),
  ]
}

fn rule(features: Features, verdict: Verdict) -> Rule {
  Rule { conditions: features.map(feature => Condition { feature, is_present: true }), verdict }
}
