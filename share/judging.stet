// Compares a checklist with the manager's verdicts, and picks the load to reveal.
import ./gate { Load, Rule, decide }

pub type Outcome = right | wrongly_accepted | other_mistake

pub fn outcome(rules: [Rule], load: Load) -> Outcome {
  claim (result == :right) == not is_mishandled(rules, load)
  claim (result == :wrongly_accepted) == is_wrongly_accepted(rules, load)

  given = decide(rules, load.features)
  if given == load.verdict {
    :right
  } else if given == :accept {
    :wrongly_accepted
  } else {
    :other_mistake
  }
}

// The claims use these in place of `outcome`, so that a slip there can't change them too.
pub spec fn is_mishandled(rules: [Rule], load: Load) -> Bool {
  decide(rules, load.features) != load.verdict
}

pub spec fn is_wrongly_accepted(rules: [Rule], load: Load) -> Bool {
  decide(rules, load.features) == :accept and load.verdict != :accept
}

spec fn is_as_urgent(rules: [Rule], load: Load, mistake: Load) -> Bool {
  is_mishandled(rules, load)
    and is_wrongly_accepted(rules, load) == is_wrongly_accepted(rules, mistake)
}

// Returns the load to reveal, or none if the checklist passes. `seen` has those that the trainee
// has been shown already.
pub fn load_to_reveal(rules: [Rule], loads: [Load], seen: [Load]) -> Load? {
  claim (result is none) == every load in loads { not is_mishandled(rules, load) }
  claim if result is some(shown) { loads.has(shown) and is_mishandled(rules, shown) }

  // A wrongly accepted load is always revealed ahead of other mistakes.
  claim every load in loads {
    if is_wrongly_accepted(rules, load) {
      result is some(shown) and is_wrongly_accepted(rules, shown)
    }
  }

  // Nobody is charged for a new example when one that they've seen would make the same point.
  claim every load in loads {
    if result is some(shown) and seen.has(load) and is_as_urgent(rules, load, shown) {
      seen.has(shown)
    }
  }

  // Any tie that's left goes to the load that was added first.
  claim if result is some(shown) {
    shown == loads.first_where(load => {
      is_as_urgent(rules, load, shown) and seen.has(load) == seen.has(shown)
    })
  }

  first_with(:wrongly_accepted, rules, loads, seen)
    else first_with(:other_mistake, rules, loads, seen)
}

// Returns the first load with this outcome, preferring those that have been seen.
fn first_with(wanted: Outcome, rules: [Rule], loads: [Load], seen: [Load]) -> Load? {
  loads.first_where(load => seen.has(load) and outcome(rules, load) == wanted)
    else loads.first_where(load => outcome(rules, load) == wanted)
}
