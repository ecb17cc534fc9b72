// A trainee's versions in one exercise, and the figures that are worked out from them.
import json { Json }
import ./gate { Checklist, Load }
import ./judging { Outcome }

pub const max_versions = 200

// A checklist as it was run. `revealed` is a load that it got wrong, or none if it passed. It was
// judged on the loads that were in play in its `round`.
pub data Version { rules: Checklist, revealed: Load?, run_at: Moment, round: Int = 1 }

// Whoever may see a version may see all of it.
pub Version is Json

pub fn Version.has_passed(self) -> Bool { @revealed is none }

pub fn Version.has_passed_in(self, round: Int) -> Bool { @has_passed() and @round == round }

// A wrongly accepted load is revealed first, so this is the worst that the checklist did.
pub fn Version.outcome(self) -> Outcome {
  claim (result == :wrongly_accepted)
    == (@revealed is some(load) and judging.is_wrongly_accepted(@rules, load))
  claim (result == :right) == not (@revealed is some(load) and judging.is_mishandled(@rules, load))

  if @revealed is some(load) { judging.outcome(@rules, load) } else { :right }
}

// Returns each load that these versions revealed, once, in the order that they first came up.
pub fn revealed_loads(versions: [Version]) -> List<Load> {
  claim every load: Load {
    result.has(load) == any version in versions { version.revealed == load }
  }

  claim every later in 0..result.size {
    every earlier in 0..later { result[earlier] != result[later] }
  }

  claim result.size <= versions.count(version => version.revealed is not none)

  var found = List<Load>()
  for version in versions {
    if version.revealed is some(load) and not found.has(load) { found.push(load) }
  }

  found
}

pub type Status = not_started | working | passed

// All but `versions` go by the current round. `examples` counts the loads revealed before its first
// pass, and `shortest` is the fewest rules that have passed in it. For someone who has passed only
// in earlier rounds, `passed_earlier` is the latest of those.
pub data Standing {
  status: Status,
  versions: Int,
  examples: Int,
  shortest: Int?,
  passed_earlier: Int? = none,
}

spec fn is_pass_of(version: Version, round: Int) -> Bool {
  version.revealed is none and version.round == round
}

pub fn standing(versions: [Version], round: Int) -> Standing {
  claim (result.status == :passed) == any version in versions { is_pass_of(version, round) }
  claim (result.status == :not_started) == versions.is_empty()
  claim result.versions == versions.size

  // Until they pass this round, every load that they've been shown counts.
  claim if every version in versions { not is_pass_of(version, round) } {
    result.examples == revealed_loads(versions).size
  }

  // Whatever comes after its first pass, the count is that of the loads revealed before it.
  claim every at in 0..versions.size {
    if is_pass_of(versions[at], round)
        and every earlier in 0..at { not is_pass_of(versions[earlier], round) } {
      result.examples == revealed_loads(versions[..at]).size
    }
  }

  // The shortest is the size of a checklist that passed this round, and none that did is shorter.
  claim if result.shortest is some(size) {
    any version in versions { is_pass_of(version, round) and version.rules.size == size }
  }

  claim every version in versions {
    if is_pass_of(version, round) { result.shortest is some(size) and size <= version.rules.size }
  }

  // An earlier pass is named just when there's none in this round, and it's their latest.
  claim (result.passed_earlier is not none)
    == (result.status != :passed and any version in versions { version.revealed is none })
  claim every at in 0..versions.size {
    if result.status != :passed
        and versions[at].revealed is none
        and every later in at + 1..versions.size { versions[later].revealed is not none } {
      result.passed_earlier == versions[at].round
    }
  }

  // Nobody is charged for more examples than they've had runs that failed.
  claim result.examples <= versions.count(version => version.revealed is not none)

  first_pass = versions.find_where(version => version.has_passed_in(round))
  Standing {
    status: if versions.is_empty() {
      :not_started
    } else if first_pass is none {
      :working
    } else {
      :passed
    },
    versions: versions.size,
    examples: revealed_loads(versions[..(first_pass else versions.size)]).size,
    shortest: versions.filter(it => it.has_passed_in(round)).map(it => Int(it.rules.size)).min(),
    passed_earlier: if first_pass is none {
      versions.last_where(version => version.has_passed())?.round
    } else {
      none
    },
  }
}
