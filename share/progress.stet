// A trainee's versions in one exercise, and the figures that are worked out from them.
import json { Json }
import ./gate { Checklist, Load }
import ./judging { Outcome }

pub const max_versions = 200

// A checklist as it was run. `revealed` is a load that it got wrong, or none if it passed.
pub data Version { rules: Checklist, revealed: Load?, run_at: Moment }

// Whoever may see a version may see all of it.
pub Version is Json

pub fn Version.has_passed(self) -> Bool { @revealed is none }

// A wrongly accepted load is revealed first, so this is the worst that the checklist did.
pub fn Version.outcome(self) -> Outcome {
  claim (result == :wrongly_accepted)
    == (@revealed is some(load) and judging.is_wrongly_accepted(@rules, load))
  claim (result == :right) == not (@revealed is some(load) and judging.is_mishandled(@rules, load))

  if @revealed is some(load) { judging.outcome(@rules, load) } else { :right }
}

// Returns each load that these versions revealed, once, in the order that they first came up.
pub fn examples(versions: [Version]) -> List<Load> {
  claim every load: Load {
    result.has(load) == any version in versions { version.revealed == load }
  }

  claim every later in 0..result.size {
    every earlier in 0..later { result[earlier] != result[later] }
  }

  claim result.size <= versions.count(version => version.revealed is not none)

  var found = List<Load>()
  for version in versions {
    if version.revealed is some(load) and not found.has(load) { found.push(load) }
  }

  found
}

pub type Status = not_started | working | passed

// `examples` stops counting at the first pass, and `shortest` is the fewest rules that have passed.
pub data Standing { status: Status, versions: Int, examples: Int, shortest: Int? }

pub fn standing(versions: [Version]) -> Standing {
  claim (result.status == :passed) == any version in versions { version.revealed is none }
  claim (result.status == :not_started) == versions.is_empty()
  claim result.versions == versions.size

  // Until they pass, every load that they've been shown counts.
  claim if every version in versions { version.revealed is not none } {
    result.examples == examples(versions).size
  }

  // Whatever comes after the first pass, the count is that of the loads revealed before it.
  claim every at in 0..versions.size {
    if versions[at].revealed is none
        and every earlier in 0..at { versions[earlier].revealed is not none } {
      result.examples == examples(versions[..at]).size
    }
  }

  // The shortest is the size of a checklist that passed, and none that passed is shorter.
  claim if result.shortest is some(size) {
    any version in versions { version.revealed is none and version.rules.size == size }
  }

  claim every version in versions {
    if version.revealed is none { result.shortest is some(size) and size <= version.rules.size }
  }

  // Nobody is charged for more examples than they've had runs that failed.
  claim result.examples <= versions.count(version => version.revealed is not none)

  first_pass = versions.find_where(version => version.has_passed())
  Standing {
    status: if versions.is_empty() {
      :not_started
    } else if first_pass is none {
      :working
    } else {
      :passed
    },
    versions: versions.size,
    examples: examples(versions[..(first_pass else versions.size)]).size,
    shortest: versions.filter(it => it.has_passed()).map(it => Int(it.rules.size)).min(),
  }
}
