// The mixes of features that a checklist and the yard's rules decide differently.
import fields
import ./gate { Feature, Features, Rule, Verdict, decide }

// `given` is the checklist's verdict, and `wanted` is the yard's.
pub data Gap { features: Features, given: Verdict, wanted: Verdict }

pub Gap is fields.Fields

pub data GapCount { all: Int, wrongly_accepted: Int }

pub fn count(rules: [Rule], yard_rules: [Rule], features: Features) -> GapCount {
  // There are no gaps just when the two agree on every mix of the features.
  claim (result.all == 0) == every mix: List<Feature> {
    if is_mix_of(mix, features) { decide(rules, mix) == decide(yard_rules, mix) }
  }

  // If it says that none is wrongly accepted, the checklist lets in nothing that the yard wouldn't.
  claim (result.wrongly_accepted == 0) == every mix: List<Feature> {
    if is_mix_of(mix, features) and decide(rules, mix) == :accept {
      decide(yard_rules, mix) == :accept
    }
  }

  found = differences(rules, yard_rules, features)
  GapCount { all: found.size, wrongly_accepted: found.count(it => it.given == :accept) }
}

// Returns every gap. Wrongly accepted ones come first, then those with fewer features, and then
// they go by the order of `features`, as words do in a dictionary.
pub fn list(rules: [Rule], yard_rules: [Rule], features: Features) -> List<Gap> {
  claim every gap in result {
    is_mix_of(gap.features, features)
      and gap.given == decide(rules, gap.features)
      and gap.wanted == decide(yard_rules, gap.features)
      and gap.given != gap.wanted
  }

  // No mix on which they differ is left out.
  claim every mix: List<Feature> {
    if is_mix_of(mix, features) and decide(rules, mix) != decide(yard_rules, mix) {
      any gap in result {
        is_mix_of(mix, gap.features) and is_mix_of(gap.features, mix)
      }
    }
  }

  // Wrongly accepted gaps come before all others.
  claim every at in 1..result.size {
    if result[at].given == :accept { result[at - 1].given == :accept }
  }

  ordered = differences(rules, yard_rules, features)
    .sorted_by(it => (it.given != :accept, it.mix.count_ones(), -Int(it.mix)))

  gaps = ordered.map(it => {
    Gap { features: features_in(it.mix, features), given: it.given, wanted: it.wanted }
  })

  prove every mix: List<Feature> {
    if is_mix_of(mix, features) {
      is_mix_of(mix, features_in(number_for(mix, features), features))
        and is_mix_of(features_in(number_for(mix, features), features), mix)
    }
  }

  gaps
}

spec fn is_mix_of(mix: [Feature], features: [Feature]) -> Bool {
  every feature in mix { features.has(feature) }
}

// ## Mixes as numbers
// The results try up to 4,096 mixes for every trainee, which is too many to compare names in. So
// here a mix is a number, with a bit for each feature that it has. The first feature has the
// highest bit, so of two mixes with as many features, the larger number comes first in a
// dictionary.

fn bit_for(feature: Feature, features: Features) -> u16 {
  if features.find(feature) is some(at) { u16(1) << (features.size - 1 - at) } else { 0 }
}

fn features_in(mix: u16, features: Features) -> Features {
  claim is_mix_of(result, features) and stands_for(mix, result, features)

  features.filter(feature => (mix & bit_for(feature, features)) != 0)
}

data Difference { mix: u16, given: Verdict, wanted: Verdict }

fn differences(rules: [Rule], yard_rules: [Rule], features: Features) -> List<Difference> {
  claim every found in result {
    found.given == decide(rules, features_in(found.mix, features))
      and found.wanted == decide(yard_rules, features_in(found.mix, features))
      and found.given != found.wanted
  }

  claim every mix: List<Feature> {
    if is_mix_of(mix, features) and decide(rules, mix) != decide(yard_rules, mix) {
      any found in result {
        found.mix == number_for(mix, features)
          and found.given == decide(rules, mix)
          and found.wanted == decide(yard_rules, mix)
      }
    }
  }

  (own, yards) = (with_bits(rules, features), with_bits(yard_rules, features))
  every_mix = List.filled_by(1 << features.size, at => {
    mix = u16(at)
    Difference { mix, given: decide_by_bits(own, mix), wanted: decide_by_bits(yards, mix) }
  })

  prove every at in 0..every_mix.size {
    every_mix[at].given == decide(rules, features_in(u16(at), features))
      and every_mix[at].wanted == decide(yard_rules, features_in(u16(at), features))
  } by {
    bits_decide_alike(rules, features, u16(at), features_in(u16(at), features))
    bits_decide_alike(yard_rules, features, u16(at), features_in(u16(at), features))
  }

  prove every mix: List<Feature> {
    if is_mix_of(mix, features) {
      every_mix[number_for(mix, features)].given == decide(rules, mix)
        and every_mix[number_for(mix, features)].wanted == decide(yard_rules, mix)
    }
  } by {
    if is_mix_of(mix, features) {
      bits_decide_alike(rules, features, number_for(mix, features), mix)
      bits_decide_alike(yard_rules, features, number_for(mix, features), mix)
    }
  }

  every_mix.filter(it => it.given != it.wanted)
}

data BitCondition { bit: u16, is_present: Bool }
data BitRule { conditions: List<BitCondition>, verdict: Verdict }

fn with_bits(rules: [Rule], features: Features) -> List<BitRule> {
  rules.map(rule => BitRule {
    conditions: rule.conditions.map(it => {
      BitCondition { bit: bit_for(it.feature, features), is_present: it.is_present }
    }),
    verdict: rule.verdict,
  })
}

fn BitRule.matches(self, mix: u16) -> Bool {
  @conditions.all(it => ((mix & it.bit) != 0) == it.is_present)
}

fn decide_by_bits(rules: [BitRule], mix: u16) -> Verdict {
  if rules.find_where(rule => rule.matches(mix)) is some(at) { rules[at].verdict } else { :refuse }
}

spec fn stands_for(number: u16, mix: [Feature], features: Features) -> Bool {
  every feature: Feature {
    ((number & bit_for(feature, features)) != 0) == mix.has(feature)
  }
}

// Every mix has a number, so trying each number misses none.
spec fn number_for(mix: [Feature], features: Features) -> u16 {
  claim result < (1 << features.size)
  claim if is_mix_of(mix, features) { stands_for(result, mix, features) }

  first = mix.first() else return 0
  proof bits_are_apart(first, features)
  prove every feature: Feature {
    mix.has(feature) == (feature == first or mix[1..].has(feature))
  }

  bit_for(first, features) | number_for(mix[1..], features)
}

proof fn bits_are_apart(one: Feature, features: Features) {
  claim every other: Feature {
    ((bit_for(one, features) & bit_for(other, features)) != 0)
      == (one == other and features.has(one))
  }
}

proof fn bits_decide_alike(rules: [Rule], features: Features, number: u16, mix: [Feature]) {
  require stands_for(number, mix, features)
  claim decide_by_bits(with_bits(rules, features), number) == decide(rules, mix)

  prove every at in 0..rules.size {
    with_bits(rules, features)[at].matches(number) == rules[at].matches(mix)
  }
}
