// The mixes of features that a checklist and the yard's rules decide differently.
import fields
import ./gate { Feature, Features, Rule, Verdict, decide }

// `given` is the checklist's verdict, and `wanted` is the yard's.
pub data Gap { features: Features, given: Verdict, wanted: Verdict }

pub Gap is fields.Fields

pub data GapCount { all: Int, wrongly_accepted: Int }

pub fn count(rules: [Rule], yard_rules: [Rule], features: Features) -> GapCount {
  // There are no gaps just when the two agree on every mix of the features.
  claim (result.all == 0) == every mix: List<Feature> {
    if is_mix_of(mix, features) { decide(rules, mix) == decide(yard_rules, mix) }
  }

  // If it says that none is wrongly accepted, the checklist lets in nothing that the yard wouldn't.
  claim (result.wrongly_accepted == 0) == every mix: List<Feature> {
    if is_mix_of(mix, features) and decide(rules, mix) == :accept {
      decide(yard_rules, mix) == :accept
    }
  }

  found = differences(rules, yard_rules, features)
  GapCount { all: found.size, wrongly_accepted: found.count(it => it.given == :accept) }
}

// Returns every gap. Wrongly accepted ones come first, then those with fewer features, and then
// they go by the order of `features`, as words do in a dictionary.
pub fn list(rules: [Rule], yard_rules: [Rule], features: Features) -> List<Gap> {
  claim every gap in result {
    is_mix_of(gap.features, features)
      and gap.given == decide(rules, gap.features)
      and gap.wanted == decide(yard_rules, gap.features)
      and gap.given != gap.wanted
  }

  gaps = differences(rules, yard_rules, features)
    .map(it => Gap { features: features_in(it.mix, features), given: it.given, wanted: it.wanted })

  gaps.sorted_by(gap => {
    (gap.given != :accept, gap.features.size, gap.features.map(it => bit_for(it, features)))
  })
}

spec fn is_mix_of(mix: [Feature], features: [Feature]) -> Bool {
  every feature in mix { features.has(feature) }
}

// ## Mixes as numbers
// The results try up to 4,096 mixes for every trainee, which is too many to compare names in. So
// here a mix is a number, with a bit for each feature that it has.

fn bit_for(feature: Feature, features: Features) -> u16 {
  if features.find(feature) is some(at) { u16(1) << at } else { 0 }
}

fn features_in(mix: u16, features: Features) -> Features {
  features.filter(feature => (mix & bit_for(feature, features)) != 0)
}

data Difference { mix: u16, given: Verdict, wanted: Verdict }

fn differences(rules: [Rule], yard_rules: [Rule], features: Features) -> List<Difference> {
  (own, yards) = (with_bits(rules, features), with_bits(yard_rules, features))
  every_mix = List.filled_by(1 << features.size, at => {
    mix = u16(at)
    Difference { mix, given: decide_by_bits(own, mix), wanted: decide_by_bits(yards, mix) }
  })

  every_mix.filter(it => it.given != it.wanted)
}

data BitCondition { bit: u16, is_present: Bool }
data BitRule { conditions: List<BitCondition>, verdict: Verdict }

fn with_bits(rules: [Rule], features: Features) -> List<BitRule> {
  rules.map(rule => BitRule {
    conditions: rule.conditions.map(it => {
      BitCondition { bit: bit_for(it.feature, features), is_present: it.is_present }
    }),
    verdict: rule.verdict,
  })
}

fn BitRule.matches(self, mix: u16) -> Bool {
  @conditions.all(it => ((mix & it.bit) != 0) == it.is_present)
}

fn decide_by_bits(rules: [BitRule], mix: u16) -> Verdict {
  if rules.find_where(rule => rule.matches(mix)) is some(at) { rules[at].verdict } else { :refuse }
}
