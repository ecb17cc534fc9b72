// How features, verdicts, stages and rounds look, wherever they're shown.
import icons { Icon }
import ../../share/gate { Feature, Verdict }
import ../../src/state { Stage }

pub view FeatureTag(feature: Feature) { <span class="tag">{feature}</span> }

pub view FeatureTags(features: [Feature]) {
  <span class="tags">
    for feature in features { <FeatureTag feature={feature}/> }
    if features.is_empty() { <span class="muted">"Nothing to note"</span> }
  </span>
}

pub view VerdictBadge(verdict: Verdict) {
  <span class="verdict verdict-{verdict.name}">
    <VerdictIcon verdict={verdict}/>{verdict.label}
  </span>
}

// Each verdict has a shape as well as a color.
pub view VerdictIcon(verdict: Verdict) {
  match verdict {
    :accept => <Icon name={icons.circle_arrow_up}/>
    :sort => <Icon name={icons.split}/>
    :refuse => <Icon name={icons.ban}/>
  }
}

pub view StageBadge(stage: Stage) {
  match stage {
    :draft => <span class="badge stage">"Draft"</span>
    :open => <span class="badge stage hue-1">"Open"</span>
    :closed => <span class="badge stage">"Closed"</span>
  }
}

pub view WaitingBadge() { <span class="badge waiting">"Waiting"</span> }

// An exercise that has had only one round doesn't mention it.
pub view RoundBadge(round: Int) {
  if round > 1 { <span class="badge round">"Round {round}"</span> }
}
