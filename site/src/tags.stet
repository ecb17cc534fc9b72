// How features and verdicts look, wherever they're shown.
import ../../share/gate { Feature }

pub view FeatureTag(feature: Feature) { <span class="tag">{feature}</span> }
