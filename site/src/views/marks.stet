// The small marks that stand for a trait and for a feature's ease, on every screen.
import ../rules/features { Ease, Feature }
import ../rules/notation
import ../rules/traits { Answer }

const tint_count = 6

// Each of a feature's values keeps one color, so that like traits stand out down a column.
pub fn tint_of(feature: Feature, answer: Answer) -> Int {
  match answer {
    :value(value) => (feature.values.find(value) else 0) % tint_count + 1
    :range(_) => 1
    :not_applicable => 0
  }
}

pub view TraitChips(feature: Feature, answers: [Answer]) {
  <span class="chips">
    for at, answer in answers key at {
      if at > 0 { <span class="sr-only">", "</span> }
      <span class="value tint-{tint_of(feature, answer)}">
        {notation.label(answer, feature.unit)}
      </span>
    }
  </span>
}

// Three dots are lit for an easy feature, and one for a hard one.
pub view EaseDots(ease: Ease) {
  <span class="ease" role="img" aria-label="{ease.label} to see">
    for dot in 0..Ease.all.size { <i class.lit={dot < Ease.all.size - Int(ease)}></i> }
  </span>
}
