// How a round's stage is shown.
import icons { Icon }
import ../../src/rows { Stage }

table stage_label(stage: Stage) -> Str {
  :pinning  => "Pinning"
  :guessing => "Guessing"
  :closed   => "Results"
}

// The three stages, with the current one marked.
pub view StageSteps(current: Stage) {
  <ol class="steps" aria-label="Stages">
    for stage in Stage.all key stage {
      is_past = Int(stage) < Int(current)
      <li aria-current={if stage == current { "step" }}>
        <span class="dot">
          if is_past { <Icon name={icons.check}/> } else { "{Int(stage) + 1}" }
        </span>
        {stage_label(stage)}
      </li>
    }
  </ol>
}
