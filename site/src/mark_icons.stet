// The icons in a ledger's margin.
import icons { Icon }
import ../../share/marks { Mark, Verdict }

pub view MarkIcon(mark: Mark) {
  match mark {
    :unchecked => {}
    :ticked => <Symbol label="Agrees" class="success"><Icon name={icons.check}/></Symbol>
    :flagged => <Symbol label="Needs a correction" class="warning">
      <Icon name={icons.flag}/>
    </Symbol>
    :corrected(_) => <Symbol label="Corrected" class="danger"><Icon name={icons.pen_line}/></Symbol>
  }
}

pub view VerdictIcon(verdict: Verdict) {
  match verdict {
    :sound => {}
    :caught => <Symbol label={verdict.label} class="success">
      <Icon name={icons.circle_check}/>
    </Symbol>
    :overlooked | :miscorrected => <Symbol label={verdict.label} class="danger">
      <Icon name={icons.circle_x}/>
    </Symbol>
    :false_alarm => <Symbol label={verdict.label} class="warning">
      <Icon name={icons.bell_ring}/>
    </Symbol>
  }
}

// An icon that stands for a word.
view Symbol(label: Str, children: view(), ...span) {
  <span data-tip={label} ...>children()<span class="sr-only">{label}</span></span>
}
