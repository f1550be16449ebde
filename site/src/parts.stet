// Small views that several screens share.
import icons { Icon }
import ./nutrients { Nutrient }
import ./status { Status }

// Each status has a shape of its own, so that it doesn't rest on color.
pub view StatusIcon(state: Status) {
  <span class="status-icon" data-status={state} role="img" aria-label={state.label}>
    match state {
      :passed | :within => <Icon name={icons.check}/>
      :failed => <Icon name={icons.x}/>
      :outside => <Icon name={icons.triangle_alert}/>
      :rerun => <Icon name={icons.rotate_ccw}/>
      :waiting => <Icon name={icons.ellipsis}/>
      :superseded => <Icon name={icons.minus}/>
    }
  </span>
}

// A nutrient's tile from the periodic table.
pub view Element(nutrient: Nutrient) {
  <span class="element" data-nutrient={nutrient} role="img" aria-label={nutrient.label}>
    <small>"{nutrient.atomic_number}"</small>
    {nutrient.symbol}
  </span>
}
