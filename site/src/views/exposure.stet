// The mark on a car that's exposed, and what it means.
import icons { Icon }
import ../rules/exposure { is_exposed, small_move }
import ../rules/parts { Model }
import ../state/outlook

pub const exposure_meaning =
  "“Clear”, but would fail if one currency alone moved by up to {small_move}% from its slider."

pub fn is_exposed_now(car: Model) -> Bool {
  is_exposed(car, outlook.under, outlook.month, outlook.what_if.shifts)
}

pub view ExposedMark(...span) {
  <span class="exposed-mark" ...><Icon name={icons.circle_alert}/></span>
}

// The mark with its name, for wherever there's room.
pub view Exposed() {
  <ExposedMark/>
  " Exposed"
}

pub view ExposureKey(...p) {<p ...><strong><Exposed/>":"</strong>" {exposure_meaning}"</p>}
