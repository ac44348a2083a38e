// The brush, and the models that are under it.
import widgets/range_slider { Range, Slider }
import ../rules/axis { reach }
import ../rules/band { Band }
import ./outlook

pub const nearest = Band { low: -3, high: 3 }

var range = Range { low: nearest.low, high: nearest.high }

pub live span = Band { low: @range.low, high: @range.high }
pub live brushed = @span.select(outlook.lineup, outlook.under)

pub fn set(to: Band) { @range = Range { low: to.low, high: to.high } }

// This is how the keyboard moves the brush. It's here because only this file can change `range`.
pub view BrushSlider() {
  <Slider
    aria-label="Brush"
    low_label="Least margin"
    high_label="Greatest margin"
    min={-reach}
    max={reach}
    value={edit @range}
  />
}
