// The sliders for another threshold or other rates. The currency panel draws them, but it reads the
// brush, so it isn't allowed to change a what-if itself.
import ../rules/money { Currency }
import ../rules/scenario { max_shift }
import ../state/outlook
import ../wording { signed }

pub view ThresholdSlider() {
  <label class="threshold">
    "What if the threshold were"
    <input
      type="range"
      aria-label="Threshold"
      min="60"
      max="90"
      value={outlook.what_if.threshold}
      on.input={outlook.set_threshold(value)}
    />
    <strong>"{outlook.what_if.threshold}%"</strong>
  </label>
}

pub view ShiftSlider(currency: Currency) {
  live shift = outlook.shift_of(currency)

  <span class="shift" class.moved={@shift != 0}>
    <input
      type="range"
      aria-label="Move the {currency.label}"
      min={-max_shift}
      max={max_shift}
      value={@shift}
      on.input={outlook.set_shift(currency, value)}
    />
    <span>"{signed(@shift)}%"</span>
  </span>
}
