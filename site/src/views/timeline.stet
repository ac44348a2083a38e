// Charts with a column for each month, which also choose the month that's on show.
import icons { Icon }
import ../data/rates { months }
import ../rules/content { margin_of }
import ../rules/duty { duty_owed }
import ../rules/parts { Model }
import ../rules/ranking { Verdict, verdict_for }
import ../state/outlook
import ../state/planning
import ../wording { month_name, points, short_euros, short_month }

data Reading { value: Int, text: Text, tone: Verdict }

pub view DutyTimeline() {
  live readings = outlook.monthly_conditions.map(under => {
    owed = duty_owed(planning.cars, under)
    Reading { value: owed, text: short_euros(owed), tone: :failing }
  })

  <div class="duty-timeline">
    <div class="caption">
      <button
        class="ghost icon small"
        aria-label={if outlook.is_playing { "Pause" } else { "Play the months" }}
        on.click={outlook.toggle_play()}
      >
        <Icon name={if outlook.is_playing { icons.pause } else { icons.play }}/>
      </button>
      <strong>{month_name(outlook.month.date)}</strong>
      <small>"Duty owed by month"</small>
    </div>
    <Months label="Month" readings={@readings}/>
  </div>
}

pub view MarginTimeline(model: Model) {
  live readings = outlook.monthly_conditions.map(under => {
    margin = margin_of(model, under)
    Reading { value: margin, text: points(margin), tone: verdict_for(margin) }
  })

  live values = @readings.map(reading => reading.value)

  <section class="margin-timeline">
    <h3 class="subheading">
      "Margin by month"
      <small>"Between {points(@values.min() else 0)} and {points(@values.max() else 0)}"</small>
    </h3>
    <Months label="Month of this sheet" readings={@readings}/>
    <div class="ends">
      <span>{short_month(months[0].date)}</span>
      <span>{short_month(months[months.size - 1].date)}</span>
    </div>
  </section>
}

// The columns are for the pointer, and the slider under them does the same for the keyboard.
view Months(label: Str, readings: List<Reading>) {
  live top = max(1, readings.map(reading => reading.value).max() else 0)
  live bottom = min(0, readings.map(reading => reading.value).min() else 0)

  fn depth(value: Int) -> F64 {
    (F64(@top - value) * 100.0 / F64(@top - @bottom)).round_to(1)
  }

  <div class="months" aria-hidden="true">
    for at, reading in readings key at {
      <div
        class="month {reading.tone.name}"
        role="presentation"
        class.current={at == outlook.month_index}
        data-tip="{short_month(months[at].date)}: {reading.text}"
        on.click={outlook.show_month(at)}
      >
        <span
          style.top="{depth(max(reading.value, 0))}%"
          style.bottom="{(100.0 - depth(min(reading.value, 0))).round_to(1)}%"
        ></span>
      </div>
    }
    <div class="zero" style.top="{depth(0)}%"></div>
  </div>
  <input
    type="range"
    aria-label={label}
    aria-valuetext="{month_name(outlook.month.date)}: {readings[outlook.month_index].text}"
    min="0"
    max={months.size - 1}
    value={outlook.month_index}
    on.input={outlook.show_month(value)}
  />
}
