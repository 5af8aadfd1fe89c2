// How the hours have gone, beside how they'd have gone with the launch settings.
import ../chart { Chart, Column }
import ../explanations
import ../measure { Measure }
import ../rules/world { day, hour }
import ../session
import ../words

// This outlasts the panel, which goes while a game runs up.
var charted = Measure.gave_up

pub view Timeline() {
  live chart = Chart(session.current, @charted)

  <section class="panel" aria-label="Hour by hour">
    <header>
      <h2>"Hour by hour"</h2>
      <div class="segmented" role="group" aria-label="What to chart">
        for choice in Measure.all {
          <button class="small" aria-pressed={@charted == choice} on.click={@charted = choice}>
            {choice.label}
          </button>
        }
      </div>
    </header>
    <div class="plot">
      <Nights chart={@chart}/>
      for halves in 0..=2 {
        <span class="level" style.bottom="{50 * halves}%">
          <span>{@charted.written(@chart.top * halves / 2)}</span>
        </span>
      }
      for column in @chart.columns {
        <Bar column={column} chart={@chart} measure={@charted}/>
      }
      <svg
        viewBox="0 0 100 100"
        preserveAspectRatio="none"
        role="img"
        aria-label="{@charted.label}, hour by hour"
      >
        <path class="launch" d={@chart.line(column => column.launch)}/>
        <path class="real" d={@chart.line(column => column.real)}/>
      </svg>
      if session.now < day + 6 * hour {
        <p class="hint">"Speed up or skip ahead to see how the night goes."</p>
      }
      <span class="now" style.left="{@chart.across(session.now)}%"></span>
      for i, decision in session.current.decisions if decision.at >= @chart.start key i {
        <span
          class="decision"
          style.left="{@chart.across(decision.at)}%"
          data-tip="{words.day_and_clock(decision.at)} · {explanations.change_title(decision.change, session.design)}"
        ></span>
      }
    </div>
    <ul class="legend">
      <li><span class="key-real"></span>"your settings"</li>
      <li><span class="key-launch"></span>"if left alone"</li>
      <li>
        <span class="key-joined"></span>
        "players joining, up to {@chart.most_joined.with_commas()} an hour"
      </li>
      <li><span class="key-decision"></span>"a change"</li>
    </ul>
  </section>
}

// Shades the six hours after each midnight, and names the day that it begins.
view Nights(chart: Chart) {
  for number in chart.start.ceil_div(day)..=(chart.end - 1) / day {
    left = chart.across(number * day)
    right = min(100.0, chart.across(number * day + 6 * hour))
    <span class="night" style.left="{left}%" style.width="{right - left}%">
      <span>"Day {words.day_number(number * day)}"</span>
    </span>
  }
}

view Bar(column: Column, chart: Chart, measure: Measure) {
  <span
    class="hour"
    style.left="{chart.across(column.start)}%"
    style.width="{chart.across(chart.start + hour)}%"
    data-tip={summary(column, measure)}
  >
    <span style.height="{100 * column.joined / max(chart.most_joined, 1)}%"></span>
  </span>
}

fn summary(column: Column, measure: Measure) -> Text {
  joined = "{words.day_and_clock(column.start)} · {column.joined.with_commas()} joined"
  other = if column.launch is none {
    ""
  } else {
    ", or {measure.written(column.launch)} if left alone"
  }

  "{joined} · {measure.label} {measure.written(column.real)}{other}"
}
