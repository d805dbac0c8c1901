import ../dashboard
import ../rules/limits { Limits, Rule, hour }
import ./format { length_text }

// Returns a slider's least, greatest and step, in minutes.
table slider_for(rule: Rule) -> (Int, Int, Int) {
  :daily    => (6 * hour, 16 * hour, 15)
  :weekly   => (56 * hour, 112 * hour, hour)
  :unbroken => (2 * hour, 10 * hour, 15)
}

pub view LimitsPanel() {
  <section class="panel" id="limits">
    <header>
      <h2>"Company limits"</h2>
      <button
        class="link"
        aria-label="Reset limits"
        disabled={dashboard.limits == Limits {}}
        on.click={dashboard.reset_limits()}
      >
        "Reset"
      </button>
    </header>
    for rule in Rule.all { <LimitSlider rule={rule}/> }
  </section>
}

view LimitSlider(rule: Rule) {
  live least = dashboard.limits.least(rule)
  live range = slider_for(rule)

  <label>
    <span>{rule.title}</span>
    <strong>{length_text(@least)}</strong>
    <input
      type="range"
      aria-label={rule.title}
      aria-valuetext="at least {length_text(@least)}"
      min={@range.0}
      max={@range.1}
      step={@range.2}
      value={@least}
      on.input={dashboard.set_limit(rule, value)}
    />
  </label>
}
