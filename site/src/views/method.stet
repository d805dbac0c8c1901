// Says how the figures are worked out, for anyone who has to defend them.
pub view Method() {
  <details class="panel">
    <summary>"How rest is measured"</summary>
    <dl>
      <dt>"Real minutes"</dt>
      <dd>
        "Rosters follow the ship's clocks, but rest is the time that really passed. A night from "
        "23:00 to 06:00 is six hours if the clocks go forward in it."
      </dd>
      <dt>"Every window"</dt>
      <dd>
        "A window ends at every minute, and is judged once all of it is on record. So daily "
        "checks begin after the first 24 hours, and weekly checks after the first 168. Those are "
        "real hours, whatever the clocks did, and the timeline marks where each ends."
      </dd>
      <dt>"Unbroken rest"</dt>
      <dd>
        "Every 24 hours must touch one rest of this length. That rest counts in full, even if "
        "some of it is outside the window. So the limit allows anything under 24 hours between "
        "two proper sleeps."
      </dd>
      <dt>"The voyage's start and end"</dt>
      <dd>
        "Only the recorded part of a rest counts there, since a false alarm is safer than a "
        "missed one."
      </dd>
      <dt>"One shortfall"</dt>
      <dd>
        "It lasts from the minute that someone breaks any limit until they meet them all again. "
        "Duties that overlap count once."
      </dd>
      <dt>"Missed by daily totals"</dt>
      <dd>
        "Each day that the short windows touch has enough rest in total from midnight to "
        "midnight, so a sheet of daily totals would pass it."
      </dd>
      <dt>"What an event cost"</dt>
      <dd>
        "The roster is checked again without that event's duties, or with the clocks left alone. "
        "The cost is the part of each shortfall that goes away."
      </dd>
      <dt>"A clock change's balance"</dt>
      <dd>
        "A change can also give rest back, which its cost leaves out. The balance is the chosen "
        "people's time spent short over the whole voyage, less what it would be with that day's "
        "clocks left alone. It ignores the kind of day."
      </dd>
      <dt>"What a change saves"</dt>
      <dd>
        "It's how far the change would lower the whole crew's time spent short over the whole "
        "voyage, from the plan as it stands. It follows the limits, and ignores the filters."
      </dd>
      <dt>"A safe handover"</dt>
      <dd>
        "It adds nothing to the colleague's time spent short, and none of their short windows "
        "would hold any of the duty. That covers only windows within the voyage, so a duty that "
        "runs over its start or end can't be handed over."
      </dd>
      <dt>"Part of a duty"</dt>
      <dd>
        "It's the first or last hour or two of a longer duty, in real time, and is judged by "
        "itself. A close-up offers the five safe ones that save most. Drills, and duties that run "
        "over the voyage's start or end, aren't divided."
      </dd>
    </dl>
  </details>
}
