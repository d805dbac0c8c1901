// The handovers that a close-up offers.
import fields
import extra/data_table
import widgets/toasts
import ../dashboard
import ../findings/incidents { Incident }
import ../plan/offers { Offer, offers_for, part_offers_for }
import ./change_words { change_text, given_text }
import ./format { duty_times_text, length_text }

// `index` is the offer's place in the list.
data Row {
  index: Int,
  duty: Text,
  part: Text,
  times: Text,
  colleague: Text,
  saving: Text,
  outcome: Text,
  safety: Text,
}

Row is fields.Fields

fn row_for(index: Int, offer: Offer) -> Row {
  Row {
    index,
    duty: offer.handover.duty.job.title,
    part: offer.handover.part?.title else "",
    times: duty_times_text(offer.span, dashboard.calendar),
    colleague: dashboard.cruise.crew[offer.handover.taker].name,
    saving: length_text(offer.saving),
    outcome: if offer.ends_shortfall { "Ends it" } else { "Doesn't end it" },
    safety: safety_text(offer),
  }
}

fn safety_text(offer: Offer) -> Text {
  if offer.is_safe { return "Safe" }
  if offer.added == 0 { return "Not safe: adds nothing, but they're short already" }
  "Not safe: adds {length_text(offer.added)} to their time short"
}

pub view Handovers(incident: Incident) {
  live offers = offers_for(incident.span, incident.person, dashboard.cruise, dashboard.limits)
  live parts = part_offers_for(incident.span, incident.person, dashboard.cruise, dashboard.limits)

  <section id="handovers">
    <h3>"Hand over a duty"</h3>
    if @offers.is_empty() {
      <p class="nothing">
        "No handover of a whole duty would shorten this shortfall and save time."
      </p>
    } else {
      <p class="muted">"Each saving is for the whole crew, over the whole voyage."</p>
      <OfferTable offers={@offers}/>
    }
  </section>
  <section id="parts">
    <h3>"Hand over part of a duty"</h3>
    if @parts.is_empty() {
      <p class="nothing">"No safe handover of a part would shorten this shortfall."</p>
    } else {
      <p class="muted">"Each of these is safe for the colleague. The giver keeps the remainder."</p>
      <OfferTable offers={@parts} are_parts={true}/>
    }
  </section>
}

view OfferTable(offers: [Offer], are_parts: Bool = false) {
  live columns = [
    data_table.column("duty", "Duty", sortable: false),
    data_table.column("part", "Part", sortable: false, hidden: not are_parts),
    data_table.column("times", "When", sortable: false),
    data_table.column("colleague", "To", sortable: false),
    data_table.column("saving", "Saves", sortable: false, numeric: true),
    data_table.column("outcome", "This shortfall", sortable: false),
    data_table.column("safety", "For the colleague", sortable: false, hidden: are_parts),
    data_table.actions_column("Add to the plan", width: 110),
  ]
  live rows = List.filled_by(offers.size, index => row_for(index, offers[index]))
  live one_page = data_table.Query { page_size: offers.size }
  live table = data_table.table(@rows, row => "{row.index}", @columns, query: @one_page)

  <data_table.Table
    table={@table}
    label={if are_parts { "Handovers of a part" } else { "Handovers" }}
    class="in-pane"
  >
    view cell(row, field) {
      match field {
        "actions" => <button
          class="small"
          aria-label="Hand over {given_text(offers[row.index].handover)}, to {row.colleague}"
          on.click={choose(offers[row.index])}
        >
          "Hand over"
        </button>
        "safety" => <span class={if offers[row.index].is_safe { "success" } else { "danger" }}>
          {row.safety}
        </span>
        else => <span>{@table.cell_text(row, field)}</span>
      }
    }
  </data_table.Table>
}

// The plan may be off the screen, so this says what happened.
fn choose(offer: Offer) {
  dashboard.close_incident()
  if dashboard.add_change(:handover(offer.handover)) {
    toasts.show("Added to the plan: {change_text(:handover(offer.handover))}.", kind: :success)
  } else {
    toasts.show("Another tab has changed the plan, so that's no longer allowed.", kind: :warning)
  }
}
