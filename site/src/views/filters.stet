// The lists that narrow the page. Each row's figure is how many shortfalls pressing it would show.
import icons { Icon }
import ../dashboard
import ../findings/selection { Group, Selection }
import ../ship/routes { DayKind }
import ./bar_button { BarButton }
import ./format { tone_of }
import ./voyage_strip { DayKindIcon }

fn count_in_group(group: Group) -> Int {
  Selection { ..dashboard.chosen, group }.pick(dashboard.all_incidents).size
}

fn count_on_days(day_kind: DayKind) -> Int {
  Selection { ..dashboard.chosen, day_kind }.pick(dashboard.all_incidents).size
}

pub view CrewFilter() {
  live departments = Group.everyone.subgroups()
  live most = @departments.map(department => count_in_group(department)).max() else 0
  live group = dashboard.chosen.group

  <section class="panel" id="crew-filter">
    <header><h2>"Department"</h2><p>"Press one to see its roles."</p></header>
    for department in @departments key department {
      <GroupButton group={department} most={@most}/>
      if @group == department or @group.parent() == department {
        <div class="roles">
          for role in department.subgroups() key role { <GroupButton group={role} most={@most}/> }
        </div>
      }
    }
  </section>
}

view GroupButton(group: Group, most: Int) {
  live count = count_in_group(group)

  <BarButton
    class={tone_of(group)}
    title={group.title()}
    figure="{@count}"
    amount={@count}
    most={most}
    is_pressed={dashboard.chosen.group == group}
    on.click={dashboard.toggle_group(group)}
  >
    <span class="swatch"></span>
  </BarButton>
}

pub view DayFilter() {
  live most = DayKind.all.map(kind => count_on_days(kind)).max() else 0

  <section class="panel" id="day-filter">
    <header>
      <h2>"Kind of day"</h2><p>"Shortfalls that began on one, or that its port work caused."</p>
    </header>
    for kind in DayKind.all {
      count = count_on_days(kind)
      <BarButton
        class="tone-plain"
        title={kind.title}
        detail="×{dashboard.cruise.itinerary.plans.count(plan => plan.kind == kind)}"
        figure="{count}"
        amount={count}
        most={@most}
        is_pressed={dashboard.chosen.day_kind == kind}
        on.click={dashboard.toggle_day_kind(kind)}
      >
        <DayKindIcon kind={kind}/>
      </BarButton>
    }
  </section>
}

// Says what the figures and charts are about.
pub view Scope() {
  live days = dashboard.chosen.day_kind?.title else "Whole voyage"

  <div class="scope">
    <h2 aria-live="polite">"{dashboard.chosen.group.title()} · {@days}"</h2>
    if dashboard.chosen != Selection {} {
      <button class="small" on.click={dashboard.show_everything()}>
        <Icon name={icons.x}/>"Clear filters"
      </button>
    }
  </div>
}
