import fields
import extra/data_table
import ../dashboard
import ../findings/incidents { Incident }
import ./format { length_text }

// Times and lengths stay numbers here, so that the table sorts them properly.
data Row {
  id: Text,
  name: Text,
  role: Text,
  began: Int,
  lasted: Int,
  broken: Text,
  daily_totals: Text,
}

Row is fields.Fields

fn row_for(incident: Incident) -> Row {
  Row {
    id: incident.id(),
    name: dashboard.cruise.crew[incident.person].name,
    role: incident.role.title,
    began: incident.span.from,
    lasted: incident.span.length(),
    broken: incident.breaches.map(breach => breach.rule.short_title).join(", "),
    daily_totals: if incident.is_missed_by_daily_totals { "Missed" } else { "Caught" },
  }
}

pub view IncidentTable() {
  live columns = [
    data_table.column("name", "Person"),
    data_table.column("role", "Role"),
    data_table.column("began", "Began", searchable: false),
    data_table.column("lasted", "Lasted", numeric: true, searchable: false),
    data_table.column("broken", "Limits broken"),
    data_table.column("daily_totals", "Daily totals"),
  ]
  live rows = dashboard.shown_incidents.map(incident => row_for(incident))
  live table = data_table.table(@rows, row => row.id, @columns, default_sort: "began")

  <div class="stack">
    <data_table.Search table={@table} label="Search by name or role"/>
    <data_table.Table table={@table} label="Shortfalls">
      view cell(row, field) {
        match field {
          "name" => <button class="link row-link" on.click={dashboard.open_incident(row.id)}>
            {row.name}
          </button>
          "began" => "{dashboard.calendar.moment_text(row.began)}"
          "lasted" => "{length_text(row.lasted)}"
          else => <span>{@table.cell_text(row, field)}</span>
        }
      }
    </data_table.Table>
    <data_table.Footer table={@table}/>
  </div>
}
