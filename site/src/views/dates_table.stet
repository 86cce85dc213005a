// Each state's own dates.
import fields
import time { Date }
import extra/data_table { DataTable, column }
import ../desk
import ../rules/position { Standing, Status }
import ../rules/terms { Term }
import ../words/english
import ../words/findings

data Row {
  state: Text,
  status: Status,
  label: Text,
  ratified: Date?,
  from: Date?,
  until: Date?,
  notes: List<Text>,
  basis: Text,  // The notes as one text, for the search.
}

Row is fields.Fields

// A state that has left and come back has several terms. The columns have the one that it's in, or
// else its last, and the notes have the rest.
fn row_of(standing: Standing, day: Date) -> Row {
  term: Term? = standing.terms.first_where(it => it.span.covers(day)) else standing.terms.last()
  others = standing.terms.filter(it => it != term).map(it => "Also bound {findings.span(it.span)}")
  notes: List<Text> = if term is some(shown) { [findings.basis(shown.basis)] + others } else { [] }
  Row {
    state: standing.state.profile.name,
    status: standing.status,
    label: standing.status.label,
    ratified: term?.ratified_on else standing.state.history.consents().last()?.ratification.day,
    from: term?.span.from,
    until: term?.span.until,
    notes,
    basis: notes.join(" "),
  }
}

table tone(status: Status) -> Literal {
  :party                => "success"
  :leaving              => "warning"
  :waiting or :ratified => "primary"
  :withdrawn            => "danger"
  else                  => "muted"
}

pub view DatesTable() {
  live columns = [
    column("state", "State"),
    column("label", "Status", filter: true),
    column("ratified", "Ratified"),
    column("from", "Bound from"),
    column("until", "Released on"),
    column("basis", "Basis", sortable: false, cell_class: "wrap"),
  ]
  live rows = desk.position.standings.map(standing => row_of(standing, desk.position.day))
  live table = data_table.table(@rows, row => row.state, @columns, default_sort: "state")

  <DataTable table={@table} label="Dates for each State" empty="No States have been added yet.">
    view cell(row, field) {
      match field {
        "state" => "{row.state}"
        "label" => <span class="badge {tone(row.status)}">{row.label}</span>
        "ratified" => <DateCell day={row.ratified}/>
        "from" => <DateCell day={row.from}/>
        "until" => <DateCell day={row.until}/>
        else => for note in row.notes { <div class="muted">{note}</div> }
      }
    }
  </DataTable>
}

view DateCell(day: Date?) {
  if day is some(known) { "{english.short_date(known)}" } else { <span class="muted">"–"</span> }
}
