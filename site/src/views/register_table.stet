// Every action in the register, with what it did, and the latest first.
import fields
import icons { Icon }
import time { Date }
import extra/data_table { DataTable, column }
import ./action_dialog
import ../desk
import ../rules/effects { Line }
import ../words/english
import ../words/findings

data Row {
  id: Int,
  day: Date,
  place: Text,  // The column of dates sorts by this, so that a day's actions keep their order.
  state: Text,
  kind: Text,
  effect: Text,
  is_trigger: Bool,
  title: Text,
}

Row is fields.Fields

fn row_of(line: Line, place: Int) -> Row {
  action = line.entry.action
  Row {
    id: action.id,
    day: action.day,
    place: place.zero_pad(9),
    state: line.entry.name,
    kind: action.kind.label,
    effect: findings.line(line),
    is_trigger: line.effect is :triggers(_),
    title: findings.entry(line.entry),
  }
}

pub view RegisterTable() {
  live columns = [
    column("place", "Date", width: 112, searchable: false),
    column("state", "State", width: 120, cell_class: "wrap", also_shows: ["day"]),
    column("kind", "Action", filter: true, width: 108),
    column("effect", "Effect", sortable: false, cell_class: "wrap"),
    data_table.actions_column("Corrections"),
  ]
  live rows = List.filled_by(desk.lines.size, place => row_of(desk.lines[place], place))
  live table = data_table.table(@rows.reversed(), row => "{row.id}", @columns)

  <DataTable table={@table} label="Register" empty="No actions have been recorded yet.">
    view cell(row, field) {
      match field {
        "place" => <span class.left-out={row.day > desk.position.day}>
          {english.short_date(row.day)}
        </span>
        "effect" => <span class={if row.is_trigger { "trigger" } else { "muted" }}>
          {row.effect}
        </span>
        "actions" => <button
          class="ghost icon small"
          aria-label="Correct: {row.title}"
          on.click={action_dialog.open_action(row.id)}
        >
          <Icon name={icons.pencil}/>
        </button>
        else => "{@table.cell_text(row, field)}"
      }
    }
  </DataTable>
}
