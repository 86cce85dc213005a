// The states of the region.
import fields
import icons { Icon }
import extra/data_table { DataTable, column }
import ../desk
import ../rules/register { Figure, Name, State, StateId }
import ../words/english
import ./state_dialog

data Row { id: Int, name: Text, groups: Text, population: Int, figures: List<Figure?> }

Row is fields.Fields

fn row_of(state: State, measures: [Name]) -> Row {
  profile = state.profile
  Row {
    id: Int(state.id),
    name: profile.name,
    groups: profile.groups.join(", "),
    population: profile.population,
    figures: measures.map(measure => profile.figures.get(measure)),
  }
}

fn figure_field(at: Int) -> Text { "figure-{at}" }

pub view StatesTable() {
  live measures = desk.treaty.measures
  live figure_columns = List.filled_by(
    @measures.size,
    at => column(figure_field(at), @measures[at], numeric: true, has_data: false),
  )
  live columns = [
    column("name", "State", cell_class: "wrap"),
    column("groups", "Groups", cell_class: "wrap"),
    column("population", "Population"),
    column("share", "Share of the region", numeric: true, has_data: false),
  ]
    + @figure_columns
    + [data_table.actions_column("Changes")]
  live rows = desk.register.states.map(state => row_of(state, @measures))
  live table = data_table.table(@rows, row => "{row.id}", @columns, default_sort: "name")
  live total = desk.register.states.sum(state => state.profile.population)

  <DataTable table={@table} label="States of the region" empty="No States have been added yet.">
    view cell(row, field) {
      match field {
        "population" => "{row.population.with_commas()}"
        "share" => "{english.percentage(row.population, @total)}"
        "actions" => <button
          class="ghost icon small"
          aria-label="Change {row.name}"
          on.click={state_dialog.open_state(StateId(row.id))}
        >
          <Icon name={icons.pencil}/>
        </button>
        "name" | "groups" => "{@table.cell_text(row, field)}"
        else => for at, figure in row.figures key at {
          if field == figure_field(at) { <FigureCell figure={figure}/> }
        }
      }
    }
  </DataTable>
}

view FigureCell(figure: Figure?) {
  if figure is some(known) { "{known.with_commas()}" } else { <span class="muted">"blank"</span> }
}
