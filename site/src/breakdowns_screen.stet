// Every breakdown, in a table to search, filter and sort.
import fields
import time
import extra/data_table { DataTable, FilterOption }
import ../../share/breakdown { Breakdown, Condition }
import ../../share/calendar { date_of }
import ../../share/plan { Plan }
import ../../share/plant { Stage }
import ../../share/wording { span_text }
import ../../src/overview
import ./breakdown_forms { ReportButton }
import ./job_parts { ConditionBadge }
import ./layout { Shell }

data BreakdownRow {
  id: Text,
  description: Text,
  kind: Text,
  stage: Stage,
  unit: Text,
  start: time.Date,
  dates: Text,
  condition: Condition,
}

BreakdownRow is fields.Fields

view BreakdownsScreen(edit with_closed: Bool = false) at "/breakdowns" in Shell {
  live current = await Server.overview.current()
  live rows = @current.breakdowns
    .filter(it => @with_closed or it.standing is :open)
    .map(it => row_for(@current, it))
  live table = data_table.table(@rows, row => row.id, columns(), default_sort: "-start")

  <title>"Breakdowns"</title>
  <header>
    <hgroup>
      <h1>"Breakdowns"</h1>
      <p>"A reported unit counts as down until its stage's engineer closes the breakdown."</p>
    </hgroup>
    <ReportButton current={@current}/>
  </header>
  <DataTable table={@table} label="Breakdowns" empty="No unit is reported down.">
    view cell(row, field) { <BreakdownCell row={row} field={field}/> }
    view filters() {
      <label><input type="checkbox" role="switch" checked={edit @with_closed}/>"Show closed"</label>
    }
  </DataTable>
}

fn columns() -> List<data_table.Column> {
  stages = Stage.all.map(stage => FilterOption { value: stage.name, label: stage.label })
  conditions = Condition.all.map(it => FilterOption { value: it.name, label: it.label })
  [
    data_table.column("description", "What happened", cell_class: "wrap"),
    data_table.column("kind", "Kind"),
    data_table.column("stage", "Stage", options: stages),
    data_table.column("unit", "Unit"),
    data_table.column("start", "Dates", searchable: false, also_shows: ["dates"]),
    data_table.column("condition", "Status", options: conditions),
  ]
}

fn row_for(current: Plan, broken: Breakdown) -> BreakdownRow {
  BreakdownRow {
    id: broken.id,
    description: broken.description,
    kind: broken.kind(),
    stage: broken.stage,
    unit: current.broken_unit_name(broken),
    start: date_of(broken.days.first),
    dates: span_text(broken.days_down(current.today)),
    condition: broken.condition(current.today),
  }
}

view BreakdownCell(row: BreakdownRow, field: Str) {
  match field {
    "description" => <a class="row-link" href="/breakdowns/{row.id}">{row.description}</a>
    "kind" => "{row.kind}"
    "stage" => <span class="badge stage {row.stage.name}">{row.stage.label}</span>
    "unit" => "{row.unit}"
    "start" => "{row.dates}"
    else => <ConditionBadge condition={row.condition}/>
  }
}
