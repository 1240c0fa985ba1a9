// Every shutdown, in a table to search, filter and sort.
import fields
import time
import extra/data_table { DataTable, FilterOption }
import ../../share/appraisal
import ../../share/plan { Plan }
import ../../share/plant { Stage }
import ../../share/shutdown { Phase, Shutdown }
import ../../share/wording { span_text }
import ../../src/overview
import ./job_parts { PhaseBadge, PlanButton }
import ./layout { Shell }

data JobRow {
  id: Text,
  title: Text,
  stage: Stage,
  unit: Text,
  start: time.Date,
  dates: Text,
  phase: Phase,
  loss: Int?,
}

JobRow is fields.Fields

view ShutdownsScreen(edit with_closed: Bool = false) at "/shutdowns" in Shell {
  live current = await Server.overview.current()
  live rows = @current.shutdowns
    .filter(it => @with_closed or it.phase(@current.today) is not :done | :canceled)
    .map(it => row_for(@current, it))
  live table = data_table.table(@rows, row => row.id, columns(), default_sort: "start")

  <title>"Shutdowns"</title>
  <header>
    <hgroup>
      <h1>"Shutdowns"</h1>
      <p>"A job's cost is the water that it loses on top of everything else that's approved."</p>
    </hgroup>
    <PlanButton current={@current}/>
  </header>
  <DataTable table={@table} label="Shutdowns" empty="No shutdowns are planned.">
    view cell(row, field) { <JobCell row={row} field={field}/> }
    view filters() {
      <label>
        <input type="checkbox" role="switch" checked={edit @with_closed}/>
        "Show done and canceled"
      </label>
    }
  </DataTable>
}

fn columns() -> List<data_table.Column> {
  stages = Stage.all.map(stage => FilterOption { value: stage.name, label: stage.label })
  phases = Phase.all.map(phase => FilterOption { value: phase.name, label: phase.label })
  [
    data_table.column("title", "Job", cell_class: "wrap"),
    data_table.column("stage", "Stage", options: stages),
    data_table.column("unit", "Unit"),
    data_table.column("start", "Dates", searchable: false, also_shows: ["dates"]),
    data_table.column("phase", "Status", options: phases),
    data_table.column("loss", "Cost (m³)"),
  ]
}

fn row_for(current: Plan, planned: Shutdown) -> JobRow {
  JobRow {
    id: planned.id,
    title: planned.job.title,
    stage: planned.stage,
    unit: current.unit_name(planned.job.unit_id),
    start: planned.job.start,
    dates: span_text(planned.job.days()),
    phase: planned.phase(current.today),
    loss: if planned.status is :canceled {
      none
    } else {
      appraisal.quote_for(current, planned).loss
    },
  }
}

view JobCell(row: JobRow, field: Str) {
  match field {
    "title" => <a class="row-link" href="/shutdowns/{row.id}">{row.title}</a>
    "stage" => <span class="badge stage {row.stage.name}">{row.stage.label}</span>
    "unit" => "{row.unit}"
    "start" => "{row.dates}"
    "phase" => <PhaseBadge phase={row.phase}/>
    else => {
      loss = row.loss else return
      <span class.success={loss == 0}>{loss.with_commas()}</span>
    }
  }
}
