// Each day's demand, beside the output that's planned for it. The manager edits it here.
import calls
import fields
import time
import extra/data_table
import extra/data_table/grid
import widgets/toasts
import ../../share/calendar { Day, Span, date_of, horizon }
import ../../share/plan { Plan }
import ../../share/plant { Volume }
import ../../share/wording { day_text, stages_text }
import ../../src/demand { DemandChange }
import ../../src/overview
import ./attention { ShortDays }
import ./layout { Field, Shell }

// The demand is text, since a column of numbers would refuse a spreadsheet's "240,000".
data DayRow { day: time.Date, demand: Text, output: Int?, spare: Int?, limiting: Text }

DayRow is fields.Fields

view DemandScreen() at "/demand" in Shell {
  live current = await Server.overview.current()

  <title>"Demand"</title>
  <header>
    <hgroup>
      <h1>"Demand"</h1>
      <p>
        "A shutdown can be approved only on days whose demand has been entered and would be met."
      </p>
    </hgroup>
  </header>
  <ShortDays current={@current}/>
  <div class="with-aside">
    <div><DemandGrid current={@current}/></div>
    if @current.role is :manager { <RangeForm today={@current.today}/> }
  </div>
}

view RangeForm(today: Day) {
  live earliest = date_of(today)
  live latest = date_of(today + horizon)

  <form
    class="card"
    on.submit={
      await Server.demand.set_days(form)
      toasts.show("The demand has been saved.", kind: :success)
    }
  >
    <h2>"Set a run of days"</h2>
    <Field label="First day" name="first" type="date" min="{@earliest}" max="{@latest}" required/>
    <Field label="Last day" name="last" type="date" min="{@earliest}" max="{@latest}" required/>
    <Field label="Demand, in m³ a day" name="volume" inputmode="numeric" required/>
    <button class="primary">"Set demand"</button>
    <small class="muted">
      "This replaces what those days had. You can also type in the table's Demand column, or paste a column of figures from a spreadsheet."
    </small>
  </form>
}

view DemandGrid(current: Plan) {
  live rows = day_rows(current)
  live columns = [
    data_table.column("day", "Day", sortable: false, width: 160),
    data_table.column("demand", "Demand (m³)", sortable: false, width: 140, numeric: true),
    data_table.column("output", "Output (m³)", sortable: false, width: 140),
    data_table.column("spare", "To spare (m³)", sortable: false, width: 140),
    data_table.column("limiting", "Limiting stage", sortable: false),
  ]
  live table = data_table.table(@rows, row => "{row.day}", @columns, is_paged: false)
  live cursor = grid.cursor(
    @table,
    can_edit: (_, field) => current.role is :manager and field == "demand",
    on.edit: save(value),
  )

  <grid.Grid table={@table} cursor={@cursor} label="Daily demand" style.max-height="70vh">
    view cell(row, field) { <DayCell row={row} field={field}/> }
  </grid.Grid>
}

view DayCell(row: DayRow, field: Str) {
  match field {
    "day" => "{day_text(row.day.day_number())}"
    "demand" => {
      if row.demand.is_empty() { <span class="muted">"Not entered"</span> } else { "{row.demand}" }
    }
    "output" => {
      output = row.output else return
      "{output.with_commas()}"
    }
    "spare" => {
      spare = row.spare else return
      if spare < 0 {
        <strong class="danger">"{spare.abs().with_commas()} short"</strong>
      } else {
        {spare.with_commas()}
      }
    }
    else => "{row.limiting}"
  }
}

fn day_rows(current: Plan) -> List<DayRow> {
  days = Span { first: current.today, last: current.today + horizon }
  schedule = current.approved(days)
  days.days().map(day => {
    (wanted, output) = (schedule.demand.get(day), schedule.output(day))
    demand = wanted.map(volume => volume.with_commas()) else ""
    if schedule.is_blank(day) {
      return DayRow { day: date_of(day), demand, output: none, spare: none, limiting: "" }
    }

    DayRow {
      day: date_of(day),
      demand,
      output,
      spare: wanted.map(volume => output - volume),
      limiting: stages_text(schedule.limiting_stages(day)),
    }
  })
}

action save(edits: List<grid.Edit<DayRow>>) {
  queue if running

  changes = edits.map(edited => change_for(edited.before, edited.after.demand))
  await Server.demand.change(changes)
}

fn change_for(row: DayRow, typed: Str) -> DemandChange {
  if typed.is_blank() {
    fail calls.invalid("Demand can be changed, but not cleared.")
  }

  volume = read_volume(typed) else fail calls.invalid(
    "Nothing was changed. “{typed}” isn't a whole number from 0 to 10,000,000."
  )
  DemandChange { day: row.day.day_number(), was: read_volume(row.demand), volume }
}

// Commas have to be between thousands, so that "1,5" isn't taken for 15.
fn read_volume(text: Str) -> Volume? {
  figure = text.trim()
  number = try figure.replace(",", "").to_int()
  if figure.has(',') and figure != number.with_commas() { none } else { Volume.of(number) }
}

expect read_volume(each("240000", " 240,000 ")) == 240_000
expect read_volume(each("", "1,5", "2.5", "-1", "10,000,001")) is none
