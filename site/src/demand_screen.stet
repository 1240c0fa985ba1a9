// Each day's demand, beside the output that's planned for it. The manager edits it here.
import calls
import fields
import time
import extra/data_table
import extra/data_table/cells
import extra/data_table/clipboard_text
import extra/data_table/grid
import widgets/toasts
import ../../share/calendar { Day, Span, date_of, horizon }
import ../../share/plan { Plan }
import ../../share/plant { Volume }
import ../../share/wording { day_text, stages_text }
import ../../src/demand { DemandChange }
import ../../src/overview
import ./attention { ShortDays }
import ./demand_entries
import ./layout { Field, Shell }

// The demand is text, since a column of numbers would refuse a spreadsheet's "240,000".
data DayRow {
  day: time.Date,
  demand: Text,
  is_saving: Bool,
  output: Int?,
  spare: Int?,
  limiting: Text,
}

DayRow is fields.Fields

view DemandScreen() at "/demand" in Shell {
  live current = await Server.overview.current()

  <title>"Demand"</title>
  <header>
    <hgroup>
      <h1>"Demand"</h1>
      <p>
        "A shutdown can be approved only on days whose demand has been entered and would be met."
      </p>
    </hgroup>
  </header>
  <ShortDays current={@current}/>
  <div class="with-aside">
    <div><DemandGrid current={@current}/></div>
    if @current.role is :manager { <RangeForm today={@current.today}/> }
  </div>
}

view RangeForm(today: Day) {
  live earliest = date_of(today)
  live latest = date_of(today + horizon)

  <form
    class="card"
    on.submit={
      await Server.demand.set_days(form)
      toasts.show("The demand has been saved.", kind: :success)
    }
  >
    <h2>"Set a run of days"</h2>
    <Field label="First day" name="first" type="date" min="{@earliest}" max="{@latest}" required/>
    <Field label="Last day" name="last" type="date" min="{@earliest}" max="{@latest}" required/>
    <Field label="Demand, in m³ a day" name="volume" inputmode="numeric" required/>
    <button class="primary">"Set demand"</button>
    <small class="muted">
      "This replaces what those days had. You can also type in the table's Demand column, or paste a column of figures from a spreadsheet."
    </small>
  </form>
}

view DemandGrid(current: Plan) {
  live rows = day_rows(current, demand_entries.on_their_way)
  live columns = [
    data_table.column("day", "Day", sortable: false, width: 160),
    data_table.column("demand", "Demand (m³)", sortable: false, width: 140, numeric: true),
    data_table.column("output", "Output (m³)", sortable: false, width: 140),
    data_table.column("spare", "To spare (m³)", sortable: false, width: 140),
    data_table.column("limiting", "Limiting stage", sortable: false),
  ]
  live table = data_table.table(@rows, row => "{row.day}", @columns, is_paged: false)
  live cursor = grid.cursor(
    @table,
    can_edit: (_, field) => current.role is :manager and field == "demand",
    on.edit: take_edits(value),
  )

  // The cell that's being edited, until the grid hands it over or Escape is pressed.
  var open: grid.Editing<DayRow>? = none

  // Takes the rows as the manager saw them, each with what they entered.
  fn enter(entered: List<(DayRow, Text)>) {
    filled = entered.filter(((row, typed)) => not (row.demand.is_empty() and typed.is_empty()))
    if filled.is_empty() { return }

    // The grid has already said how many cells were changed. `cancel` takes that back.
    report = copy @cursor.news
    if not report.is_empty() { @cursor.cancel() }
    changes = filled.map(((row, typed)) => change_for(row, typed)) catch error {
      demand_entries.refuse(error.message)
      return
    }

    demand_entries.save(changes, report)
  }

  task start_afresh { demand_entries.forget_report() }

  // The grid leaves out a figure that its cell already shows, though a colleague may have changed
  // that since. So `take_paste` and `take_repeat` find those, and every figure gets to the server.
  fn take_edits(edits: List<grid.Edit<DayRow>>) {
    @open = none
    is_paste =
      @cursor.news.starts_with("Changed") and edits.any(it => not it.after.demand.is_blank())
    if not is_paste { enter(edits.map(it => (it.before, it.after.demand))) }
  }

  fn take_paste(event: TextEvent) {
    if current.role is :manager and not event.in_text_field and @cursor.block is some(block) {
      enter(pasted_figures(event.text, block, @rows, @columns.size))
    }
  }

  task take_repeat {
    restart on @cursor.editing?.text

    if @cursor.editing is none and @open is some(left) and left.text == left.record.demand {
      enter([(left.record, left.text)])
    }

    @open = @cursor.editing
  }

  <grid.Grid
    table={@table}
    cursor={@cursor}
    label="Daily demand"
    style.max-height="70vh"
    on.paste={take_paste(event)}
  >
    view cell(row, field) { <DayCell row={row} field={field}/> }
    view editor(editing) {
      <span on.keydown={if event.key == "Escape" { @open = none }}>
        <grid.Editor cursor={@cursor} editing={editing}/>
      </span>
    }
  </grid.Grid>
  <p role="status">
    if @cursor.news.is_empty() { {demand_entries.progress} }
  </p>
}

const demand_column = 1

// What a paste lays over the Demand column, which is nothing if it doesn't fit.
fn pasted_figures(
  text: Str,
  block: cells.Block,
  rows: [DayRow],
  column_count: Size,
) -> List<(DayRow, Text)> {
  laid = cells.paste(
    clipboard_text.read(text),
    List.filled_by(rows.size - block.top, i => block.top + i),
    column_count - block.left,
    block.bottom - block.top + 1,
    block.right - block.left + 1,
  ) else return []
  laid.filter_map(
    it => it.texts.get(demand_column - block.left).map(typed => (rows[it.row], typed))
  )
}

view DayCell(row: DayRow, field: Str) {
  match field {
    "day" => "{day_text(row.day.day_number())}"
    "demand" => {
      if row.demand.is_empty() {
        <span class="muted">"Not entered"</span>
      } else if row.is_saving {
        <em class="muted" title="Not saved yet">{row.demand}</em>
      } else {
        "{row.demand}"
      }
    }
    "output" => {
      output = row.output else return
      "{output.with_commas()}"
    }
    "spare" => {
      spare = row.spare else return
      if spare < 0 {
        <strong class="danger">"{spare.abs().with_commas()} short"</strong>
      } else {
        {spare.with_commas()}
      }
    }
    else => "{row.limiting}"
  }
}

fn day_rows(current: Plan, on_their_way: Map<Day, Volume>) -> List<DayRow> {
  days = Span { first: current.today, last: current.today + horizon }
  schedule = current.approved(days)
  days.days().map(day => {
    (wanted, output) = (schedule.demand.get(day), schedule.output(day))
    entered = on_their_way.get(day)
    is_saving = entered is not none
    demand = (if is_saving { entered } else { wanted }).map(volume => volume.with_commas()) else ""
    if schedule.is_blank(day) {
      return DayRow {
        day: date_of(day),
        demand,
        is_saving,
        output: none,
        spare: none,
        limiting: "",
      }
    }

    DayRow {
      day: date_of(day),
      demand,
      is_saving,
      output,
      spare: wanted.map(volume => output - volume),
      limiting: stages_text(schedule.limiting_stages(day)),
    }
  })
}

fn change_for(row: DayRow, typed: Str) -> DemandChange {
  day = day_text(row.day.day_number())
  if typed.is_blank() {
    fail calls.invalid("{day} would be left empty. Demand can be changed, but not cleared.")
  }

  volume = read_volume(typed)
    else fail calls.invalid("“{typed}”, for {day}, isn't a whole number from 0 to 10,000,000.")
  DemandChange { day: row.day.day_number(), was: read_volume(row.demand), volume }
}

// Commas have to be between thousands, so that "1,5" isn't taken for 15.
fn read_volume(text: Str) -> Volume? {
  figure = text.trim()
  number = try figure.replace(",", "").to_int()
  if figure.has(',') and figure != number.with_commas() { none } else { Volume.of(number) }
}

expect read_volume(each("240000", " 240,000 ")) == 240_000
expect read_volume(each("", "1,5", "2.5", "-1", "10,000,001")) is none
