// The Demand table. What the manager types or pastes in it goes to `enter`, where `change_for`
// reads each figure, and from there to `demand_entries.save`, which sends it to the server.
//
// A figure that repeats what its cell shows has to be sent like any other, since a colleague may
// have just changed that day. The grid would leave it out, so `mark_repeat` has it pass on one
// that's typed, and a paste is read from the clipboard.
import calls
import fields
import time
import extra/data_table
import extra/data_table/cells
import extra/data_table/clipboard_text
import extra/data_table/grid
import ../../share/calendar { Day, Span, date_of, horizon }
import ../../share/plan { Plan }
import ../../share/plant { Volume }
import ../../share/wording { day_text, stages_text }
import ../../src/demand { DemandChange }
import ./demand_entries

// The demand is text, since a column of numbers would refuse a spreadsheet's "240,000".
data DayRow {
  day: time.Date,
  demand: Text,
  is_saving: Bool,
  output: Int?,
  spare: Int?,
  limiting: Text,
}

DayRow is fields.Fields

// What the manager put in a row's Demand cell. `row` is as they saw it.
data Figure { row: DayRow, typed: Text }

pub view DemandGrid(current: Plan) {
  live rows = day_rows(current, demand_entries.on_their_way)
  live columns = [
    data_table.column("day", "Day", sortable: false, width: 160),
    data_table.column("demand", "Demand (m³)", sortable: false, width: 140, numeric: true),
    data_table.column("output", "Output (m³)", sortable: false, width: 140),
    data_table.column("spare", "To spare (m³)", sortable: false, width: 140),
    data_table.column("limiting", "Limiting stage", sortable: false),
  ]
  live table = data_table.table(@rows, row => "{row.day}", @columns, is_paged: false)
  live cursor = grid.cursor(
    @table,
    can_edit: (_, field) => current.role is :manager and field == "demand",
    on.edit: take_typing(value),
  )

  // Takes a typed figure, or the blanks that Delete leaves. The grid reports a paste here too, but
  // without its repeats, so that's left to `take_paste`. It doesn't say which is which, but it has
  // no news of typing, and Delete brings no figure.
  fn take_typing(edits: List<grid.Edit<DayRow>>) {
    figures = edits.map(it => Figure { row: it.before, typed: it.after.demand })
    if @cursor.news.is_empty() or figures.all(it => it.typed.is_blank()) { enter(figures) }
  }

  fn take_paste(event: TextEvent) {
    if current.role is :manager and not event.in_text_field and @cursor.block is some(block) {
      enter(pasted_figures(event.text, block, @rows, @columns))
    }
  }

  fn enter(figures: List<Figure>) {
    // An empty cell is passed over if its day has no demand to clear.
    entry = figures.filter(it => not (it.row.demand.is_empty() and it.typed.is_empty()))
    if entry.is_empty() { return }

    // The grid has already said how many cells were changed, which isn't so until they're saved.
    // `cancel` takes that back.
    report = copy @cursor.news
    if not report.is_empty() { @cursor.cancel() }
    changes = entry.map(change_for) catch error {
      demand_entries.refuse(error.message)
      return
    }

    demand_entries.save(changes, report)
  }

  // A line break makes the grid count the text as changed. Its field doesn't show one, and
  // `read_volume` trims it.
  task mark_repeat {
    restart on @cursor.editing?.text

    if @cursor.editing is some(open)
        and open.text == open.record.demand
        and not open.text.is_empty() {
      @cursor.set_text("{open.text}\n")
    }
  }

  task start_afresh { demand_entries.forget_report() }

  <grid.Grid
    table={@table}
    cursor={@cursor}
    label="Daily demand"
    style.max-height="70vh"
    on.paste={take_paste(event)}
  >
    view cell(row, field) { <DayCell row={row} field={field}/> }
  </grid.Grid>
  <p role="status">
    if @cursor.news.is_empty() { {demand_entries.progress} }
  </p>
}

// What a paste lays over the Demand column, which is nothing if it doesn't fit.
fn pasted_figures(
  text: Str,
  block: cells.Block,
  rows: [DayRow],
  columns: [data_table.Column],
) -> List<Figure> {
  reachable = columns[block.left..]
  at = reachable.find_where(column => column.field == "demand") else return []
  laid = cells.paste(
    clipboard_text.read(text),
    List.filled_by(rows.size - block.top, i => block.top + i),
    reachable.size,
    block.bottom - block.top + 1,
    block.right - block.left + 1,
  ) else return []
  laid.filter_map(it => it.texts.get(at).map(typed => Figure { row: rows[it.row], typed }))
}

fn change_for(figure: Figure) -> DemandChange {
  Figure { row, typed } = figure
  day = day_text(row.day.day_number())
  if typed.is_blank() {
    fail calls.invalid("{day} would be left empty. Demand can be changed, but not cleared.")
  }

  volume = read_volume(typed)
    else fail calls.invalid("“{typed}”, for {day}, isn't a whole number from 0 to 10,000,000.")
  DemandChange { day: row.day.day_number(), was: read_volume(row.demand), volume }
}

// Commas have to be between thousands, so that "1,5" isn't taken for 15.
fn read_volume(text: Str) -> Volume? {
  figure = text.trim()
  number = try figure.replace(",", "").to_int()
  if figure.has(',') and figure != number.with_commas() { none } else { Volume.of(number) }
}

expect read_volume(each("240000", " 240,000 ")) == 240_000
expect read_volume(each("", "1,5", "2.5", "-1", "10,000,001")) is none

fn day_rows(current: Plan, on_their_way: Map<Day, Volume>) -> List<DayRow> {
  days = Span { first: current.today, last: current.today + horizon }
  schedule = current.schedule(days)
  days.days().map(day => {
    (wanted, entered) = (schedule.demand.get(day), on_their_way.get(day))
    shown = if entered is none { wanted } else { entered }
    output = if schedule.is_blank(day) { none } else { some(schedule.output(day)) }
    DayRow {
      day: date_of(day),
      demand: shown?.with_commas() else "",
      is_saving: entered is not none,
      output,
      spare: if output is some(made) and wanted is some(volume) { made - volume } else { none },
      limiting: if output is none { "" } else { stages_text(schedule.limiting_stages(day)) },
    }
  })
}

view DayCell(row: DayRow, field: Str) {
  match field {
    "day" => "{day_text(row.day.day_number())}"
    "demand" => {
      if row.demand.is_empty() {
        <span class="muted">"Not entered"</span>
      } else if row.is_saving {
        <em class="muted" title="Not saved yet">{row.demand}</em>
      } else {
        "{row.demand}"
      }
    }
    "output" => {
      output = row.output else return
      "{output.with_commas()}"
    }
    "spare" => {
      spare = row.spare else return
      if spare < 0 {
        <strong class="danger">"{spare.abs().with_commas()} short"</strong>
      } else {
        {spare.with_commas()}
      }
    }
    else => "{row.limiting}"
  }
}
