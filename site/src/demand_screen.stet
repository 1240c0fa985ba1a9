// Each day's demand, beside the output that's planned for it. The manager edits it here.
import widgets/toasts
import ../../share/calendar { Day, date_of, horizon }
import ../../src/demand
import ../../src/overview
import ./attention { ShortDays }
import ./demand_grid { DemandGrid }
import ./layout { Field, Shell }

view DemandScreen() at "/demand" in Shell {
  live current = await Server.overview.current()

  <title>"Demand"</title>
  <header>
    <hgroup>
      <h1>"Demand"</h1>
      <p>
        "A shutdown can be approved only on days whose demand has been entered and would be met."
      </p>
    </hgroup>
  </header>
  <ShortDays current={@current}/>
  <div class="with-aside">
    <div><DemandGrid current={@current}/></div>
    if @current.role is :manager { <RangeForm today={@current.today}/> }
  </div>
}

view RangeForm(today: Day) {
  live earliest = date_of(today)
  live latest = date_of(today + horizon)

  <form
    class="card"
    on.submit={
      await Server.demand.set_days(form)
      toasts.show("The demand has been saved.", kind: :success)
    }
  >
    <h2>"Set a run of days"</h2>
    <Field label="First day" name="first" type="date" min="{@earliest}" max="{@latest}" required/>
    <Field label="Last day" name="last" type="date" min="{@earliest}" max="{@latest}" required/>
    <Field label="Demand, in m³ a day" name="volume" inputmode="numeric" required/>
    <button class="primary">"Set demand"</button>
    <small class="muted">
      "This replaces what those days had. You can also type in the table's Demand column, or paste a column of figures from a spreadsheet."
    </small>
  </form>
}
