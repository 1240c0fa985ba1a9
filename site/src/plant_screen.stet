// The plant's units, stage by stage. The manager adds, edits and removes them here.
import calls
import editing { Draft }
import icons { Icon }
import widgets/dialog
import ../../share/plant { Stage, Unit, Volume }
import ../../share/wording { water }
import ../../src/overview
import ../../src/units { UnitDetails }
import ./attention { ShortDays }
import ./layout { Field, Shell }

view PlantScreen() at "/plant" in Shell {
  live current = await Server.overview.current()

  <title>"Plant"</title>
  <header>
    <hgroup>
      <h1>"Plant"</h1>
      <p>"Water passes through all three stages, so the smallest of them sets the day's output."</p>
    </hgroup>
  </header>
  <ShortDays current={@current}/>
  <div class="columns stages">
    for stage in Stage.all key stage {
      <StageCard
        stage={stage}
        members={@current.present_units().filter(unit => unit.stage == stage)}
        may_edit={@current.role is :manager}
      />
    }
  </div>
}

view StageCard(stage: Stage, members: [Unit], may_edit: Bool) {
  live total = members.filter_map(unit => unit.capacities.latest()).sum(volume => Int(volume))
  var is_adding = false

  <article class="card stack stage-card {stage.name}">
    <hgroup>
      <h2>{stage.label}</h2>
      <p>"{water(@total)} a day with every unit working"</p>
    </hgroup>
    if members.is_empty() { <p class="empty">"This stage has no units yet."</p> }
    <ul class="list" tabindex="-1">
      for unit in members {
        capacity = unit.capacities.latest() else continue
        <UnitRow unit={unit} capacity={capacity} may_edit={may_edit}/>
      }
    </ul>
    if may_edit {
      <button aria-label="Add a unit to {stage.label}" on.click={@is_adding = true}>
        <Icon name={icons.plus}/>
        "Add a unit"
      </button>
    }
    if @is_adding { <NewUnit stage={stage} on.close={@is_adding = false}/> }
  </article>
}

view UnitRow(unit: Unit, capacity: Volume, may_edit: Bool) {
  live decision = calls.deciding_on(unit)
  var is_editing = false

  <li>
    <div>{unit.name}</div>
    <span class="number">{water(capacity)}</span>
    if may_edit {
      <button class="ghost icon small" aria-label="Edit {unit.name}" on.click={@is_editing = true}>
        <Icon name={icons.pencil}/>
      </button>
      <button
        class="ghost icon small"
        aria-label="Remove {unit.name}"
        on.click={
          is_sure = await dialog.confirm(
            "Remove {unit.name}?",
            detail: "It's out of the plant from today, and still counts on earlier days.",
            accept: "Remove",
            is_destructive: true,
          )
          if is_sure { await Server.units.remove(@decision.seen) }
        }
      >
        <Icon name={icons.trash}/>
      </button>
    }
    if @is_editing {
      <UnitEditor unit={unit} capacity={capacity} on.close={@is_editing = false}/>
    }
  </li>
}

view NewUnit(stage: Stage, on.close) {
  <dialog.Dialog aria-label="Add a unit" on.close={on.close()}>
    <form
      on.submit={
        _ = await Server.units.add(stage, form)
        on.close()
      }
    >
      <h2>"Add a unit to {stage.label}"</h2>
      <p class="muted">"It counts from today. Earlier days stay as they were."</p>
      <Field label="Name" name="name" required autocomplete="off"/>
      <Field label="Capacity, in m³ a day" name="capacity" inputmode="numeric" required/>
      <footer>
        <button type="button" on.click={on.close()}>"Cancel"</button>
        <button class="primary">"Add"</button>
      </footer>
    </form>
  </dialog.Dialog>
}

view UnitEditor(unit: Unit, capacity: Volume, on.close) {
  var draft = Draft.of(UnitDetails { name: unit.name, capacity })

  <dialog.Dialog aria-label="Edit a unit" on.close={on.close()}>
    <form
      edits={edit @draft}
      key={unit.id}
      on.submit={
        await Server.units.update(unit.id, form)
        on.close()
      }
    >
      <h2>"Edit {unit.name}"</h2>
      <p class="muted">"A new capacity counts from today. A new name applies to every day."</p>
      <Field label="Name" value={edit @draft.name} required autocomplete="off"/>
      <Field
        label="Capacity, in m³ a day"
        value={edit @draft.capacity}
        inputmode="numeric"
        required
      />
      <footer>
        <button type="button" on.click={on.close()}>"Cancel"</button>
        <button class="primary">"Save"</button>
      </footer>
    </form>
  </dialog.Dialog>
}
