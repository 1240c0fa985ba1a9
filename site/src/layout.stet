// What the screens share.
import avatar { Avatar }
import icons { Icon }
import router
import widgets/dialog
import widgets/menus
import widgets/toasts
import widgets/tooltips
import ../../src/account { Me }
import ../../src/overview
import ./sign_in { SignInAgain }
import ../../share/plant { Unit }

// Goes around every screen.
view Layout(children: view()) {
  <title>"Maintenance in the Shadow"</title>
  if Server.session_ended { <SignInAgain/> }

  // An invisible screen keeps its typing and its scroll position.
  <div class.signed-out={Server.session_ended}>children()</div>

  // The last title wins, and the screen's may be private.
  if Server.session_ended { <title>"Sign in again"</title> }
}

// Goes around the screens that a visitor can see.
pub view Plain(children: view()) in Layout { <main class="flow narrow">children()</main> }

// Goes around the screens that need an account.
pub view Shell(children: view()) in Layout {
  live me = await Server.account.me()
  live whole_plan = await Server.overview.current()
  live waiting = @whole_plan.waiting().size

  // One team's plan changes what another's costs, so every screen follows the others' changes.
  task live { await Server.follow_changes() }

  <div class="shell">
    <header>
      <a class="brand" href="/"><Icon name={icons.droplets}/>"In the Shadow"</a>
      <nav>
        <a href="/" aria-current={current("")}><Icon name={icons.chart_gantt}/>"Overview"</a>
        <a href="/shutdowns" aria-current={current("shutdowns")}>
          <Icon name={icons.wrench}/>"Shutdowns"
        </a>
        <a href="/breakdowns" aria-current={current("breakdowns")}>
          <Icon name={icons.triangle_alert}/>"Breakdowns"
        </a>
        <a href="/approvals" aria-current={current("approvals")}>
          <Icon name={icons.stamp}/>
          "Approvals"
          if @waiting > 0 { <span class="badge warning">"{@waiting}"</span> }
        </a>
        <a href="/demand" aria-current={current("demand")}><Icon name={icons.gauge}/>"Demand"</a>
        <a href="/plant" aria-current={current("plant")}><Icon name={icons.factory}/>"Plant"</a>
      </nav>
      <AccountMenu me={@me}/>
    </header>
    <main class="flow">children()</main>
  </div>
  <dialog.ConfirmDialog/>
  <toasts.ToastList/>
  <tooltips.Tooltips/>
}

fn current(section: Str) -> Literal? {
  if (router.segments().first() else "") == section { "page" } else { none }
}

view AccountMenu(me: Me) {
  <menus.Menu class="ghost account" aria-label="Your menu">
    view label() {
      <Avatar name={me.name}/>
      <span class="wide-only">
        {me.name}
        if me.name != me.role.label { <small>{me.role.label}</small> }
      </span>
    }
    if me.role is :manager { <menus.MenuLink href="/people">"People"</menus.MenuLink> }
    <menus.MenuLink href="/account">"Your account"</menus.MenuLink>
    <menus.MenuItem on.click={Server.sign_out("/")}>"Sign out"</menus.MenuItem>
  </menus.Menu>
}

// An input and its label. If what's typed is refused, Stet puts the reason after the label, inside
// the div.
pub view Field(label: Str, ...input) {<div><label>{label} <input .../></label></div>}

// A select can't wrap its text, so the chosen unit's name is drawn over it.
pub view UnitField(units: [Unit], chosen_id: Text?, ...select) {
  <label class="unit-field">
    "Unit"
    <select ...>
      for unit in units { <option value={unit.id}>{unit.name}</option> }
    </select>
    <span class="chosen-unit" aria-hidden="true">
      if units.first_where(it => it.id == chosen_id) is some(unit) { {unit.name} }
    </span>
  </label>
}
