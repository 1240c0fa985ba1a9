// The buttons that decide a shutdown's fate. Each passes the shutdown as the person saw it, so a
// screen that's out of date decides nothing.
import calls { Seen }
import icons { Icon }
import widgets/dialog
import widgets/toasts
import ../../share/appraisal { Appraisal }
import ../../share/calendar { Day }
import ../../share/shutdown { Shutdown }
import ../../src/approvals
import ../../src/shutdowns

pub view ManagerButtons(planned: Shutdown, found: Appraisal, today: Day) {
  live decision = calls.deciding_on(planned)
  live verb = if planned.status is :approved { "Withdraw approval" } else { "Decline" }
  var is_declining = false

  // The cost changes as the manager watches, and they may have read it when it was lowest. Sending
  // that stops a press after a rise, and not after a fall, which their own approvals often cause.
  var lowest_loss = found.quote.loss

  task follow_cost {
    restart on found.quote.loss

    @lowest_loss = min(@lowest_loss, found.quote.loss)
  }

  if planned.can_change(today) and planned.status is not :declined {
    <button aria-label="{@verb}: {planned.job.title}" on.click={@is_declining = true}>
      {@verb}
    </button>
  }
  if planned.phase(today) is :waiting {
    <button
      class="primary"
      aria-label="Approve: {planned.job.title}"
      disabled={found.refusal() is not none}
      on.click={
        agreed_loss = @lowest_loss
        // The refusal names the new cost, so the next press agrees to it.
        @lowest_loss = found.quote.loss
        // allow(unchecked-edit): `deciding_on` would stop a press after a fall too.
        await Server.approvals.approve(@decision.seen, Seen.of(agreed_loss))
        toasts.show("“{planned.job.title}” is approved.", kind: :success)
      }
    >
      <Icon name={icons.check}/>
      "Approve"
    </button>
  }
  if @is_declining {
    <dialog.Dialog aria-label="Give a reason" on.close={@is_declining = false}>
      <form
        on.submit={
          await Server.approvals.decline(@decision.seen, form)
          @is_declining = false
        }
      >
        <h2>"{@verb}: {planned.job.title}"</h2>
        <p class="muted">"The engineer will see your reason, and can ask again."</p>
        <label>"Reason" <textarea name="reason" required autofocus></textarea></label>
        <footer>
          <button type="button" on.click={@is_declining = false}>"Back"</button>
          <button class="danger">{@verb}</button>
        </footer>
      </form>
    </dialog.Dialog>
  }
}

pub view EngineerButtons(planned: Shutdown, today: Day) {
  live decision = calls.deciding_on(planned)

  if planned.can_end_early(today) {
    <button
      on.click={
        detail = "Today becomes its last day, and the unit counts as working from tomorrow."
        if await dialog.confirm(
          "End this shutdown early?",
          detail: detail,
          accept: "End it today",
        ) {
          await Server.shutdowns.end_early(@decision.seen)
        }
      }
    >
      "End early"
    </button>
  }
  if planned.can_change(today) {
    <button
      on.click={
        is_sure = await dialog.confirm(
          "Cancel “{planned.job.title}”?",
          detail: "A canceled shutdown can't be brought back.",
          accept: "Cancel it",
          decline: "Keep it",
          is_destructive: true,
        )
        if is_sure { await Server.shutdowns.cancel(@decision.seen) }
      }
    >
      "Cancel the shutdown"
    </button>
    <a class="button primary" href="/shutdowns/{planned.id}/edit">"Move or edit"</a>
  }
}
