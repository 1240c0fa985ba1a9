// Saves what the manager enters in the Demand table, in order, and says what wasn't saved. All of
// this outlasts the screen, since a reply may come after they've left it.
import time
import widgets/toasts
import ../../share/calendar { Day, horizon }
import ../../share/plant { Volume }
import ../../share/wording { listed, span_text }
import ../../src/demand { DemandChange }

// The entries that the server hasn't answered, oldest first. An entry is one figure or one paste.
var unanswered = List<List<DemandChange>>()

// What the newest entry changes, which is only said once it's saved.
var changed = ""

// The line under the table.
pub live progress = if @unanswered.is_empty() { @changed } else { "Saving…" }

// The figures that are on their way to the server. The table shows these, so that a correction is
// made to the manager's own last figure, and not to the one that it's about to replace.
pub live on_their_way = latest_figures(
  Server.demand.set_days.pending.map(it => (it.args.first, it.args.last, it.args.volume)),
  @unanswered,
)

fn latest_figures(
  runs: [(time.Date, time.Date, Volume)],
  entries: [List<DemandChange>],
) -> Map<Day, Volume> {
  var figures = Map<Day, Volume>()
  for (first, last, volume) in runs {
    for day in first.day_number()..=min(last.day_number(), first.day_number() + horizon) {
      figures[day] = volume
    }
  }

  for entry in entries {
    for cell in entry { figures[cell.day] = cell.volume }
  }

  figures
}

// `report` is what to say if it's saved.
pub fn save(entry: List<DemandChange>, report: Str) {
  tell.stop_for(:unsent)
  @changed = report
  @unanswered.push(entry)
  send_oldest()
}

// For an entry that can't be sent. The manager sees this at once, so it goes with their next entry.
pub fn refuse(reason: Str) {
  @changed = ""
  tell(:unsent, "Nothing was saved. {reason}")
}

pub fn forget_report() { @changed = "" }

action send_oldest() {
  queue if running

  entry = copy @unanswered[0]
  days = listed(calendar.runs_of(entry.map(cell => cell.day)).map(run => span_text(run)))
  tell.stop_for(:sent(days))
  await Server.demand.change(entry) catch error {
    (@unanswered, @changed) = (without_oldest(@unanswered), "")
    fate = if error.kind is :uncertain { "The demand may not have been" } else { "Nothing was" }
    tell(:sent(days), "{fate} saved for {days}. {error.message}")
    return
  }

  _ = @unanswered.remove(0)
}

// What's left when the oldest entry is refused. The next figure for each of its days now replaces
// what that entry would have, so a colleague's change stops it too, and nothing else does.
fn without_oldest(entries: [List<DemandChange>]) -> List<List<DemandChange>> {
  var replaced = Map.of(entries[0], cell => (cell.day, cell.was)), rest = entries[1..].list()
  for edit entry in rest {
    for edit cell in entry {
      if replaced.swap_remove(cell.day) is some(was) { cell.was = was }
    }
  }

  rest
}

// What a message is about: an entry that couldn't be sent, or one that was sent for these days.
type Subject = unsent | sent(days: Text)

// The manager may be typing further down when the server's refusal comes, so this stays until it's
// dismissed or those days are sent again. Stet's own notice would go with the next entry.
action tell(subject: Subject, message: Text) {
  restart if running for subject

  _ = await toasts.show_with_button(message, "OK", kind: :error, duration: 0s)
}
