// How scenes read and work the screens. A helper that only one file needs stays in that file.
import test_tabs { BrowserTab, css }
import server/scenarios { TestClient }
import ../../share/calendar { march_days }

// The overview's five figures, from "Output today" to "Days below demand".
pub fn figures(tab: BrowserTab) -> List<Text> { tab.texts(css(".stats dt + dd")) }

// What the chart says of each of these days' output.
pub fn charted_outputs(tab: BrowserTab, first: Int, last: Int) -> List<Int?> {
  march_days(first, last).days().map(day => {
    label = tab.attribute(css("#day-{day}"), "aria-label") else panic("the day isn't shown")
    (try label.cut_text("output ").1).cut(' ').0.to_int()
  })
}

// The days of March that each matching element lies over, when six weeks are shown from the 1st.
pub fn days_under(tab: BrowserTab, selector: Str) -> List<(Int, Int)> {
  track = tab.bounding_box(css(".chart .track"))
  tab.bounding_boxes(css(selector)).map(box => {
    (left, right) = (box.x - track.x, box.x + box.width - track.x)
    (days_in(left / track.width) + 1, days_in(right / track.width))
  })
}

fn days_in(share: F64) -> Int { (share * 42.0).round().to_int_clamped(-99, 99) }

// The Demand table's row for a day of March, while today is the 1st.
fn row_of(day: Int) -> Text { "tbody tr[aria-rowindex='{day + 1}']" }

pub fn demand_row(tab: BrowserTab, day: Int) -> List<Text> { tab.texts(css("{row_of(day)} td")) }

pub fn demand_cell(day: Int) -> Text { css("{row_of(day)} td:nth-child(2)") }

pub fn type_demand(tab: BrowserTab, day: Int, text: Str) {
  tab.double_click(demand_cell(day))
  tab.type(css("tbody input"), text)
  tab.press("enter")
}

pub fn paste_demand(tab: BrowserTab, day: Int, lines: [Text]) {
  tab.click(demand_cell(day))
  tab.paste(css("[role=grid]"), "{lines.join("\n")}\n")
}

// The titles of the requests on Approvals.
pub fn cards(tab: BrowserTab) -> List<Text> { tab.texts(css(".request-card > :first-child a")) }

// Opens Approvals, and its list of ready requests.
pub fn open_list(manager: TestClient, count: Int) -> BrowserTab {
  tab = manager.open_tab("/approvals")
  tab.click("Approve {count} ready requests")
  tab
}

pub fn list_total(tab: BrowserTab) -> List<Text> { tab.texts(css("dialog .together strong")) }

pub fn list_message(tab: BrowserTab) -> List<Text> {
  tab.texts(css(".report :is(p, strong, small)"))
}
