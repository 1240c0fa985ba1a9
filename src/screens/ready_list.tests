// Approving the ready requests from the screen.
import calls { Seen }
import test_tabs { BrowserTab, css }
import server/scenarios { TestClient, becomes_true, wait }
import ../../share/shutdown { Job }
import ../main { play }
import ../people { invited }
import ../scenes {
  approval, approved, list_approval, plan_of, rename_unit, request, request_pinned, revise,
  set_up_team, shutdown_of, times_approved,
}
import ../history
import ./helpers { figures, cards, open_list, list_total, list_message }
import ../shutdowns

data Round { manager: TestClient, ivy: TestClient, sam: TestClient, ids: List<Text> }

// Three ready requests. They're made out of order, and `ids` has them in the screen's.
fn planning_round() -> Round {
  ((manager, ivy, sam), (flo, _)) = (set_up_team(), invited("flo", :filtering_engineer))
  (bank, pump) = (request_pinned(flo, "Bank 1", 17, 17), request_pinned(ivy, "Pump A", 3, 4))
  train = request_pinned(sam, "Train 1", 10, 11)
  Round { manager, ivy, sam, ids: [pump, train, bank] }
}

fn listed(tab: BrowserTab) -> List<Text> { tab.texts(css("dialog li :is(strong, small, .number)")) }
fn has_button(tab: BrowserTab) -> Bool { tab.screen().contains("ready request") }

const round_as_listed: List<Text> = [
  "Service Pump A", "Pump A · 3–4 Mar 2027", "40 m³",
  "Service Train 1", "Train 1 · 10–11 Mar 2027", "50 m³",
  "Service Bank 1", "Bank 1 · 17 Mar 2027", "20 m³",
]

test "three ready requests are approved in one go" with scenarios, test_tabs {
  play(() => {
    Round { manager, ids, .. } = planning_round()
    tab = open_list(manager, 3)
    expect listed(tab) == round_as_listed and list_total(tab) == ["110 m³"]
    expect tab.count(css("dialog .alert")) == 0

    tab.click("Approve all")
    expect list_message(tab) == ["3 requests were approved."] and tab.count(css("dialog")) == 0
    expect tab.is_visible("No requests are waiting.")
    for id in ids {
      [latest, first] =
        manager.send(Server.history.of_shutdown(id)) else panic("it has two entries")
      expect (latest.deed, latest.person, first.deed) == (:approved, "Plant manager", :requested)
    }

    tab.click("Overview")
    expect figures(tab)[2] == "110 m³"
  })
}

test "requests that share days lose less together" with scenarios, test_tabs {
  play(() => {
    (manager, ivy, sam) = set_up_team()
    ids = [request_pinned(ivy, "Pump A", 8, 9), request_pinned(sam, "Train 1", 8, 9)]
    tab = open_list(manager, 2)
    expect tab.texts(css("dialog .number")) == ["40 m³", "50 m³"] and list_total(tab) == ["50 m³"]

    tab.click("Approve all")
    expect ids.all(id => shutdown_of(ivy, id).status == :approved)
    tab.click("Overview")
    expect tab.is_visible("Mon 8 Mar 2027: output 75 m³, demand 70 m³")
    expect tab.is_visible("Tue 9 Mar 2027: output 75 m³, demand 70 m³")
    expect figures(tab)[3] == "40 m³"
  })
}

test "better dates, a short day or no demand keeps a request off the list"
    with scenarios, test_tabs {
  play(() => {
    ((manager, ivy, sam), (flo, _)) = (set_up_team(), invited("flo", :filtering_engineer))
    manager.send(approval(manager, request_pinned(sam, "Train 1", 10, 11)))
    _ = (
      request(ivy, "Pump A", 3, 4),
      request_pinned(sam, "Train 2", 15, 15),
      request_pinned(flo, "Bank 1", 17, 17),
    )
    _ = (request_pinned(ivy, "Pump C", 20, 20), request_pinned(ivy, "Pump B", 33, 33))
    tab = open_list(manager, 2)
    expect tab.texts(css("dialog li strong")) == ["Service Bank 1", "Service Pump C"]
    expect list_total(tab) == ["40 m³"]

    tab.click("Approve all")
    expect cards(tab) == ["Service Pump A", "Service Train 2", "Service Pump B"]
    expect not has_button(tab)
  })
}

test "the open list stays as it is, and a changed request is left" with scenarios, test_tabs {
  play(() => {
    Round { manager, ivy, sam, ids } = planning_round()
    tab = open_list(manager, 3)
    revise(sam, ids[1], job => Job { ..job, title: "New membranes" })
    _ = request_pinned(ivy, "Pump B", 24, 24)
    expect becomes_true(15s, () => cards(tab).size == 4)
    expect listed(tab) == round_as_listed and list_total(tab) == ["110 m³"]

    tab.click("Approve all")
    expect list_message(tab) == [
      "2 requests were approved. 1 request was not:",
      "Service Train 1",
      "Train 1 · 10–11 Mar 2027",
      "It has changed since the list was opened.",
    ]
    expect ids.map(id => shutdown_of(ivy, id).status) == [:approved, :requested, :approved]
    expect cards(tab) == ["New membranes", "Service Pump B"]
  })
}

test "a request that has got dearer is left" with scenarios, test_tabs {
  play(() => {
    ((manager, ivy, sam), (flo, _)) = (set_up_team(), invited("flo", :filtering_engineer))
    train = approved(manager, sam, "Train 1", 8, 9)
    ids = [request_pinned(ivy, "Pump A", 8, 9), request_pinned(flo, "Bank 1", 17, 17)]
    tab = open_list(manager, 2)
    sam.send(Server.shutdowns.cancel(Seen.of(shutdown_of(sam, train))))
    expect becomes_true(15s, () => tab.texts(css(".cost strong"))[0] == "Costs 40 m³")
    expect tab.texts(css("dialog .number")) == ["0 m³", "20 m³"] and list_total(tab) == ["20 m³"]

    tab.click("Approve all")
    expect list_message(tab) == [
      "1 request was approved. 1 request was not:",
      "Service Pump A",
      "Pump A · 8–9 Mar 2027",
      "It would now cost 40 m³.",
    ]
    expect ids.map(id => shutdown_of(ivy, id).status) == [:requested, :approved]
  })
}

test "only the manager has the button, and only for two or more" with scenarios, test_tabs {
  play(() => {
    Round { manager, ivy, ids, .. } = planning_round()
    before = plan_of(manager)
    for person in [ivy, invited("oz").0] {
      theirs = person.open_tab("/approvals")
      expect cards(theirs).size == 3 and not has_button(theirs)
      expect person.send(list_approval(person, ids)) fails e and e.kind == :forbidden
    }

    tab = open_list(manager, 3)
    if each(true, false) { tab.click("Back") } else { tab.press("Escape") }
    expect tab.count(css("dialog")) == 0
      and list_message(tab).is_empty()
      and plan_of(manager) == before

    tab.click("Approve: Service Pump A")
    expect has_button(tab)
    tab.click("Approve: Service Train 1")
    expect cards(tab) == ["Service Bank 1"] and not has_button(tab)
  })
}

test "the list warns of requests that don't fit together, and the later is left"
    with scenarios, test_tabs {
  play(() => {
    (manager, ivy, _) = set_up_team()
    _ = (request_pinned(ivy, "Pump B", 4, 5), request_pinned(ivy, "Pump A", 3, 4))
    tab = open_list(manager, 2)
    problem = "On Thu 4 Mar 2027, Intake would hold output to 40 m³, which is 30 m³ below demand."
    expect list_total(tab) == ["100 m³"] and tab.has_text(css("dialog .alert"), problem)

    tab.click("Approve all")
    expect list_message(tab) == [
      "1 request was approved. 1 request was not:",
      "Service Pump B",
      "Pump B · 4–5 Mar 2027",
      "It no longer fits. {problem}",
    ]
    expect cards(tab) == ["Service Pump B"]
  })
}

test "of two requests for the same days, the one that was made first goes ahead"
    with scenarios, test_tabs {
  play(() => {
    (manager, ivy, _) = set_up_team()
    ids = [request_pinned(ivy, "Pump B", 3, 4), request_pinned(ivy, "Pump A", 3, 4)]
    tab = open_list(manager, 2)
    expect tab.texts(css("dialog li strong")) == ["Service Pump B", "Service Pump A"]
    expect list_total(tab) == ["120 m³"]
    expect tab.has_text(css("dialog .alert"), "These don't all fit together.")

    tab.click("Approve all")
    expect ids.map(id => shutdown_of(ivy, id).status) == [:approved, :requested]
    expect list_message(tab) == [
      "1 request was approved. 1 request was not:",
      "Service Pump A",
      "Pump A · 3–4 Mar 2027",
      "It no longer fits. On Wed 3 Mar 2027, Intake would hold output to 40 m³, which is 30 m³ below demand.",
    ]
  })
}

test "the list stays as it is when its units are renamed and none of it is waiting"
    with scenarios, test_tabs {
  play(() => {
    (Round { manager, ids, .. }, (deputy, _)) = (planning_round(), invited("di", :manager))
    tab = open_list(manager, 3)
    rename_unit(deputy, "Pump A", "Pump Z")
    _ = deputy.send(list_approval(deputy, ids))
    expect becomes_true(15s, () => cards(tab).is_empty())
    expect listed(tab) == round_as_listed and list_total(tab) == ["110 m³"]

    tab.click("Approve all")
    expect list_message(tab)[0] == "0 requests were approved. 3 requests were not:"
    expect ids.all(id => times_approved(manager, id) == 1)
  })
}

type Trouble = double_click | second_press | lost_reply | repeat | long_outage

test "each approval is recorded once, whatever befalls the press" with scenarios, test_tabs {
  set_time_limit(2m)
  play(() => {
    Round { manager, ids, .. } = planning_round()
    tab = open_list(manager, 3)
    match each(Trouble.all) {
      :double_click => tab.double_click("Approve all")
      :second_press => {
        tab.set_network(:late_reply(5s))
        for _ in 0..2 { tab.click("Approve all") }
        tab.press("Escape")
        expect tab.is_disabled("Back")
      }
      :lost_reply => {
        tab.set_network(:lost_reply(1))
        tab.click("Approve all")
      }
      :repeat => {
        tab.set_network(:repeat(2s))
        tab.click("Approve all")
      }
      :long_outage => {
        tab.set_network(:lost_reply(100))
        tab.click("Approve all")
        wait(1m)
        expect list_message(tab).is_empty() and tab.is_enabled("Back")
        tab.set_network(:ok)
        tab.click("Approve all")
      }
    }

    wait(30s)
    expect list_message(tab) == ["3 requests were approved."]
    expect ids.all(id => times_approved(manager, id) == 1)
  })
}

test "a message stays until it's dismissed or the screen is left" with scenarios, test_tabs {
  play(() => {
    Round { manager, ivy, .. } = planning_round()
    tab = open_list(manager, 3)
    tab.click("Approve all")
    _ = (request_pinned(ivy, "Pump B", 20, 20), request_pinned(ivy, "Pump C", 21, 21))
    wait(10m)
    tab.click("Approve 2 ready requests")
    tab.click("Approve all")
    expect list_message(tab) == ["3 requests were approved.", "2 requests were approved."]

    tab.click(css(".report:has(+ .report) button"))
    expect list_message(tab) == ["2 requests were approved."]
    tab.click("Plant")
    expect list_message(tab).is_empty()
    tab.back()
    expect tab.is_visible("No requests are waiting.") and list_message(tab).is_empty()
  })
}
