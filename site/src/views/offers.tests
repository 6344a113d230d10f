import test_tabs { BrowserTab, css, wait }
import ../rules/helpers as studies { roomy_trip }
import ./helpers {
  availability_field, cautions, cells, draft_text, enter, figures, open_new_page, open_study,
  rewrite_draft, save_as, store_draft,
}

with test_tabs

fn find(tab: BrowserTab) {
  tab.click("Find the seconds")
  wait(1s)
}

fn offered(tab: BrowserTab) -> List<Text> { tab.texts(css(".offer h3")) }

fn outcome(tab: BrowserTab) -> Text { tab.texts(css(".search p")).join("") }

// Her own trip is at 0, and the offers follow.
fn column_at(tab: BrowserTab, at: Int) -> List<Text> {
  tab.texts(css(".comparison tbody tr > :nth-child({at + 2})"))
}

test "using either of Today's offers gives its figures, as one step that saves no version" {
  set_time_limit(120s)
  tab = open_new_page()
  find(tab)
  expect offered(tab) == ["One more trip", "The most"] and tab.is_disabled("Undo")
  expect column_at(tab, 0) == ["720", "24", "147.4 s", "96%", "119 mm", "466 kN", "0.71 m/s²"]
  expect column_at(tab, 1)[..2] == ["750", "25"]
  expect column_at(tab, 2)[1].to_int() is some(trips) and trips >= 26

  first_found = tab.texts(css(".search"))
  for at, name in ["One more trip", "The most"] {
    shown = column_at(tab, at + 1)
    tab.click("Use this: {name}")
    expect figures(tab) == ["{shown[0]} t/h", shown[2], shown[3], shown[4]]
    expect tab.screen().contains("Peak {shown[5].replace(" kN", "")}, RMS")
    expect tab.texts(css(".steepest")).max() == "steepest {shown[6]}"
    expect tab.is_visible("Accepted.") and cautions(tab) == []
    expect ["1. Load", "13. Dump", "14. Changeover"].map(leg => tab.value("{leg} time"))
      == ["12.0", "10.0", "3.0"]
    expect offered(tab) == [] and tab.count(css(".versions .name")) == 3

    tab.click("Undo")
    expect figures(tab)[1] == "147.4 s" and tab.is_disabled("Undo") and offered(tab) == []
    find(tab)
    expect tab.texts(css(".search")) == first_found
  }
}

test "a refused trip gets only the most, with each entry's old and new values" {
  set_time_limit(120s)
  tab = open_new_page()
  enter(tab, "4. Accelerate time", "10")
  find(tab)
  expect offered(tab) == ["The most"] and column_at(tab, 0)[..3] == ["Refused", "–", "144.9 s"]

  fields = tab.texts(css(".offer li > :first-child"))
  (before, listed) = (fields.map(field => tab.value(field)), tab.texts(css(".offer .values")))
  tab.click("Use this: The most")
  expect fields.size > 1 and tab.is_visible("Accepted.")
  for i, field in fields {
    (was, unit) = (before[i], if field.ends_with("speed") { "m/s" } else { "s" })
    expect listed[i] == "{if was == "10" { "10.0" } else { was }} → {tab.value(field)} {unit}"
  }
}

test "the roomy trip gets one offer, and two once it may brake at 1.43 m/s²" {
  set_time_limit(120s)
  tab = open_study(roomy_trip())
  find(tab)
  expect offered(tab) == ["One more trip"] and column_at(tab, 1)[..2] == ["810", "27"]
  expect tab.texts(css(".offer li")) == ["4. Brake time 20.0 → 16.6 s"]

  tab.click("Hoist")
  enter(tab, "Allowed acceleration, m/s²", "1.43")
  find(tab)
  expect column_at(tab, 1)[1] == "27" and column_at(tab, 2)[..3] == ["840", "28", "128.5 s"]
  expect tab.texts(css(".offer:last-child li")) == ["4. Brake time 20.0 → 7.0 s"]
}

test "at 50%, an offer has the same tonnes beside her trip, in the editor and as a version" {
  set_time_limit(120s)
  tab = open_study(roomy_trip())
  enter(tab, "4. Brake time", "5")
  tab.click("Hoist")
  enter(tab, "Allowed acceleration, m/s²", "1.43")
  enter(tab, availability_field, "50")
  expect figures(tab)[..2] == ["420 t/h", "127.5 s"]
  expect cautions(tab) == [
    "Stage 4 reaches 2.00 m/s², where 1.43 m/s² is allowed.",
    "The descending skip would bounce more than the 300 mm allowed.",
  ]

  find(tab)
  expect offered(tab) == ["The most"] and column_at(tab, 0)[..3] == ["420", "14", "127.5 s"]
  expect column_at(tab, 1)[..3] == ["420", "14", "128.5 s"]
  expect tab.texts(css(".offer li")) == ["4. Brake time 5.0 → 7.0 s"]
  tab.click("Use this: The most")
  expect figures(tab)[..2] == ["420 t/h", "128.5 s"]
  save_as(tab, "Roomy")
  expect cells(tab, 2)[0] == "420" and cells(tab, 5)[0] == "128.5 s"
}

// At 74% there are 2664 s, so 20 trips need 133.2 s. At 50%, 14 need 128.5 s.
test "one more trip is one more in the available time" {
  set_time_limit(120s)
  tab = open_study(roomy_trip())
  enter(tab, availability_field, "74")
  find(tab)
  expect offered(tab) == ["One more trip"] and column_at(tab, 0)[..2] == ["570", "19"]
  expect column_at(tab, 1)[..3] == ["600", "20", "133.2 s"]

  enter(tab, availability_field, "50")
  find(tab)
  expect offered(tab) == []
  expect outcome(tab).ends_with("found is 129.2 s, and one more trip needs 128.5 s.")
}

test "another availability takes the offers away, or drops the search, for good" {
  set_time_limit(120s)
  tab = open_study(roomy_trip())
  is_finished = each(true, false)
  tab.click("Find the seconds")
  if is_finished { wait(1s) }
  expect outcome(tab).starts_with(if is_finished { "Found 1 offer." } else { "Searching" })
  for percent in ["75", "100"] {
    enter(tab, availability_field, percent)
    wait(1s)
    expect outcome(tab) == "" and offered(tab) == []
  }
}

const none_found = "No offer was found. The search can't try every trip, so one may still exist."

test "with no offer, a clean trip is told the quickest cycle found and the one that's needed" {
  set_time_limit(120s)
  tab = open_study(roomy_trip(braking: 16.6))
  for quickest in ["129.2", "133.3"] {
    find(tab)
    expect offered(tab) == []
    expect outcome(tab)
      == "{none_found} The quickest clean cycle that it found is {quickest} s, and one more trip needs 128.5 s."
    tab.click("Lock 4. Brake")
  }
}

test "a motor that can't lift the ore gets no offer, and the trip is as it was" {
  set_time_limit(120s)
  tab = open_new_page()
  tab.click("Hoist")
  enter(tab, "Peak pull, kN", "300")
  kept = draft_text(tab)
  find(tab)
  expect outcome(tab) == none_found and draft_text(tab) == kept
}

test "any change takes the offers away, or drops the search, and undoing it brings nothing back" {
  set_time_limit(180s)
  tab = open_study(roomy_trip())
  is_finished = each(true, false)
  for step in ["limit", "lock", "loading", "corner", "open", "other tab"] {
    tab.click("Find the seconds")
    if is_finished { wait(1s) }
    expect outcome(tab).starts_with(if is_finished { "Found 1 offer." } else { "Searching" })
    match step {
      "limit" => {
        tab.click("Shaft and limits")
        enter(tab, "Top speed, m/s", "15")
        tab.click("Stages")
      }
      "lock" => tab.click("Lock 4. Brake")
      "loading" => enter(tab, "1. Load time", "9")
      "corner" => tab.press_in("End of 4. Brake", "right")
      "open" => {
        tab.press_in("Open Flat out", "enter")
        tab.click("Replace")
      }
      else => rewrite_draft(tab, `"dumping":10.0`, `"dumping":9.0`)
    }

    expect outcome(tab) == "" and offered(tab) == []
    if step == "other tab" { store_draft(tab, roomy_trip()) } else { tab.click("Undo") }
    wait(1s)
    expect outcome(tab) == "" and figures(tab)[1] == "135.0 s"
  }
}

test "lowering Worn guides takes Today's offers away, and playing the preview doesn't" {
  set_time_limit(120s)
  tab = open_new_page()
  find(tab)
  tab.type("Time in the cycle", "400")
  tab.click("Shaft and limits")
  expect offered(tab).size == 2
  enter(tab, "Zone 3 limit", "9")
  expect offered(tab) == []
}

test "cancelling a search leaves no offer, and nothing to undo" {
  set_time_limit(120s)
  tab = open_new_page()
  tab.click("Find the seconds")
  expect outcome(tab) == "Searching for a clean trip…" and tab.is_focused("Cancel")
  tab.click("Cancel")
  wait(1s)
  expect outcome(tab) == "" and offered(tab) == []
  expect tab.is_disabled("Undo") and tab.is_enabled("Find the seconds")
}

test "an offer doesn't replace an edit that this tab missed" {
  tab = open_study(roomy_trip())
  find(tab)
  rewrite_draft(tab, `"dumping":10.0`, `"dumping":9.0`, is_heard: false)
  tab.click("Use this: One more trip")
  expect figures(tab)[1] == "134.0 s" and offered(tab) == [] and tab.is_disabled("Undo")
}

test "two offers fit a phone, a tablet and a laptop" {
  set_time_limit(120s)
  var study = roomy_trip()
  study.hoist.allowed_acceleration = 1.43
  tab = open_study(study)
  find(tab)
  for width in [360, 800, 1280] {
    tab.resize(width, 800)
    expect not tab.overflows_horizontally(css("html, .search, .comparison"))
  }
}

// README.md's example follows these steps.
test "Today's offer of one more trip can be used, saved and compared" {
  set_time_limit(120s)
  tab = open_new_page()
  expect figures(tab)[..2] == ["720 t/h", "147.4 s"]
  find(tab)
  expect tab.texts(css(".offer:first-child li"))
    == ["2. Accelerate speed 0.50 → 0.68 m/s", "3. Creep time 9.5 → 6.2 s"]

  tab.click("Use this: One more trip")
  expect figures(tab) == ["750 t/h", "144.0 s", "96%", "144 mm"] and cautions(tab) == []
  save_as(tab, "Quicker creep")
  expect tab.texts(css(".versions .name"))
    == ["Flat out", "Tuned to the rope", "Quicker creep", "Today"]
  expect cells(tab, 3)[2] == "+30"
}
