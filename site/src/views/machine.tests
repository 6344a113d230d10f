import test_tabs { css }
import ./helpers { cautions, enter, figures, line, open_new_page, open_old_today }

with test_tabs

test "the hoist's masses reach the output and the pull" {
  tab = open_old_today()
  tab.click("Hoist")
  enter(tab, "Ore in each trip, t", "20.5")
  enter(tab, "Empty skip, t", "10")
  enter(tab, "Mass, kg/m", "25")
  enter(tab, "Wheel and motor, t", "42.5")
  expect figures(tab)[0] == "533 t/h"

  // That's 221.2 kN for the ore, and 135 t at 9.5 / 13.5 m/s².
  expect line(tab, ".pull-chart .line")["25"].round() == 316.0
}

test "the hoist's ratings and rope reach the warnings" {
  tab = open_old_today()
  tab.click("Hoist")
  enter(tab, "Rated pull, kN", "155")
  enter(tab, "Peak pull, kN", "465")
  enter(tab, "Bounce allowed, mm", "126")
  expect figures(tab)[2] == "380%" and cautions(tab).size == 3

  (field, entry) = each(("Stiffness EA, MN", "4000"), ("Damping, % of critical", "30"))
  enter(tab, field, entry)
  expect cautions(tab).size == 2
}

test "an old hoist is allowed 1.20 m/s², and can be allowed from 0.10 to 10.00" {
  tab = open_old_today()
  tab.click("Hoist")
  field = "Allowed acceleration, m/s²"
  for (entry, kept) in [("0.09", "1.20"), ("0.10", "0.10"), ("10.01", "0.10"), ("10.00", "10.00")] {
    enter(tab, field, entry)
    tab.click("4×")
    expect tab.value(field) == kept
  }
}

const edges: List<(Text, Text, Text, Text)> = [
  (
    "Bounce allowed, mm",
    "119",
    "118",
    "The rising skip would bounce more than the 118 mm allowed.",
  ),
  ("Peak pull, kN", "466", "465", "It needs a pull of 466 kN, and the motor's peak is 465 kN."),
  (
    "Allowed acceleration, m/s²",
    "0.71",
    "0.70",
    "Stage 4 reaches 0.71 m/s², where 0.70 m/s² is allowed.",
  ),
  ("Rated pull, kN", "304", "303", "Trip after trip, the motor would overheat."),
]

test "each warning starts just past its limit, and comes alone" {
  set_time_limit(120s)
  (field, enough, too_little, warning) = edges[each(0..edges.size)]
  tab = open_new_page()
  tab.click("Hoist")
  enter(tab, field, enough)
  expect cautions(tab) == []
  if field == "Rated pull, kN" { expect figures(tab)[2] == "100%" }

  enter(tab, field, too_little)
  expect cautions(tab) == [warning] and tab.is_visible("Accepted.") and figures(tab)[0] == "720 t/h"
  if field == "Rated pull, kN" { expect figures(tab)[2] == "101%" }
}
