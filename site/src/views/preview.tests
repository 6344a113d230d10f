import test_tabs { css, wait }
import ./helpers { open_new_page, open_old_today }

with test_tabs

test "the preview plays by itself, pauses, and starts over at the end" {
  tab = open_old_today(is_playing: true)
  tab.set_frame_rate(5)
  wait(10s)
  expect tab.texts(css(".readings dt"))[0] == "5. Hold"

  tab.click("Pause")
  paused = tab.texts(css(".readings dd"))
  wait(5s)
  expect tab.texts(css(".readings dd")) == paused

  tab.click("12×")
  tab.click("Play")
  wait(9s)
  expect tab.texts(css(".readings dt"))[0] == "1. Load"
}

test "the slider shows any moment, in figures and in the picture" {
  tab = open_old_today(is_playing: true)
  tab.type("Time in the cycle", "60")
  expect tab.texts(css(".readings dd")) == ["6.0 s", "1000.0 m", "0.0 m/s"]
  expect tab.attribute(css(".skip .ore"), "height") == "11.5"

  // The cruise began at 62 s and 390 m up. The picture has 2 m, or 0.114 m/s, to a unit.
  tab.type("Time in the cycle", "770")
  expect tab.texts(css(".readings dd")) == ["77.0 s", "400.0 m", "14.0 m/s"]
  expect tab.attribute(css(".marker"), "cy") == "318"
  expect (tab.attribute(css(".by-depth.rising"), "points") else "").contains(" 298.5,318 ")

  tab.type("Time in the cycle", "1374")
  expect tab.texts(css(".readings dd")) == ["137.4 s", "0.0 m", "0.0 m/s"]
  expect tab.attribute(css(".skip .ore"), "height") == "0"
}

test "a zone is drawn at its depths" {
  tab = open_old_today(is_playing: true)
  expect tab.count(css(".zone rect[y='468'][height='80'][x='263.5']")) == 1
}

test "the skip is drawn at its depth, and moved by its bounce" {
  tab = open_old_today()

  // At 33 s it's 86 m up, which is at 575 in the picture. It has also bounced up by over 100 mm,
  // which is drawn as 7 or 8 more.
  tab.type("Time in the cycle", "330")
  place = tab.attribute(css(".skip"), "transform") else ""
  y = place.replace("translate(72,", "").replace(")", "").to_float() else panic("no place")
  expect 566.5 < y < 568.5
}

test "with the focus in no field, P plays the preview and pauses it" {
  tab = open_new_page()
  tab.click(css("h1"))
  tab.press("p")
  expect tab.is_visible("Pause") and not tab.is_visible("Play")
  tab.press("p")
  expect tab.is_visible("Play") and not tab.is_visible("Pause")
}
