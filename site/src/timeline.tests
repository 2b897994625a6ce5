import test_tabs { css, open_tab, wait }

import ./tab_helpers { nearest }

with test_tabs

test "Play starts from the beginning, and stops by itself at the stall" {
  tab = open_tab("/")
  tab.click("Play")
  expect tab.texts(css(".caption")) == ["Before the update · 12 old copies serving."]
  wait(900ms)
  expect tab.texts(css(".caption")) == ["Wave 1 · 2 new copies starting."]
  wait(30s)
  expect tab.texts(css(".caption")) == ["Wave 7 · Stalled, with no place for 2 new copies."]
  expect tab.is_visible("Play") and tab.is_disabled("Step forward")
}

test "Pause holds the moment, and Play goes on from it" {
  tab = open_tab("/")
  tab.click("Play")
  wait(1700ms)
  tab.click("Pause")
  wait(5s)
  expect tab.texts(css(".caption")) == ["Wave 1 · 2 new copies ready so far."]
  tab.click("Play")
  wait(900ms)
  expect tab.texts(css(".caption")) == ["Wave 2 · 2 old copies stopping."]
}

test "picking a moment interrupts the playing, and redraws the machines" {
  tab = open_tab("/")
  tab.click("Play")
  tab.type("Moment of the update", "3")
  wait(5s)
  expect tab.count(css(".block.is-stopping")) == 2 and tab.count(css(".block.is-starting")) == 0
  tab.click("Step forward")
  expect tab.count(css(".block.is-stopping")) == 0 and tab.count(css(".block.is-starting")) == 2
  expect tab.count(css(".reasons .badge")) == 0
}

test "the chart's bars and limits are to scale, and a click on a column picks its moment" {
  tab = open_tab("/?copies=2&old=1024&new=1024&machines=a-2-0&extra=1&missing=1")
  chart = tab.bounding_box(css(".chart"))
  one_copy = chart.height / 3.0
  heights = ["old_serving", "stopping", "starting", "new_serving", "unplaced"].map(kind => {
    bars = tab.bounding_boxes(css(".bar.is-{kind}")).filter(it => it.height > 0.0)
    bars
      .map(it => "{nearest((it.x - chart.x) * 7.0 / chart.width)}:{nearest(it.height / one_copy)}")
      .join(" ")
  })

  // Each entry is a moment, and its number of copies.
  expect heights == ["0:2 1:1 2:1 3:1", "1:1 4:1", "2:1 5:1", "3:1 4:1 5:1 6:2", "2:1 3:1"]
  expect tab.texts(css(".limit")) == ["At most 3", "At least 1"]
  expect nearest((tab.bounding_box(css(".floor")).y - chart.y) / one_copy) == 2

  tab.point_at("Moment of the update", chart.width * 4.9 / 7.0, 50.0)
  tab.pointer_down()
  tab.pointer_up()
  expect tab.texts(css(".caption")) == ["Wave 2 · 1 old copy stopping."]
}

test "an update that finishes plays to its end" {
  tab = open_tab("/")
  tab.click("Allow 1 missing")
  tab.click("Play")
  wait(30s)
  expect tab.texts(css(".caption")) == ["Wave 6 · Finished, with 12 new copies serving."]
  expect tab.count(css(".block.is-new_serving")) == 12
    and tab.count(css(".block.is-old_serving")) == 0
}

test "the box that the focus ring goes around leaves room beside every label" {
  tab = open_tab("/?copies=100&old=64&new=64&machines=a-16-0&extra=100&missing={each(0, 100)}")
  tab.resize(each(1280, 360), 800)
  ring = tab.bounding_box(css(".timeline"))
  for label in tab.bounding_boxes(css(".chart span")) {
    expect ring.x + 3.0 <= label.x and label.x + label.width + 3.0 <= ring.x + ring.width
    expect ring.y + 3.0 <= label.y and label.y + label.height + 3.0 <= ring.y + ring.height
  }
}
