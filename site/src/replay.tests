import test_tabs { css, wait }
import ./browsing { open_story }
import ./playing { played }
import ./stories { perfect_day }

with test_tabs

test "the slider shows where everyone was" {
  tab = open_story(played(perfect_day))
  tab.type("Time of day", "{7 * 60 + 25}")
  expect tab.count(css(".replay .figure")) == 1

  // Odile is buttering the bathtub in the Gully.
  tab.type("Time of day", "{9 * 60 + 50}")
  expect tab.texts(css(".replay time")) == ["9:50"]
  expect tab.attribute(css(".figure[data-porter=odile]"), "transform") == "translate(455.0 478.0)"
}

test "the day plays from dawn, and can be stopped" {
  tab = open_story(played(perfect_day))
  tab.click("Play the day")
  wait(1510ms)
  tab.click("Stop")
  wait(1s)
  expect tab.texts(css(".replay time")) == ["8:00"]
}

test "the chart follows a porter's stops, and has a ring for each meeting in the book" {
  tab = open_story(played(perfect_day))
  expect 2 * tab.count(css(".chart circle")) == tab.count(css(".account .meeting"))

  // From 7:00 to 18:00, a minute is 10/11 of a unit. Ilse is at the Station from 7:40 to 7:50, and
  // on the Footbridge from 8:10 to 8:30.
  expect tab.attribute("Time of day", "max") == "{18 * 60}"
  ilse = tab.attribute(css(".chart [data-porter=ilse]"), "points") else ""
  expect ilse.starts_with("126,404 135,404 154,374 172,374 ")

  // The first meeting is at 8:50 at the Dairy, where a meter is a fifth of a unit.
  ring = css(".chart circle:first-of-type")
  expect (tab.attribute(ring, "cx"), tab.attribute(ring, "cy")) == (some("190"), some("344"))
}

test "the legend is evenly spaced, and clear of the chart and its time line" {
  set_time_limit(120s)
  tab = open_story(played(perfect_day))
  expect tab.texts(css(".legend li")) == ["Berta", "Anselm", "Ilse", "Matteo", "Odile"]
  for width in [320, 1280] {
    tab.resize(width, 800)
    names = tab.bounding_boxes(css(".legend li"))
    gaps = List.filled_by(4, left => names[left + 1].x - names[left].x - names[left].width)
    expect gaps.all(gap => gap > 8.0 and (gap - gaps[0]).abs() < 1.0)
    expect not tab.overflows_horizontally(css(".replay"))
    expect not names.any(name => name.overlaps(tab.bounding_box(css(".chart"))))
  }
}
