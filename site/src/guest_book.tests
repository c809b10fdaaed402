import test_tabs { css }
import ./browsing { begin, click_through, open_story }
import ./day { tell }
import ./playing { lived_at_random, lived_in_a_crowd, played }
import ./stories { only_the_mirror, perfect_day }
import ./story { story_of }

with test_tabs

test "five climbs, clicked through, fill the guest book" {
  set_time_limit(120s)
  tab = begin()
  for index, climb in perfect_day {
    click_through(tab, climb)
    onward = if index < 4 {
      "Wake up as {Porter.all[index + 1].title}"
    } else {
      "Open the guest book"
    }

    click_through(tab, onward)
  }

  expect tab.texts(css(".account h3")) == ["Berta", "Anselm", "Ilse", "Matteo", "Odile"]
  expect tab.texts(css(".account[data-porter=odile] h4"))[..5]
    == ["7:20 · Station", "8:10 · Dairy", "9:40 · Gully", "11:10 · Chapel", "13:20 · Glacier"]

  // Odile has the blanket that Berta took on the first climb, and Ilse has the rope.
  expect tab.texts(css(".account[data-porter=berta] .improvised"))[0]
    == "I took the crampons from the shed."
}

test "the written accounts give each meeting the same time and place" {
  tab = open_story(story_of(lived_at_random(u64(each(1..6)))))
  expect tab.count(css(".account .meeting")) > 0
  for one in Porter.all {
    for other in Porter.all {
      ours = tab.texts(css(".account[data-porter={one.name}] [data-with={other.name}]"))
      theirs = tab.texts(css(".account[data-porter={other.name}] [data-with={one.name}]"))
      expect ours.map(line => when_and_where(line)) == theirs.map(line => when_and_where(line))
    }
  }
}

fn when_and_where(line: Str) -> Text { line.cut_text(" found ").0.cut_last(' ').0 }

// No claim covers a view, so this ties the page to `passages`, where the proofs stop.
test "the page shows each porter's passages word for word" {
  day = tell(lived_in_a_crowd(u64(each(0..2))), none)
  tab = open_story(story_of(day.records))
  for teller in Porter.all {
    lines = passages(day.log, day.records, teller).flat_map(passage => passage.lines)
    expect tab.texts(css(".account[data-porter={teller.name}] .meeting"))
      == lines.filter(line => line.met is not none).map(line => line.text)
    expect unspaced(tab.texts(css(".account[data-porter={teller.name}] p:not(.remark)")))
      == unspaced(lines.map(line => line.text))
  }
}

// A meeting is a button, which the style sheet sets apart, so there's no space after it.
fn unspaced(texts: [Text]) -> Text { texts.join("").replace(" ", "") }

test "a meeting lights up in both accounts, and opens as a picture" {
  tab = open_story(played(perfect_day))
  meeting = css(".account[data-porter=berta] .meeting", text: "At 8:50 at the Dairy Ilse found me.")
  tab.hover(meeting)
  expect tab.texts(css(".pointed-at"))
    == ["At 8:50 at the Dairy Ilse found me.", "At 8:50 at the Dairy I found Berta."]

  tab.click(meeting)
  expect tab.attribute(css("dialog .figure[data-porter=ilse]"), "transform")
    == "translate(690.0 672.0)"
  expect tab.texts(css("dialog p")) == [
    "Ilse: “At 8:50 at the Dairy I found Berta.”",
    "Berta: “At 8:50 at the Dairy Ilse found me.”",
  ]

  // The frame is centered across on the Dairy.
  expect tab.attribute(css("dialog .map"), "viewBox") == "510 512 360 230"
  tab.click("Close")
  expect tab.count(css("dialog")) == 0
}

test "a borrower writes of the crampons as them, and of the blanket as it" {
  tab = open_story(only_the_mirror())
  expect tab.has_text(
    css(".account[data-porter=anselm]"),
    "I borrowed the crampons from Ilse, who could spare them.",
  )
  expect tab.has_text(
    css(".account[data-porter=matteo]"),
    "I borrowed the blanket from Anselm, who could spare it.",
  )
}
