import ./day { Day, tell }
import ./equipment { Gear }
import ./hints { hint }
import ./narration { sentence }
import ./playing { lived_either_way, questions_of }
import ./porters { Porter }

// Every question and option of a day, and every deed as each porter would tell it.
fn all_that_is_said(day: Day) -> List<Text> {
  var said = List<Text>()
  for (prompt, scene) in questions_of(day) {
    said.push(situation(prompt, scene))
    for choice in prompt.options {
      said.push("{label(choice, prompt.place)}. {hint(choice, prompt, scene, day.records)}")
    }
  }

  said + day.log.flat_map(entry => Porter.all.filter_map(teller => sentence(entry, teller)))
}

test "nothing that's said of the crampons has \"it\", nor of other equipment \"them\"" (
  seed: u64,
  is_crowded: Bool,
) {
  for text in all_that_is_said(tell(lived_either_way(seed, is_crowded), none)) {
    // A loan's hint may end by quoting a choice, such as “Try it anyway”.
    words = text.cut_text("“").0.lower_ascii().replace(".", "").replace(",", "").words().list()
    if words.has("crampons") {
      expect not words.has("it") and not words.has("its")
    } else if Gear.all.any(gear => words.has(gear.name)) {
      expect not words.has("them") and not words.has("their")
    }
  }
}
