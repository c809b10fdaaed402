#!/usr/bin/env python3
"""Plants one mistake at a time in a copy of the project, and expects a check to catch it.

Run it from the project's top. Given words, it plants only the mistakes whose titles have one.
"""
import re
import shutil
import subprocess
import sys
import tempfile
from pathlib import Path

# Each has a title, a module, the right code, the wrong code, and the check that has to fail.
MISTAKES = [
    # A test has to catch each of these.
    ("a fork misjudges the load", "hints",
     "if fit(load, place) == :awkward {", "if fit(load, place) == :hopeless {", "test climb"),
    ("the goat can be caught twice", "options",
     " and not scene.favors_done.has(place) { found", " { found", "test climb"),
    ("16:30 is still daylight", "cues",
     "walker.busy_until >= dusk", "walker.busy_until > dusk", "test day"),
    ("one dent still counts as perfect", "voices",
     "walker.dents > 0", "walker.dents > 1", "test hut"),
    ("no second say with someone who's stuck", "scene",
     "not walker.stuck_say_spent.has(other)", "not walker.usual_say_spent.has(other)",
     "test meetings"),
    ("a block holds nobody up", "meetings",
     "scene.delay(other, block_minutes)", "scene.delay(other, 0)", "test meetings"),
    ("help slows a porter who's nearly free", "meetings",
     "min(remaining, help_minutes)", "help_minutes", "test meetings"),
    ("help excuses an errand", "meetings",
     "max(remaining, help_minutes)", "help_minutes", "test meetings"),
    ("help is forgotten", "meetings",
     "helped_by.push(porter)", "helped_by.push(other)", "test meetings"),
    ("the host speaks before the newcomer", "cues",
     "{ -walker.arrived_at }", "{ walker.arrived_at + 1 }", "test meetings"),
    ("a porter leaves before another arrives", "cues",
     ":camp => 0", ":camp => 4", "test accounts"),
    ("the ferry is back too soon", "effects",
     "{ scene.now + minutes }", "{ scene.now + minutes - 10 }", "test effects"),
    ("a heading has the wrong time", "narration",
     "arrived_at = entry.scene.now", "arrived_at = entry.scene.now + 10", "test accounts"),
    ("a meeting names the wrong porter", "narration",
     '{ "me" } else { host.title }', '{ "me" } else { entry.porter.title }', "test accounts"),
    ("the page drops a passage", "guest_book",
     "day.records, teller) {", "day.records, teller)[1..] {", "test guest_book"),
    ("the lantern can't be lent", "equipment",
     "self == :lantern or ahead", "ahead", "test meetings"),
    ("a newcomer speaks before a tool is put away", "cues",
     ":ask(:packing(_))  => 1", ":ask(:packing(_))  => 3", "test meetings"),
    ("climbing over a porter holds them up", "meetings",
     "=> scene.dent(other)", "=> { scene.dent(other); scene.delay(other, 10) }", "test effects"),
    ("another's improvising is in italics", "narration",
     "entry.porter == teller and entry.is_improvised", "entry.is_improvised", "test narration"),
    ("a bystander swaps borrower and lender", "narration",
     "{doer.title} borrowed the {gear.name} from {other.title}",
     "{other.title} borrowed the {gear.name} from {doer.title}", "test narration"),
    ("the chart misdates a meeting", "chart",
     "x={x_of(day, entry.scene.now)}", "x={x_of(day, entry.scene.now + 60)}", "test replay"),
    ("a meeting's picture is of another place", "guest_book",
     "close_up={entry.place()}", "close_up={:station}", "test guest_book"),
    ("a meeting's picture quotes one side twice", "guest_book",
     "sentence(entry, teller)", "sentence(entry, entry.porter)", "test guest_book"),
    ("the cards run ahead of the map", "app",
     "<Roster scene={game.shown_scene}", "<Roster scene={game.day.scene}", "test roster"),
    ("a held key keeps choosing", "hotkeys",
     "if event.repeat { return }", "", "test hotkeys"),
    ("the bathtub strolls over the Ridge", "mountain",
     ":bathtub | :larches or :ridge ", ":bathtub | :larches ", "test mountain"),
    ("a sofa can be buttered", "equipment",
     ":sofa | :gully                => none", ":sofa | :gully => :butter", "test mountain"),
    ("a good night always takes time", "effects",
     "| :facing => 10", "| _ => 10", "test meetings"),
    ("the lantern's holder is warned of the night", "hints",
     "and is_benighted(scene, porter)", "and walker.busy_until >= dusk", "test hints"),
    ("giving up a climb drops whichever one is saved", "game",
     "change_story(meant, it => it.keep", "change_story(@current, it => it.keep", "test game"),
    ("the notebook gives a meeting's time twice", "news",
     "text = undated_sentence(", "text = sentence(", "test notebook"),
    ("the clock runs backward after going back", "game",
     "play_from(F64(@day.scene.now))", "play_from(F64(@last_telling.scene.now))", "test hut"),
    ("going back goes to the last choice at a place", "story",
     "log.find_where(", "log.find_last_where(", "test story"),
    ("the warden gives a tie to the latest change", "warden_search",
     "if outcome.beats(@tally) {",
     "if outcome.beats(@tally) or (outcome == @tally and @plan is not none) {",
     "test warden_advice"),
    ("the warden tries two changes when one would help", "warden_search",
     "if best.plan is not none { return best.plan }", "", "test warden_advice"),
    ("the warden's second change is made too soon", "warden_search",
     "last.position + 1", "last.position", "test warden_advice"),
    ("the warden promises today's tally", "warden_wording",
     "tally(advice.better.day()", "tally(advice.today.day()", "test warden_panel"),
    ("the warden says nothing of dents on the mountain", "warden_wording",
     "false | 0 =>", "false | 0..=9 =>", "test warden_wording"),
    ("the advice outlasts the story", "hut",
     "key={game.current}", "", "test warden_panel"),
    ("Show me writes over another tab's story", "game",
     "if change_story(advice.today, it", "@saved.read_again()\n  if change_story(@current, it",
     "test warden_panel"),
    ("the warden repeats the choice that he replaces", "warden_search",
     "to_repeat: @to_repeat }",
     "to_repeat: if keeps_deeds { copy @to_repeat } else { record_of(records, @porter) } }",
     "test warden_panel"),
    ("the warden's second change forgets what the first turned down", "warden_search",
     "with_one_more(single.changes, single.to_repeat, later)",
     "with_one_more(single.changes, record_of(records, single.porter), later)",
     "test warden_advice"),
    ("the warden looks for a second change in a day that repeats the first's old choice",
     "warden_search", "single.remainder(records)",
     "Plan { ..single, to_repeat: record_of(records, single.porter) }.remainder(records)",
     "test warden_advice"),
    ("porters are drawn over the signs", "map",
     "player={player}/> } </svg>",
     "player={player}/>\n    }\n    for position in positions(scene, time) {\n      <Figure position={position}"
     " walker={scene.walker(position.porter)} is_player={false} lamplight={0.0}/>\n    }\n  </svg>",
     "test map"),
    ("the slow clock's note is under every account", "guest_book",
     "wardens_note(day.scene, teller)", "wardens_note(day.scene, :anselm)", "test slow_clock"),
    ("the slow clock's note misses the dents at his last stop", "guest_book",
     "wardens_note(day.scene, teller)",
     "wardens_note((day.log.last_where(entry => entry.porter == teller and entry.deed == :arrived)"
     " else never).scene, teller)", "test slow_clock"),
    ("the slow clock gets into the evening's summary", "narration",
     "time_text(walker.arrived_at)", "time_text(walker.arrived_at - 15 * walker.dents)",
     "test slow_clock"),
    ("tearing out erases whichever story is saved", "erasing",
     "if is_accepted { meant }", "if is_accepted { game.current }", "test game"),
    ("beginning replaces an unreadable save unannounced", "game",
     " or @is_save_unreadable != was_unreadable", " or (was_unreadable and not @is_save_unreadable)",
     "test game"),
    ("a walk to the lantern is warned of", "hints",
     "arrive(edit scene, porter)", "if scene.now < dusk { arrive(edit scene, porter) }",
     "test hints"),
    ("a loan's hint goes by the lender's record", "hints",
     "record_of(records, other)", "record_of(records, prompt.porter)", "test hints"),
    ("a loan's hint counts a fork that's behind the borrower", "hints",
     "walker.place == obstacle", "walker.place == :hut", "test hints"),
    ("the crowd's measures fall behind the style sheet", "measures",
     "aside_step * phone_scale", "aside_step * 1.15", "test map"),

    # The proofs have to catch these with no help from a test.
    ("the latest choice is repeated first", "memory",
     "record.first_where(decision => decision.place == place and options",
     "record.last_where(decision => decision.place == place and options", "prove decide"),
    ("pocketing counts as kind", "temperament",
     "(:pocket(_))                        => Conduct { kindness: -100 }",
     "(:pocket(_)) => Conduct { kindness: 100 }", "prove site/src/temperament.stet"),
    ("neutral choices dilute a trait", "temperament",
     "scores.count(score => score != 0)", "scores.size", "prove site/src/temperament.stet"),
    ("kindness hardly counts toward a distance", "temperament",
     "+ kindness * kindness", "+ kindness.abs()", "prove site/src/temperament.stet"),
    ("a piece is left at its home", "effects",
     "hand(gear, :place(scene.walker(porter).place))", "hand(gear, :place(gear.home))",
     "prove carry_out"),
    ("a favor is paid from the shed", "effects",
     "held_by(:place(place))", "held_by(:place(:station))", "prove carry_out"),
    ("a tool that was left isn't offered", "options",
     " or scene.kit.lies_at(place, tool)", "", "prove crossings"),
    ("one choice is logged and another is made", "effects",
     "=> carry_out(edit scene, porter, choice)",
     "=> carry_out(edit scene, porter, if choice == :force { :wait_for_help } else { choice })",
     "prove perform"),
    ("nobody meets on the Ridge", "day",
     "place == :hut { return [] }", "place is :hut | :ridge { return [] }",
     "prove meetings_on_arrival"),
    ("a stuck porter is left again and again", "meetings",
     ":abandon | :good_night {", ":good_night {", "prove perform"),
    ("a late gesture is made again and again", "options",
     "and not scene.walker(porter).gestures_made.has((other, gesture))", "", "prove can_still_make"),
    ("there's no late gesture before setting off", "options",
     "topic is :halt | :crossing | :route", "topic is :halt | :crossing", "prove on_offer"),
    ("a porter who has had their halt goes on without the lantern", "cues",
     "(walker.stage == :halting and scene.kit", "(scene.kit", "prove cue_for"),
    ("the host dates a meeting by their own arrival", "narration",
     '"At {time_text(entry.scene.now)}',
     '"At {time_text(entry.scene.walker(teller else host).arrived_at)}', "prove sentence"),
    ("the slow clock dates a meeting", "narration",
     '"At {time_text(entry.scene.now)}',
     '"At {time_text(entry.scene.now - minutes_slow(entry.scene, teller else host))}',
     "prove sentence"),
    ("the slow clock is as slow all day as it is at night", "narration",
     "minutes_slow(entry.scene, teller)", "minutes_slow(log[log.size - 1].scene, teller)",
     "prove passages"),
    ("every load is a slow clock", "slow_clock",
     "porter.load == :clock", "porter.load != :sofa", "prove wardens_note"),
    ("the book leaves out the host's side", "narration",
     "if not concerns(entry, teller) {", "if not concerns(entry, teller) or entry.deed == :met(teller) {",
     "prove passages"),
    ("going back keeps the choices that weren't made", "story",
     "= choices_made(log[..moment], porter)",
     "= @before[Int(porter)].filter(made => made.place.meters < place.meters)",
     "prove site/src/story.stet"),
    ("carrying on goes by the new climb", "story",
     "record: old_climb,", "record: copy @records[Int(player)],",
     "prove site/src/story.stet"),
    ("carrying on repeats what was turned down", "story",
     "left_to_repeat(old_climb, so_far.log, player)", "old_climb",
     "prove site/src/story.stet"),
    ("a choice is turned down at every place", "turning_down",
     "recorded.place != place or recorded.choice", "recorded.choice", "prove after_answering"),
    ("a late gesture is never the old answer", "turning_down",
     "on_offer(scene, player, topic, to_repeat)", "on_offer(scene, player, topic, [])",
     "prove after_answering"),
    ("a choice that's turned down drops out of the temperament", "memory",
     "past = temperament(memory.record)", "past = temperament(memory.to_repeat)", "prove decide"),
    ("only a halt counts as having come up", "news",
     "entry.place(), topic) is none", "entry.place(), if topic == :jam { topic } else { :halt }) is none",
     "prove site/src/news.stet"),
    ("more dents beat fewer", "tally",
     "(@delivered, @perfect, other.dents) > (other.delivered, other.perfect, @dents)",
     "(@delivered, @perfect, @dents) > (other.delivered, other.perfect, other.dents)",
     "prove site/src/tally.stet"),
    ("Show me opens the guest book, and loses the old climb", "warden_advice",
     "story.choose(change.to) story.carry_on()",
     "story.choose(change.to)\n    story.carry_on()\n    story.move_on()", "prove followed"),
]


def verdict(project, check):
    """A mistake that doesn't compile, or a prover that runs out of time, hasn't been caught."""
    command, target = check.split()
    if command == "test":
        target = f"site/src/{target}.tests"
    run = subprocess.run(["stet", command, target], cwd=project, capture_output=True, text=True)
    if run.returncode == 0:
        return "passed"
    report = run.stdout + run.stderr
    if re.search(r":\d+: (failed|not proved|this claim is false)", report):
        return "caught"
    sys.exit(f"`stet {command} {target}` gave no verdict:\n{report}")


def planted(title, module, right, wrong):
    """The module with the mistake in it. The formatter realigns tables, so any spacing matches."""
    source = Path("site/src", f"{module}.stet").read_text()
    pattern = r"\s+".join(re.escape(word) for word in right.split())
    mistaken, count = re.subn(pattern, lambda _: wrong.strip(), source)
    if count != 1:
        sys.exit(f"Can't plant '{title}': its code is in {count} places.")
    return mistaken


def main(words):
    chosen = [each for each in MISTAKES if not words or any(word in each[0] for word in words)]

    # Code that has moved is reported now, and not some minutes into the run.
    sources = [planted(*mistake[:-1]) for mistake in chosen]

    missed = 0
    with tempfile.TemporaryDirectory() as folder:
        project = Path(folder, "project")
        shutil.copytree(".", project, ignore=shutil.ignore_patterns(".git", "tmp", "node_modules"))
        for (title, module, _, _, check), mistaken in zip(chosen, sources):
            if verdict(project, check) != "passed":
                sys.exit(f"Can't plant '{title}': its check already fails.")

            path = project / "site/src" / f"{module}.stet"
            source = path.read_text()
            path.write_text(mistaken)
            is_caught = verdict(project, check) == "caught"
            path.write_text(source)
            print(f"{'caught' if is_caught else 'MISSED'}: {title} ({check})", flush=True)
            missed += not is_caught
    return 1 if missed else 0


if __name__ == "__main__":
    sys.exit(main(sys.argv[1:]))
