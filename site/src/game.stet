// The page's state: the saved story, and the day that's told from it.
import storage
import ./choices { Choice }
import ./story { Story }

live saved = storage.slot("story", Story())

pub live current = @saved.value
pub live day = @current.day()

pub fn choose(choice: Choice) { @saved.change(it => it.choose(choice)) }

pub fn undo() { @saved.change(it => it.undo()) }

pub fn move_on() { @saved.change(it => it.move_on()) }
