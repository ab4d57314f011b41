// Changes to the phrases.
import ../rules/lines { Line }
import ./dial
import ./studio

// Fails with a Mistake if the line clashes with another.
pub fn save(line: Line, replaced: Line?) {
  wording = lines.with_line(studio.recipe.wording, line, replaced)
  studio.change(it => it.recipe.wording = wording)
  try_out(line)
}

pub fn remove(line: Line) {
  studio.change(it => it.recipe.wording = lines.without_line(it.recipe.wording, line))
}

// Turns the clock to a time when the line is said.
pub fn try_out(line: Line) {
  minute = lines.time_to_see(studio.recipe.wording, studio.stretches, line, dial.shown) else return
  dial.show(minute)
}
