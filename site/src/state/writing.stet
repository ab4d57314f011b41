// Changes to the phrases. Each fails with a Refusal if a face is kept that can't say the new day.
import ../rules/entries
import ../rules/lines { Line, Revision }
import ./dial
import ./studio

// Also fails if the line clashes with another.
pub fn save(revision: Revision) {
  studio.change(it => it.reword(lines.with_line(it.recipe.wording, revision)))
  try_out(revision.line())
}

pub fn remove(line: Line) {
  studio.change(it => it.reword(lines.without_line(it.recipe.wording, line)))
}

// Turns the clock to a time when the line is said.
pub fn try_out(line: Line) {
  minute = lines.time_to_see(studio.recipe.wording, dial.stretches, line, dial.shown) else return
  dial.show(minute)
}

// Also fails if the text can't be a name.
pub fn rename_hour(hour: Int, text: Str) {
  name = entries.read_name(text)
  studio.change(it => {
    var wording = copy it.recipe.wording
    wording.hour_names[hour % 12] = name
    it.reword(wording)
  })
}
