// How keys are written, in the comparison and in hints.
import extra/tui { Run }
import ./hindsight { LosingKey }
import ./keyboard { Key, keycap }
import ./styles { run }

pub fn in_presses(count: Int) -> Text { count.with_noun("press", "presses") }

pub fn lost_at(losing: LosingKey) -> Text {
  name = match losing.key {
    :letter(letter) => "{keycap(letter)}"
    :erase => "Backspace"
    :fetch | :open | :back => key_name(losing.key).text
  }

  "Lost at {name}, with {in_presses(losing.presses)} spent."
}

pub fn key_names(keys: [Key]) -> List<Run> {
  var runs = List<Run>()
  for at, key in keys {
    is_word = key is :fetch | :open | :back
    if at > 0 and (is_word or keys[at - 1] is :open | :back) { runs.push(run(" ")) }
    runs.push(key_name(key))
  }

  runs
}

fn key_name(key: Key) -> Run {
  match key {
    :letter(letter) => run("{Char(letter)}", styles.wanted)
    :erase => run("←", styles.bad)
    :fetch => run("Enter", styles.faded)
    :open => run("Tab", styles.faded)
    :back => run("Esc", styles.faded)
  }
}
