// Chooses the keys that each row of the comparison shows, and fits them to its width.
import ./keyboard { Key, count_presses }
import ./trips { Trip }
import ./wording { key_names }

pub data Row {
  order: Text?,
  presses: Size,
  lines: List<List<Key>>,
  has_losing_key: Bool = false,
  is_shortened: Bool = false,
}

// There's no limit to the free keys, so a trip that's wider than `columns` is shortened to its
// letters, which go on as many lines as they need. The losing key is never left out.
pub fn Row.for_trip(trip: Trip, columns: Int, losing_at: Size? = none) -> Row {
  in_full = keys_to_show(trip, losing_at, is_usually_shown)
  is_shortened = width_of(in_full) > columns
  lines: List<List<Key>> = if is_shortened {
    into_lines(keys_to_show(trip, losing_at, key => key is :letter(_)), columns)
  } else {
    [in_full]
  }

  presses = count_presses(trip.keys)
  Row { order: trip.order, presses, lines, has_losing_key: trip.has(losing_at), is_shortened }
}

// These keys are there to be typed, so they're never shortened. They wrap as they're drawn.
pub fn Row.to_type(order: Str, keys: [Key]) -> Row {
  Row { order, presses: count_presses(keys), lines: [keys.filter(is_usually_shown)] }
}

// Every row that fills an order ends with Enter, so that goes without saying.
fn is_usually_shown(key: Key) -> Bool { key is not :fetch }

fn keys_to_show(trip: Trip, losing_at: Size?, is_shown: fn(Key) -> Bool) -> List<Key> {
  var kept = List<Key>()
  for at, key in trip.keys {
    if is_shown(key) or losing_at == trip.from + at { kept.push(key) }
  }

  kept
}

fn width_of(keys: [Key]) -> Int { key_names(keys).sum(name => name.text.char_count()) }

// Each line takes as many whole keys as it has room for.
fn into_lines(keys: [Key], columns: Int) -> List<List<Key>> {
  var lines = List<List<Key>>(), from = 0
  for at in 1..keys.size {
    if width_of(keys[from..=at]) > columns {
      lines.push(keys[from..at])
      from = at
    }
  }

  lines.push(keys[from..])
  lines
}
