// What a terminal sends for the keys that have no plain character. Enter is \r, and Tab is \t.
// The tests in src/ use these too.

pub const esc = "\x1b"
pub const backspace = "\x7f"
pub const ctrl_h = "\x08"  // Some terminals send this for Backspace.

pub const hint = "\x14"     // Ctrl-T
pub const restart = "\x12"  // Ctrl-R
pub const give_up = "\x07"  // Ctrl-G
pub const go_back = "\x10"  // Ctrl-P
pub const quit = "\x11"     // Ctrl-Q

// The game has no action of its own for these.
pub const ctrl_a = "\x01"
pub const ctrl_c = "\x03"

pub const up_arrow = "\x1b[A"
pub const down_arrow = "\x1b[B"
pub const right_arrow = "\x1b[C"
pub const left_arrow = "\x1b[D"

pub const paste_start = "\x1b[200~"
pub const paste_end = "\x1b[201~"
