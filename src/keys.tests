// What a terminal sends for each key that has a name. Tests write Enter as \r and Tab as \t.
pub const up = "\x1b[A"
pub const down = "\x1b[B"
pub const right = "\x1b[C"
pub const end_key = "\x1b[F"
pub const page_up = "\x1b[5~"
pub const page_down = "\x1b[6~"
pub const shift_tab = "\x1b[Z"
pub const escape = "\x1b"
pub const backspace = "\x7f"
pub const delete = "\x1b[3~"
pub const ctrl_c = "\x03"
pub const ctrl_z = "\x1a"

// This is Ctrl-U, which erases a text field up to its cursor, so that it can be typed afresh.
pub const clear_field = "\x15"
