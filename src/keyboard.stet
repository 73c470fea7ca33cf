// What a terminal sends for the keys that aren't letters, apart from "\r" and "\t". Only tests use
// these. It isn't a .tests file, since test/run.stet couldn't import one.
pub const up = "\x1b[A"
pub const down = "\x1b[B"
pub const right = "\x1b[C"
pub const left = "\x1b[D"
pub const alt_left = "\x1b[1;3D"
pub const home = "\x1b[H"
pub const end = "\x1b[F"
pub const page_up = "\x1b[5~"
pub const page_down = "\x1b[6~"
pub const shift_tab = "\x1b[Z"
pub const escape = "\x1b"
pub const backspace = "\x7f"
pub const ctrl_c = "\x03"
pub const clear = "\x15"  // Ctrl-U, which empties a field
