// What a terminal sends for each key. Tests write Tab, Enter and Esc as "\t", "\r" and "\x1b".
pub const up = "\x1b[A"
pub const down = "\x1b[B"
pub const right = "\x1b[C"
pub const left = "\x1b[D"
pub const shift_tab = "\x1b[Z"
pub const backspace = "\x7f"
pub const delete = "\x1b[3~"
pub const page_down = "\x1b[6~"
const f1 = "\x1bOP"

// The keys of one byte, but for the terminal's Ctrl-C and Ctrl-Z, and then some longer ones.
pub fn every_key() -> List<Text> {
  List.filled_by(128, byte => "{Char(u8(byte))}").filter(key => key is not "\x03" | "\x1a")
    + [up, down, right, left, shift_tab, delete, f1, "é", "Ж"]
}
