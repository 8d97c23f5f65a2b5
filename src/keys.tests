// What a terminal sends for each key, and names for the runs of keys that tests often type.

pub const up = "\x1b[A"
pub const down = "\x1b[B"
pub const right = "\x1b[C"
pub const left = "\x1b[D"
pub const page_down = "\x1b[6~"
pub const backspace = "\x7f"
pub const delete_key = "\x1b[3~"
pub const back_tab = "\x1b[Z"
pub const ctrl_c = "\x03"
pub const ctrl_r = "\x12"
pub const ctrl_u = "\x15"
pub const escape = "\x1b"

// Other keys can follow this Esc. A plain one would join with the next to make Alt.
pub const kitty_escape = "\x1b[27u"

pub fn pasted(text: Str) -> Text { "\x1b[200~{text}\x1b[201~" }

// The rest start at the table. These open the selected child's form, and Tab to one field.
const edit_status = "\r\t\t\t"
pub const edit_gender = "\r\t\t\t\t\t"

// The statuses are in the order enrolled, expected, left.
pub const next_status: Text = "{edit_status}{right}\r"
pub const previous_status: Text = "{edit_status}{left}\r"
pub const enrolled_to_left: Text = "{edit_status}{right}{right}\r"
pub const left_to_enrolled: Text = "{edit_status}{left}{left}\r"
pub const delete_record: Text = "\r{ctrl_r}"

// These choose whoever is first in the list.
pub const add_request = "r\r"
pub const add_separation = "x\r"
pub const remove_request: Text = "r{ctrl_r}"
pub const remove_separation: Text = "x{ctrl_r}"

pub fn keep_apart_from(name: Str) -> Text { "x{name}\r" }

pub fn go_to(name: Str) -> Text { "/{name}\r" }

pub const remove_first_class: Text = "m\t{ctrl_r}\r"

// Types over what the form has for the largest class.
pub fn set_limit_to(typed: Str) -> Text { "m{back_tab}{ctrl_u}{typed}\r" }

pub const take_first_offer = "s\r"

// The draft is "Place the unplaced".
pub const start_draft = "t\r"
