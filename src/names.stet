// How children and classes are named and sorted for staff.
import unicode
import ./year { Details, Id, Year }

// A place can be kept before anyone knows who will take it.
pub fn name_of(details: Details) -> Str {
  if details.name.is_empty() { "Kept place" } else { details.name }
}

// Children who share a name are told apart by the class that they're in now.
pub fn label(year: Year, id: Id) -> Text {
  claim result.starts_with(year.children[id].details.name)

  details = year.child(id).details
  is_shared =
    year.children.any((other, child) => other != id and child.details.name == details.name)
  if is_shared and not details.current_class.is_empty() {
    "{name_of(details)} of {details.current_class}"
  } else {
    name_of(details)
  }
}

pub fn labels(year: Year, ids: [Id]) -> Text {
  claim every id in ids { result.contains(label(year, id)) }

  ids.map(id => label(year, id)).join(", ")
}

pub fn whereabouts(year: Year, id: Id) -> Text {
  child = year.child(id)
  if child.class is some(letter) {
    "{letter}"
  } else if child.is_unplaced() {
    "unplaced"
  } else {
    "left"
  }
}

pub fn label_with_class(year: Year, id: Id) -> Text {
  "{label(year, id)} ({whereabouts(year, id)})"
}

// Says why these details can't be entered, if they can't. `editing` is the child whose they are.
pub fn objection(year: Year, details: Details, editing: Id? = none) -> Text? {
  name = match_key(details.name)
  if name.is_empty() {
    return if details.status == :expected { none } else { "Only a kept place can have no name." }
  }

  current_class = match_key(details.current_class)
  is_repeated = year.children.any((id, child) => {
    id != editing
      and match_key(child.details.name) == name
      and match_key(child.details.current_class) == current_class
  })

  if not is_repeated { return none }
  "{details.name} is already here. A namesake needs another current class or a fuller name."
}

// Gives text that looks the same one spelling, with one space between words and no line breaks.
pub fn tidy(text: Str) -> Text {
  var kept = ""
  for char in text.chars {
    if not is_stray_mark(char) { kept.push_char(char) }
  }

  unicode.words(unicode.nfc(kept)).join(" ")
}

// These invisible marks, most of them for direction, come along with copied text. The joiners
// aren't among them, since they change how a name is written in Persian or Hindi.
fn is_stray_mark(char: Char) -> Bool {
  char is '\u{ad}' | '\u{61c}' | '\u{200b}' | '\u{200e}' | '\u{200f}' | '\u{202a}'..='\u{202e}'
    | '\u{2060}'..='\u{2069}' | '\u{feff}'
}

// Two names, or two current classes, are the same if this is. A saved file's may not be tidy.
pub fn match_key(text: Str) -> Text { unicode.name_key(tidy(text)) }

// Ignores case and accents, so that Élodie comes between Eli and Emma.
pub fn sort_key(name: Str) -> Text {
  var key = ""
  for char in unicode.fold_full(unicode.nfd(name)).chars {
    if unicode.char_width(char) > 0 { key.push_char(char) }
  }

  key
}

expect sort_key("eli") < sort_key("Élodie") < sort_key("Emma")
