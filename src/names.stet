// How children's names are written, compared and sorted. src/namesakes.stet goes the other way, and
// says which child a name means.
import unicode
import ./year { Details, Id, Year }

// A place can be kept before anyone knows who will take it.
pub fn name_of(details: Details) -> Str {
  if details.name.is_empty() { "Kept place" } else { details.name }
}

// Children who share a name are told apart by the class that they're in now, as in "Ali of 3A".
// The three functions that use this differ on purpose, since each is for a different reader.
fn of_class(name: Str, current_class: Str) -> Text {
  claim result.starts_with(name)

  "{name} of {current_class}"
}

// For the screen and the staff sheet, where space is short. So it adds a class only if the child
// has one, and another child's name is written in just the same way.
pub fn label(year: Year, id: Id) -> Text {
  claim result.starts_with(year.children[id].details.name)

  details = year.child(id).details
  is_shared =
    year.children.any((other, child) => other != id and child.details.name == details.name)
  if is_shared and not details.current_class.is_empty() {
    of_class(name_of(details), details.current_class)
  } else {
    name_of(details)
  }
}

// For an import's messages, from which it's copied into a cell. So it always says which class, even
// if that's none, and has no semicolon to end it early and nothing that can't be printed.
pub fn full_name(details: Details) -> Text {
  class = tidy(details.current_class)
  name = tidy(
    if class.is_empty() {
      "{details.name} with no current class"
    } else {
      of_class(details.name, class)
    }
  )
  name.char_list()
    .map(char => if char == ';' or char.is_unsafe_to_print() { "," } else { "{char}" })
    .join("")
}

// For reading a cell, which may give a child's class or leave it out. With no current class that
// makes "Ali of", which older spreadsheets use.
pub fn ways_to_write(details: Details) -> [Text; 2] {
  [details.name, of_class(details.name, details.current_class)]
}

pub fn labels(year: Year, ids: [Id]) -> Text {
  claim every id in ids { result.contains(label(year, id)) }

  ids.map(id => label(year, id)).join(", ")
}

pub fn whereabouts(year: Year, id: Id) -> Text {
  child = year.child(id)
  if child.class is some(letter) {
    "{letter}"
  } else if child.is_unplaced() {
    "unplaced"
  } else {
    "left"
  }
}

pub fn label_with_class(year: Year, id: Id) -> Text {
  "{label(year, id)} ({whereabouts(year, id)})"
}

// Gives text that looks the same one spelling, with one space between words and no line breaks.
pub fn tidy(text: Str) -> Text {
  var kept = ""
  for char in text.chars {
    if not is_stray_mark(char) { kept.push_char(char) }
  }

  unicode.words(unicode.nfc(kept)).join(" ")
}

// These invisible marks, most of them for direction, come along with copied text. The joiners
// aren't among them, since they change how a name is written in Persian or Hindi.
fn is_stray_mark(char: Char) -> Bool {
  char is '\u{ad}' | '\u{61c}' | '\u{200b}' | '\u{200e}' | '\u{200f}' | '\u{202a}'..='\u{202e}'
    | '\u{2060}'..='\u{2069}' | '\u{feff}'
}

// Two names, or two current classes, are the same if this is. A saved file's may not be tidy.
pub fn match_key(text: Str) -> Text { unicode.name_key(tidy(text)) }

// Ignores case and accents, so that Élodie comes between Eli and Emma.
pub fn sort_key(name: Str) -> Text {
  var key = ""
  for char in unicode.fold_full(unicode.nfd(name)).chars {
    if unicode.char_width(char) > 0 { key.push_char(char) }
  }

  key
}

expect sort_key("eli") < sort_key("Élodie") < sort_key("Emma")
