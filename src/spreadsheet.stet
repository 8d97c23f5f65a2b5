// Adds children from a CSV file. Anything that it can't read exactly is refused, since a separation
// that was quietly dropped would be worse than no import at all.
import csv
import ./names { match_key, tidy }
import ./year {
  Details, Gender, Id, Letter, Status, Support, Year, asks_for, keeps_links, must_be_apart,
}

const columns = [
  "name", "current class", "class", "status", "support", "friends", "apart", "note", "gender",
  "fixed",
]

pub data Mistake { line: Size, message: Text }

// A row's cells, by their headings.
type Row { line: Size, cells: Map<Text, Text> }

// The children whom a row names. They may be in later rows, so they're looked up at the end.
type Named { line: Size, id: Id, friends: Text, apart: Text }

// Whom each name could mean, by its `match_key`, and for each child a name that means only them.
type Directory { called: Map<Text, List<Id>>, spellings: Map<Id, Text> }

type Links { id: Id, friends: List<Id>, apart: List<Id> }

// Every child who was there is just as they were, with their class and their requests, and no
// separation is lost.
spec fn keeps_the_record(before: Year, after: Year) -> Bool {
  (every id, child in before.children { after.children.get(id) == child })
    and keeps_links(before, after)
}

pub fn with_children(take year: Year, text: Str) -> Year {
  claim if succeeds { keeps_the_record(old year, result) }

  var reader = csv.reader(text, csv.guess_separator(text)), named = List<Named>()
  headings = read_headings(edit reader)
  on_record = year.children.map((_, child) => child.details).group_by(each => match_key(each.name))
  while reader.next() {
    invariant keeps_the_record(old year, year)
    invariant every each in named { not (old year).children.has(each.id) }

    row = read_row(reader, headings)
    if row.cells.all((_, each) => each.is_blank()) { continue }
    if not headings.has("current class") { refuse_namesake(on_record, row) }
    id = add_row(edit year, row)
    named.push(Named {
      line: row.line,
      id,
      friends: cell(row, "friends"),
      apart: cell(row, "apart"),
    })
  }

  directory = directory_of(year)
  add_all_links(edit year, named.map(row => Links {
    id: row.id,
    friends: look_up(directory, row, row.friends),
    apart: look_up(directory, row, row.apart),
  }))

  year
}

spec fn has_links(year: Year, links: Links) -> Bool {
  (every friend in links.friends { asks_for(year, links.id, friend) })
    and (every other in links.apart { must_be_apart(year, links.id, other) })
}

fn add_all_links(edit year: Year, rows: [Links]) {
  // What one row asks for is never undone by another.
  claim every row in rows { has_links(year, row) }
  claim keeps_links(old year, year)
  claim every id, child in (old year).children {
    if every row in rows { row.id != id } { year.children.get(id) == child }
  }

  for row in rows { add_links(edit year, row) }
}

fn add_links(edit year: Year, row: Links) {
  claim has_links(year, row) and keeps_links(old year, year)
  claim every id: Id {
    if id != row.id { year.children.get(id) == (old year).children.get(id) }
  }

  for friend in row.friends {
    invariant every id: Id {
      if id != row.id { year.children.get(id) == (old year).children.get(id) }
    }

    year.set_request(row.id, friend, true)
  }

  for other in row.apart { year.set_separation(row.id, other, true) }
}

// Any number of headings may be blank. csv's named reader would refuse two that are both a space.
fn read_headings(edit reader: csv.Reader) -> List<Text> {
  _ = reader.next()
  headings = reader.row.map(each => tidy(each).lower_ascii())
  found = headings.filter(each => not each.is_empty())
  if Set.of(found).size < found.size {
    fail csv.ParseError { line: reader.line, kind: :duplicate_column }
  }

  if found.first_where(name => not columns.has(name)) is some(unknown) {
    fail Mistake {
      line: 1,
      message: "\"{unknown}\" isn't one of these columns: {columns.join(", ")}",
    }
  }

  if not found.has("name") { fail Mistake { line: 1, message: "there's no Name column" } }

  headings
}

// A column with no heading is left out, but only if it's empty, since it may hold a separation.
fn read_row(reader: csv.Reader, headings: [Text]) -> Row {
  line = reader.line
  if reader.row.size != headings.size { fail csv.ParseError { line, kind: :wrong_cell_count } }

  var cells = Map<Text, Text>()
  for at, text in reader.row {
    if not headings[at].is_empty() {
      cells[headings[at]] = text
    } else if not tidy(text).is_empty() {
      fail Mistake { line, message: "\"{tidy(text)}\" is in a column with no heading" }
    }
  }

  Row { line, cells }
}

// Every column but Name may be left out.
fn cell(row: Row, column: Str) -> Text { tidy(row.cells.get(column) else "") }

// With no current class to go by, a name that's on record most likely means that same child.
fn refuse_namesake(on_record: Map<Text, List<Details>>, row: Row) {
  name = cell(row, "name")
  key = match_key(name)
  if key.is_empty() { return }
  namesakes = on_record.get(key) else return
  known_as = namesakes.map(details => full_name(details)).join(" or ")
  advice = "If they're different children, add a Current class column."
  fail Mistake { line: row.line, message: "{name} is already here, as {known_as}. {advice}" }
}

fn add_row(edit year: Year, row: Row) -> Id {
  claim if succeeds {
    not (old year).children.has(result) and keeps_the_record(old year, year)
  }

  line = row.line
  details = Details {
    name: cell(row, "name"),
    current_class: cell(row, "current class"),
    status: read_status(cell(row, "status"))
      else fail Mistake { line, message: "the status must be enrolled, expected or left" },
    support: read_support(cell(row, "support"))
      else fail Mistake { line, message: "the support must be none, some or high" },
    note: cell(row, "note"),
    gender: read_gender(cell(row, "gender")) else fail Mistake {
      line,
      message: "the gender must be girl, F, female, boy, M, male or blank",
    },
  }

  if names.objection(year, details) is some(message) { fail Mistake { line, message } }

  id = year.add(details)
  class = cell(row, "class")
  if not class.is_empty() { place(edit year, id, class, line) }

  is_fixed = read_yes_or_no(cell(row, "fixed"))
    else fail Mistake { line, message: "Fixed must be yes, no or blank" }
  year.set_fixed(id, is_fixed) catch _ {
    fail Mistake { line, message: "a child with no class can't be fixed" }
  }

  id
}

// Adds the class too, if it's new.
fn place(edit year: Year, id: Id, class: Str, line: Size) {
  letter = read_letter(class) else fail Mistake { line, message: "the class must be one letter" }
  if not year.classes.has(letter) { year.set_class(letter, "") }
  year.place(id, letter) catch refusal {
    match refusal {
      :has_left => fail Mistake { line, message: "a child who has left can't have a class" }
      :no_such_class(_) | :fixed_in(_) => panic("the class is there, and the child is new")
    }
  }
}

fn read_status(text: Str) -> Status? {
  if text.is_empty() { :enrolled } else { Status.from_name(text.lower_ascii()) }
}

fn read_support(text: Str) -> Support? {
  if text.is_empty() { return :no_support }
  Support.all.first_where(support => support.label == text.lower_ascii())
}

fn read_gender(text: Str) -> Gender? {
  match text.lower_ascii() {
    "" => :blank
    "girl" | "f" | "female" => :girl
    "boy" | "m" | "male" => :boy
    else => none
  }
}

fn read_yes_or_no(text: Str) -> Bool? {
  match text.lower_ascii() {
    "yes" => true
    "no" | "" => false
    else => none
  }
}

fn read_letter(text: Str) -> Letter? {
  [char] = text.upper_ascii().char_list() else return none
  Letter.of(char)
}

// A child can be called "Ali Khan", or "Ali Khan of 3B" if there are two.
fn directory_of(year: Year) -> Directory {
  var called = Map<Text, List<Id>>()
  for id, child in year.children {
    for name in [child.details.name, "{child.details.name} of {child.details.current_class}"] {
      called.get_or_insert(match_key(name), []).push(id)
    }
  }

  // If even a full name could mean someone else, it gets a number.
  var spellings = Map<Id, Text>(), numbers = Map<Text, Int>()
  for id, child in year.children {
    name = full_name(child.details)
    var spelling = name
    while called.get_or_insert(match_key(spelling), [id]) != [id] {
      numbers.increment(name)
      spelling = "{name} #{numbers[name]}"
    }

    spellings[id] = spelling
  }

  Directory { called, spellings }
}

// This is printed, and then copied into a cell, where a semicolon would end it.
fn full_name(details: Details) -> Text {
  class = tidy(details.current_class)
  name = tidy(
    if class.is_empty() {
      "{details.name} with no current class"
    } else {
      "{details.name} of {class}"
    }
  )
  name.char_list()
    .map(char => if char == ';' or char.is_unsafe_to_print() { "," } else { "{char}" })
    .join("")
}

fn look_up(directory: Directory, row: Named, listed: Str) -> List<Id> {
  var ids = List<Id>()
  for part in listed.split(';') {
    name = part.trim()
    if name.is_empty() { continue }
    line = row.line
    matches = directory.called.get(match_key(name))
      else fail Mistake { line, message: "nobody is called {name}" }
    others = matches.filter(id => id != row.id)
    if others.is_empty() {
      fail Mistake { line, message: "{name} is the child in this row" }
    }

    [id] = others else {
      choices = others.map(other => "\"{directory.spellings[other]}\"").join(" or ")
      fail Mistake { line, message: "several children are called {name}, so write {choices}" }
    }

    ids.push(id)
  }

  ids
}
