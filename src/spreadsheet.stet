// Adds children from a CSV file. Anything that it can't read exactly is refused, since a separation
// that was quietly dropped would be worse than no import at all.
import csv
import ./names { tidy }
import ./namesakes { Directory, Roll }
import ./year {
  Details, Gender, Id, Letter, Status, Support, Year, asks_for, keeps_links, must_be_apart,
}

const columns = [
  "name", "current class", "class", "status", "support", "friends", "apart", "note", "gender",
  "fixed",
]

pub data Mistake { line: Size, message: Text }

// A row's cells, by their headings.
type Row { line: Size, cells: Map<Text, Text> }

// The children whom a row names. They may be in later rows, so they're looked up at the end.
type Named { line: Size, id: Id, friends: Text, apart: Text }

type Links { id: Id, friends: List<Id>, apart: List<Id> }

// Every child who was there is just as they were, with their class and their requests, and no
// separation is lost.
spec fn keeps_the_record(before: Year, after: Year) -> Bool {
  (every id, child in before.children { after.children.get(id) == child })
    and keeps_links(before, after)
}

pub fn with_children(take year: Year, text: Str) -> Year {
  claim if succeeds { keeps_the_record(old year, result) }

  var reader = csv.reader(text, csv.guess_separator(text)), named = List<Named>()
  headings = read_headings(edit reader)
  on_record = Roll(year)
  while reader.next() {
    invariant keeps_the_record(old year, year)
    invariant every each in named { not (old year).children.has(each.id) }

    row = read_row(reader, headings)
    if row.cells.all((_, each) => each.is_blank()) { continue }
    if not headings.has("current class")
        and on_record.objection(cell(row, "name")) is some(message) {
      fail Mistake { line: row.line, message }
    }

    id = add_row(edit year, row)
    named.push(Named {
      line: row.line,
      id,
      friends: cell(row, "friends"),
      apart: cell(row, "apart"),
    })
  }

  directory = Directory(year)
  add_all_links(edit year, named.map(row => Links {
    id: row.id,
    friends: look_up(directory, row, row.friends),
    apart: look_up(directory, row, row.apart),
  }))

  year
}

spec fn has_links(year: Year, links: Links) -> Bool {
  (every friend in links.friends { asks_for(year, links.id, friend) })
    and (every other in links.apart { must_be_apart(year, links.id, other) })
}

fn add_all_links(edit year: Year, rows: [Links]) {
  // What one row asks for is never undone by another.
  claim every row in rows { has_links(year, row) }
  claim keeps_links(old year, year)
  claim every id, child in (old year).children {
    if every row in rows { row.id != id } { year.children.get(id) == child }
  }

  for row in rows { add_links(edit year, row) }
}

fn add_links(edit year: Year, row: Links) {
  claim has_links(year, row) and keeps_links(old year, year)
  claim every id: Id {
    if id != row.id { year.children.get(id) == (old year).children.get(id) }
  }

  for friend in row.friends {
    invariant every id: Id {
      if id != row.id { year.children.get(id) == (old year).children.get(id) }
    }

    year.set_request(row.id, friend, true)
  }

  for other in row.apart { year.set_separation(row.id, other, true) }
}

// Any number of headings may be blank. csv's named reader would refuse two that are both a space.
fn read_headings(edit reader: csv.Reader) -> List<Text> {
  _ = reader.next()
  headings = reader.row.map(each => tidy(each).lower_ascii())
  found = headings.filter(each => not each.is_empty())
  if Set.of(found).size < found.size {
    fail csv.ParseError { line: reader.line, kind: :duplicate_column }
  }

  if found.first_where(name => not columns.has(name)) is some(unknown) {
    fail Mistake {
      line: 1,
      message: "\"{unknown}\" isn't one of these columns: {columns.join(", ")}",
    }
  }

  if not found.has("name") { fail Mistake { line: 1, message: "there's no Name column" } }

  headings
}

// A column with no heading is left out, but only if it's empty, since it may hold a separation.
fn read_row(reader: csv.Reader, headings: [Text]) -> Row {
  line = reader.line
  if reader.row.size != headings.size { fail csv.ParseError { line, kind: :wrong_cell_count } }

  var cells = Map<Text, Text>()
  for at, text in reader.row {
    if not headings[at].is_empty() {
      cells[headings[at]] = text
    } else if not tidy(text).is_empty() {
      fail Mistake { line, message: "\"{tidy(text)}\" is in a column with no heading" }
    }
  }

  Row { line, cells }
}

// Every column but Name may be left out.
fn cell(row: Row, column: Str) -> Text { tidy(row.cells.get(column) else "") }

fn add_row(edit year: Year, row: Row) -> Id {
  claim if succeeds {
    not (old year).children.has(result) and keeps_the_record(old year, year)
  }

  line = row.line
  details = Details {
    name: cell(row, "name"),
    current_class: cell(row, "current class"),
    status: read_status(cell(row, "status"))
      else fail Mistake { line, message: "the status must be enrolled, expected or left" },
    support: read_support(cell(row, "support"))
      else fail Mistake { line, message: "the support must be none, some or high" },
    note: cell(row, "note"),
    gender: read_gender(cell(row, "gender")) else fail Mistake {
      line,
      message: "the gender must be girl, F, female, boy, M, male or blank",
    },
  }

  if namesakes.objection(year, details) is some(message) { fail Mistake { line, message } }

  id = year.add(details)
  class = cell(row, "class")
  if not class.is_empty() { place(edit year, id, class, line) }

  is_fixed = read_yes_or_no(cell(row, "fixed"))
    else fail Mistake { line, message: "Fixed must be yes, no or blank" }
  year.set_fixed(id, is_fixed) catch _ {
    fail Mistake { line, message: "a child with no class can't be fixed" }
  }

  id
}

// Adds the class too, if it's new.
fn place(edit year: Year, id: Id, class: Str, line: Size) {
  letter = read_letter(class) else fail Mistake { line, message: "the class must be one letter" }
  if not year.classes.has(letter) { year.set_class(letter, "") }
  year.place(id, letter) catch refusal {
    match refusal {
      :has_left => fail Mistake { line, message: "a child who has left can't have a class" }
      :no_such_class(_) | :fixed_in(_) => panic("the class is there, and the child is new")
    }
  }
}

fn read_status(text: Str) -> Status? {
  if text.is_empty() { :enrolled } else { Status.from_name(text.lower_ascii()) }
}

fn read_support(text: Str) -> Support? {
  if text.is_empty() { return :no_support }
  Support.all.first_where(support => support.label == text.lower_ascii())
}

fn read_gender(text: Str) -> Gender? {
  match text.lower_ascii() {
    "" => :blank
    "girl" | "f" | "female" => :girl
    "boy" | "m" | "male" => :boy
    else => none
  }
}

fn read_yes_or_no(text: Str) -> Bool? {
  match text.lower_ascii() {
    "yes" => true
    "no" | "" => false
    else => none
  }
}

fn read_letter(text: Str) -> Letter? {
  [char] = text.upper_ascii().char_list() else return none
  Letter.of(char)
}

// Returns the children whom a cell lists, with semicolons between them.
fn look_up(directory: Directory, row: Named, listed: Str) -> List<Id> {
  var ids = List<Id>()
  for part in listed.split(';') {
    name = part.trim()
    if name.is_empty() { continue }
    id = directory.find(name, named_by: row.id) catch unclear {
      fail Mistake { line: row.line, message: unclear.message }
    }

    ids.push(id)
  }

  ids
}
