import system
import ./names { match_key }
import ./samples { Sketch, year_of }

// Returns the line and the message with which a file is refused.
fn refusal(text: Str, year: Year = year_of("Ann")) -> Text {
  _ = with_children(year, text) catch e {
    return match e {
      Mistake(mistake) => "{mistake.line}: {mistake.message}"
      csv.ParseError(problem) => "{problem.line}: not CSV"
    }
  }

  "accepted"
}

test "rows can name later rows, and children who were here already" {
  text = "\u{feff}Name, Class,Status,Support,Friends,Apart\r\nBo,a,,High,cy; ANN;,\r\n,,,,,\r\nCy,B,expected,,,Ann\r\n"
  expect with_children(year_of("Ann"), text)
    == year_of("Ann Bo:A:high Cy:B:kept Bo>Cy Bo>Ann Cy!Ann")
}

test "a new class is added, and a note's line breaks become spaces" {
  year =
    with_children(year_of(""), "Name,Current class,Class,Note\nنور علي,3B,D,\"Twin,\nsee file\"")
  expect year.letters() == ['A', 'B', 'C', 'D']
  expect year.child(1).details
    == Details { name: "نور علي", current_class: "3B", note: "Twin, see file" }
}

test "namesakes are told apart by their current class" {
  start = "Name,Current class,Friends\nAli,3A,\nAli,3B,\n"
  expect with_children(year_of(""), start + "Bo,3A,Ali of 3b").child(3).friends == [2]
  expect refusal(start + "Bo,3A,Ali").starts_with("4: several children are called Ali")

  // Before there was a fuller way to write a namesake with no current class, this one worked.
  expect with_children(year_of(""), start + "Ali,,\nBo,3A,Ali of").child(4).friends == [3]
}

test "a mistake is refused, with its line" {
  expect refusal("Name,Seperate\nBo,Ann").starts_with("1: \"seperate\" isn't one of these columns")
  expect refusal("Class\nA") == "1: there's no Name column"
  expect refusal("Name,Apart\nBo,\nCy,Anne") == "3: nobody is called Anne"
  expect refusal("Name,Friends\nBo,Bo") == "2: Bo is the child in this row"
  expect refusal("Name\nann").starts_with("2: ann is already here")
  expect refusal("Name,Class\n,A") == "2: Only a kept place can have no name."
  expect refusal("Name,Class\nBo,4A") == "2: the class must be one letter"
  expect refusal("Name,Support\nBo,yes") == "2: the support must be none, some or high"
  expect refusal("Name,Status\nBo,gone") == "2: the status must be enrolled, expected or left"
  expect refusal("Name,Class,Status\nBo,A,left") == "2: a child who has left can't have a class"
  expect refusal("Name,Class\nBo") == "2: not CSV"
  expect refusal("Name,Apart,apart\nBo,,Ann") != "accepted"
  expect refusal("") != "accepted"
}

test "a gender can be written in several ways, in any case" {
  girl = each("girl", "GIRL", "f", "F", "Female")
  boy = each("Boy", "m", "M", " male ")
  expect with_children(year_of(""), "Name,Gender\nAnn,{girl}\nBo,{boy}\nCy,\n")
    == year_of("Ann::girl Bo::boy Cy")
}

test "any other gender is a mistake" {
  expect refusal("Name,Gender\nBo,m\nCy,{each("X", "g", "b", "blank", "girls")}")
    == "3: the gender must be girl, F, female, boy, M, male or blank"
}

test "a child can be imported as fixed, but only in a class" {
  start = "Name,Class,Gender,Fixed\nAnn,A,f,yes\nBo,,Boy,no\n"
  expect with_children(year_of(""), start) == year_of("Ann:A:girl:fixed Bo::boy")
  expect with_children(year_of(""), "Name,Class,Fixed\nAnn,A,YES\nBo,B,\n")
    == year_of("Ann:A:fixed Bo:B")

  // `refusal` has an Ann already.
  others = start.replace("Ann", "Di")
  expect refusal(others + "Cy,,M,yes\n") == "4: a child with no class can't be fixed"
  expect refusal(others + "Cy,A,X,\n").starts_with("4: the gender must be")
  expect refusal(others + "Cy,A,M,y\n") == "4: Fixed must be yes, no or blank"
}

test "a damaged file never causes a panic" (position: u8, replacement: Text) {
  text = "Name,Class,Status,Support,Friends,Apart\nBo,A,,high,Cy;Ann,\nCy,B,expected,,,Ann\n"
  at = position % text.size
  _ = refusal("{text[..at]}{replacement}{text[at + 1..]}")
}

test "a separation that's named again, from either side, is kept once" {
  year = with_children(year_of("Ann:A Bo:B Ann>Bo Ann!Bo"), "Name,Apart\nCy,Ann;Di;Di\nDi,Cy\n")
  expect year == year_of("Ann:A Bo:B Cy Di Ann>Bo Ann!Bo Cy!Ann Di!Cy")
}

test "a list of names that can't be read exactly is refused, and not cut short" {
  expect refusal("Name,Apart\nBo,\nCy,Ann,Bo") == "3: not CSV"
  expect refusal("Name,Apart\nBo,\nCy,\"Ann,Bo\"") == "3: nobody is called Ann,Bo"
  expect refusal("Name,Apart\nBo,\nCy,\"Ann\nBo\"") == "3: nobody is called Ann Bo"
  expect refusal("Name,Apart\nBo,\n,Ann") == "3: Only a kept place can have no name."
}

// Writes each separation in both children's rows.
fn csv_of(year: Year) -> Text {
  var text = "Fixed,Gender,Note,Apart,Friends,Support,Status,Class,Current class,Name\n"
  for id, child in year.children {
    Details { name, current_class, status, support, note, gender } = child.details
    class = if child.class is some(letter) { "{letter}" } else { "" }
    text.add(if child.is_fixed { "yes," } else { "no," })
    text.add(if gender == :blank { "," } else { "{gender.name}," })
    text.add("{note},{listed(year, year.kept_apart_from(id))},{listed(year, child.friends)},")
    text.add("{support.label},{status.name},{class},{current_class},{name}\n")
  }

  text
}

fn listed(year: Year, ids: [Id]) -> Text { ids.map(id => year.child(id).details.name).join(";") }

fn pairs(year: Year) -> List<(Int, Int)> {
  year.separations.map(((a, b)) => (min(a, b), max(a, b))).sorted()
}

test "a year group that's written as a spreadsheet is imported with nothing lost or added" (
  sketch: Sketch,
) {
  year = sketch.year_with_promises()
  imported = with_children(year_of(""), csv_of(year))
  expect imported.children == year.children and pairs(imported) == pairs(year)
}

test "a direction mark doesn't make a second child out of one" {
  expect refusal("Name,Class\nنور علي,A\n\u{200f}نور علي,B\n").contains("is already here")
  expect refusal("Name\n\u{200f}\n") == "2: Only a kept place can have no name."
}

test "an empty column is ignored, but not if it has something in a cell" {
  expect with_children(year_of(""), "Name,,Class,,\nAnn,,A,,\n") == year_of("Ann:A")
  expect refusal("Name,,Class,,\nCy,,A,Bo,\n") == "2: \"Bo\" is in a column with no heading"
  expect refusal("Name,\nCy,\n,Ann\n") == "3: \"Ann\" is in a column with no heading"
  expect with_children(year_of(""), ";Name;;\r\n;Ann;;\r\n") == year_of("Ann")

  // A comma that should have been a semicolon mustn't push a separation into the note.
  expect refusal("Name,Apart,Note,\nBo,,,\nCy,Ann,Bo,,\n") == "3: not CSV"
}

// What a cell that looks empty may hold.
const blanks: List<Text> = ["", " ", "\u{a0}", "\u{200f}", "\"\""]

data EmptyColumn { position: u8, heading: u8, cell: u8 }

// Returns the rows of cells, heading first, with an empty row at the end.
fn padded(year: Year, extras: [EmptyColumn]) -> List<List<Text>> {
  var rows =
    (csv_of(year) + ",,,,,,,,,").lines().map(line => line.split(',').map(each => Text(each)))
  for extra in extras {
    for at, edit row in rows {
      blank = blanks[(if at == 0 { extra.heading } else { extra.cell }) % blanks.size]
      row.insert(extra.position % (row.size + 1), blank)
    }
  }

  rows
}

fn text_of(rows: [List<Text>]) -> Text { rows.map(row => row.join(",")).join("\n") }

test "empty columns change nothing, wherever they are, and what's in one is never dropped" (
  sketch: Sketch,
  extras: [EmptyColumn; 4],
  row: u8,
  column: u8,
) {
  year = sketch.year()
  var rows = padded(year, extras[..each(1, 4)])
  expect with_children(year_of(""), text_of(rows)) == with_children(year_of(""), csv_of(year))

  unheaded = List.filled_by(rows[0].size, at => at).filter(at => blanks.has(rows[0][at]))
  at = 1 + row % (rows.size - 1)
  rows[at][unheaded[column % unheaded.size]] = "Child0"
  expect refusal(text_of(rows)).starts_with("{at + 1}: \"Child0\" is in a column with no heading")
}

// Names and current classes that run into each other, or that a cell or a message can't hold.
const odd_names: List<Text> = [
  "Ali",
  "ALI",
  "\u{200f}Ali",
  "Ali of",
  "Ali of 3A",
  "Ali with no current class",
  "Ali of 3A #1",
]

const odd_classes: List<Text> = ["", "3A", "3a", "3B", "3A;3B", "3A,3B", "3\u{1}A", "3A #1", "of"]

// The file has one row, for a child who is to be kept apart from `name`.
fn apart_from(name: Str) -> Text { "Name,Apart\nOmar,\"{name}\"\n" }

test "each spelling that a refusal gives is accepted, and names a different namesake" (
  children: [(u8, u8); 6],
) {
  // A saved file may even have two children with the same name and current class.
  var year = year_of("")
  for (name, class) in children {
    _ = year.add(Details {
      name: odd_names[name % odd_names.size],
      current_class: odd_classes[class % odd_classes.size],
    })
  }

  for name in ["ali", "ali of 3a"] {
    namesakes = year.children.keys().filter(id => {
      details = year.child(id).details
      [details.name, "{details.name} of {details.current_class}"].any(
        each => match_key(each) == name
      )
    })

    if namesakes.size < 2 { continue }
    var message = ""
    _ = with_children(year, apart_from(name)) catch Mistake(mistake) {
      message = "{system.unquoted_line(mistake.message)}"
      year
    }

    spellings = message.split('"').list().chunks(2).filter_map(pair => pair.get(1))
    named = spellings.flat_map(each => with_children(year, apart_from(each)).kept_apart_from(7))
    expect named == namesakes
  }
}

// The ways to write each of a few names. Kept places may all have none.
const ways_to_write: List<List<Text>> = [
  ["Ann Lee", "ann lee", " ANN  LEE", "\u{200f}Ann Lee"],
  ["Élodie", "ÉLODIE", "e\u{301}lodie"],
  ["Ann", "aNN"],
  ["Ann Lee of 3A"],
  ["نور علي"],
  [""],
]

data Name { which: u8, how: u8 }

fn Name.person(self) -> Size { @which % ways_to_write.size }

fn Name.written(self) -> Text {
  ways_to_write[@person()][@how % ways_to_write[@person()].size]
}

test "with no Current class column, a file is refused just if it names someone who's on record" (
  on_record: [(Name, Status, Bool); 3],
  rows: [Name; 3],
) {
  var year = year_of("")
  for at, (name, status, has_class) in on_record {
    current_class = if has_class { "3{Char("ABC"[at])}" } else { "" }
    _ = year.add(Details { name: name.written(), status, current_class })
  }

  listed_once = Map.of(rows, name => (name.person(), name)).values()
  text = "Status,Name\n" + listed_once.map(name => "expected,{name.written()}\n").join("")
  repeated = listed_once.find_where(name => {
    name.written() != "" and on_record.any(each => each.0.person() == name.person())
  })

  if repeated is some(row) {
    message = refusal(text, year)
    expect message.starts_with("{row + 2}: ") and message.ends_with("add a Current class column.")
    for at, (name, _, has_class) in on_record {
      if name.person() == listed_once[row].person() {
        expect message.contains(
          "{tidy(name.written())} {if has_class { "of 3{Char("ABC"[at])}" } else { "with no" }}"
        )
      }
    }
  } else {
    expect with_children(year, text).children.size == on_record.size + listed_once.size
  }
}
