import ./driver { Driver }
import ./keys { pasted }
import ./samples { year_of }
import ./spreadsheet

const marks: List<Text> = [
  "\u{ad}",
  "\u{61c}",
  "\u{200b}",
  "\u{200e}",
  "\u{200f}",
  "\u{202b}",
  "\u{202c}",
  "\u{2067}",
  "\u{2069}",
  "\u{feff}",
]

// Another way to write a text, which nobody could tell from the first.
data Disguise { splits_accents: Bool, marks: List<(u8, u8)> }

fn Disguise.of(self, text: Str) -> Text {
  var parts =
    Text(if @splits_accents { unicode.nfd(text) } else { text }).char_list().map(char => "{char}")
  for (at, mark) in @marks {
    parts.insert(at % (parts.size + 1), marks[mark % marks.size])
  }

  parts.join("")
}

// Adds a child by the import or by the form. If that's refused, nothing changes.
fn with_child(year: Year, name: Str, current_class: Str, is_typed: Bool) -> Year {
  if not is_typed {
    return spreadsheet.with_children(year, "Name,Current class\n{name},{current_class}\n") catch _ {
      year
    }
  }

  var screen = Driver.new(year)
  screen.press("n{pasted(name)}\t{pasted(current_class)}\r")
  screen.year()
}

test "names that look the same are the same, however they're entered" (
  first: Disguise,
  second: Disguise,
  is_typed: Bool,
) {
  name = each("Élodie Martin", "أمل علي")
  year = with_child(year_of(""), first.of(name), first.of("3 Été"), is_typed)
  expect year.children.size == 1

  // She can't be added twice, and nor can a child with no visible name.
  expect with_child(year, second.of(name), second.of("3 Été"), is_typed) == year
  expect with_child(year, second.of(""), "3B", is_typed) == year

  // A spreadsheet can name her.
  linked = spreadsheet.with_children(year, "Name,Apart\nBo,{second.of(name)}\n")
  expect linked.kept_apart_from(1) == [2]

  // She's told apart from a namesake.
  both = with_child(year, second.of(name), "3B", is_typed)
  expect labels(both, [1, 2]) == "{name} of 3 Été, {name} of 3B"
}

test "a name that was saved with marks in it is still matched" (disguise: Disguise) {
  var year = year_of("")
  _ = year.add(Details { name: disguise.of("Élodie Martin"), current_class: disguise.of("3A") })
  expect with_child(year, "élodie martin", "3a", false) == year
  expect spreadsheet.with_children(year, "Name,Apart\nBo,Élodie Martin of 3A\n").kept_apart_from(1)
    == [2]
}

test "a joiner is part of how a name is written, and is kept" {
  expect tidy("\u{200f}علی\u{200c}رضا") == "علی\u{200c}رضا"
}
