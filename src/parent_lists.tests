import ./samples { Sketch, after_leaving, limited, year_of }
import ./year { Details }

fn printed(year: Year) -> Text { document(year, time.date(Moment.epoch())).text() }

// Returns the names on each page.
fn names_by_page(year: Year) -> List<List<Text>> {
  pages = printed(year).split_text("<section>").list()
  pages[1..].map(each => each.lines().filter_map(line => {
    (_, some(rest)) = line.cut_text("<bdi>") else return none
    Text(rest.cut_text("</bdi>").0)
  }))
}

test "each class has a page of its enrolled children, in alphabetical order" {
  year = after_leaving(year_of("Zed:A Élodie:A Ann:A Bo:C Cy Di:A:kept Ed:C"), "Ed")
  expect names_by_page(year) == [["Ann", "Élodie", "Zed"], [], ["Bo"]]
  expect printed(year).contains("<h2>Class A</h2><p>3 children, as of 1970-01-01</p>")
}

test "choices, support needs, notes and kept places leave no trace" {
  var year = year_of("Ann:A:high Bo:A Cy:B:some Di:B:kept Ann>Bo Ann!Cy")
  year.set_details(2, Details { name: "Bo", note: "Custody dispute" })
  expect printed(year) == printed(year_of("Ann:A Bo:A Cy:B"))
}

test "genders and who is fixed leave no trace" {
  expect printed(year_of("Ann:A:girl:fixed Bea:A:girl Cal:B:boy:fixed Dan:B:boy"))
    == printed(year_of("Ann:A Bea:A Cal:B Dan:B"))
}

test "the limit leaves no trace, even on an overfull class" {
  year = year_of("Ann:A Bo:A Cy:B Di:B Ed:A")
  expect printed(limited(year, 2)) == printed(year)
}

test "a name can't add markup" { expect names_by_page(year_of("<b&:A"))[0] == ["&lt;b&amp;"] }

test "each enrolled child with a class is on that page, once, and on no other" (sketch: Sketch) {
  year = sketch.year()
  expected = "ABC".char_list().map(letter => {
    enrolled = year.children.values().filter(child => child.details.status == :enrolled)
    enrolled.filter(child => child.class == letter).map(child => Text(child.details.name))
  })

  expect names_by_page(year) == expected
}

test "namesakes are both listed, under their class's name" {
  var year = year_of("")
  year.set_class('B', "Falcons")
  for current_class in ["3A", "3B"] {
    year.place(year.add(Details { name: "Ali", current_class }), 'B')
  }

  expect names_by_page(year) == [[], ["Ali", "Ali"], []]
  page = printed(year).split_text("<section>").list()[2]
  expect page.contains("<h2>Class B: Falcons</h2><p>2 children")
  expect page.contains("<td>1<td><bdi>Ali</bdi><td><bdi>3A</bdi>")
  expect page.contains("<td>2<td><bdi>Ali</bdi><td><bdi>3B</bdi>")
}
