import ./samples { after_leaving, year_of }
import ./year { Details }

fn printed(year: Year) -> Text { document(year, time.date(Moment.epoch())).text() }

// Returns the names on each page.
fn names_by_page(year: Year) -> List<List<Text>> {
  pages = printed(year).split_text("<section>").list()
  pages[1..].map(each => each.lines().filter_map(line => {
    (_, some(rest)) = line.cut_text("<bdi>") else return none
    Text(rest.cut_text("</bdi>").0)
  }))
}

test "each class has a page of its enrolled children, in alphabetical order" {
  year = after_leaving(year_of("Zed:A Élodie:A Ann:A Bo:C Cy Di:A:kept Ed:C"), "Ed")
  expect names_by_page(year) == [["Ann", "Élodie", "Zed"], [], ["Bo"]]
  expect printed(year).contains("<h2>Class A</h2><p>3 children, as of 1970-01-01</p>")
}

test "choices, support needs, notes and kept places leave no trace" {
  var year = year_of("Ann:A:high Bo:A Cy:B:some Di:B:kept Ann>Bo Ann!Cy")
  year.set_details(2, Details { name: "Bo", note: "Custody dispute" })
  expect printed(year) == printed(year_of("Ann:A Bo:A Cy:B"))
}

test "a name can't add markup" { expect names_by_page(year_of("<b&:A"))[0] == ["&lt;b&amp;"] }
