import ./samples { Sketch, SmallLimit, limited, two_classes, year_of }
import ./year { Details }

fn printed(year: Year) -> Text { document(year, time.date(Moment.epoch())).text() }

test "the sheet has each concern with its notes, the totals and the kept places" {
  var year = year_of("Ann:A:high Bo:A Cy:B Di:C:kept Ed Cy>Ann Ann!Bo")
  year.set_details(2, Details { name: "Bo", note: "Ask Ms Khan" })
  sheet = printed(year)
  expect sheet.contains("3 unresolved concerns")
  expect sheet.contains("Ann and Bo are both in A.<p><bdi>Bo</bdi>: <bdi>Ask Ms Khan</bdi>")
  expect sheet.contains("Ed has no class.") and sheet.contains("Cy (B) asked for Ann (A).")
  expect sheet.contains("<td>A <td>2<td>0<td>1<td>1") and sheet.contains("<li>Di (C)")
}

test "a waiting child is on the sheet, after those with no friend" {
  sheet = printed(year_of("Ann:A Bo:B Cy:C Di:A:kept Ann>Bo Ann>Di Cy>Bo"))
  expect sheet.cut_text("<h2>No requested friend</h2>").1 is some(rest)
    and rest.contains("<h2>Friend not here yet</h2>\n<ul><li>Ann (A) asked for Bo (B), Di (A).")
}

test "uneven girls and boys are two concerns, and the totals have both" {
  sheet = printed(two_classes("Ann:A:girl Bea:A:girl Cal:B:boy Dan:B:boy"))
  expect sheet.contains("2 unresolved concerns")
    and sheet.contains(
      "Uneven classes</h2>\n<ul><li>By girls, A has 2, B has 0.</li>\n<li>By boys, A has 0, B has 2.</li>"
    )
  expect sheet.contains("<th>Girls<th>Boys</tr>\n<tr><td>A <td>2<td>0<td>0<td>0<td>2<td>0</tr>")
}

test "an overfull class is on the sheet, with its size and the limit" {
  sheet = printed(limited(two_classes("Ann:A Bo:A Cy:B Di:B Ed:A"), 2))
  expect sheet.contains("1 unresolved concern,")
  expect sheet.contains("<h2>Overfull classes</h2>\n<ul><li>A has 3, and the limit is 2.</li>")
}

test "a settled year group's sheet says so" {
  sheet = printed(year_of("Ann:A Bo:A Cy:B Di:C Ann>Bo"))
  expect sheet.contains("0 unresolved concerns") and not sheet.contains("<h2>")
}

test "each concern is printed once, under its own heading" (sketch: Sketch, limit: SmallLimit?) {
  year = limited(sketch.year(), limit)
  sections = printed(year).split_text("<h2>").list()
  all = concerns.unresolved(year)
  for kind in Kind.all {
    section = sections.first_where(each => each.starts_with("{kind.heading}</h2>")) else ""
    items = section.split_text("<li>").list()[1..].map(each => Text(each.cut_text("</li>").0))
    expect items == all.filter(concern => concern.kind == kind).map(concern => concern.text)
  }
}

test "a name or a note can't add markup" {
  var year = year_of("")
  _ = year.add(Details { name: "<!--", note: "<script>" })
  expect printed(year).contains("<li>&lt;!-- has no class.")
    and not printed(year).contains("<script")
}
