import json
import server/scenarios { read_file }
import ./keys { go_to }
import ./machine { open_table, press, screen, with_saved }
import ./samples { two_classes, year_of }
import ./year { Details }

fn for_parents() -> Text {
  read_file("y4/for-parents/class-lists.html") else panic("there are no lists")
}

fn for_staff() -> Text {
  read_file("y4/staff-only/concerns.html") else panic("there's no staff sheet")
}

test "p writes the two sheets apart, and says who is on no list" with scenarios {
  with_saved(json.encode(year_of("Ann:A Bo:B Cy Ann>Bo")), () => {
    press(open_table(), "p", "1 unplaced child is on no list.")
    expect for_parents().contains("Ann") and not for_parents().contains("asked for")
    expect for_staff().contains("Ann (A) asked for Bo (B).")
  })
}

test "staff are told of a waiting child, and parents don't see who's expected" with scenarios {
  with_saved(json.encode(year_of("Ann:A Bo:A Di:A:kept Ed:B Ann>Bo Ann>Di")), () => {
    table = open_table()
    press(table, "{go_to("Bo")}b", "Now only with a friend who hasn't arrived: Ann.")
    press(table, "p", "Ready to print")
    expect for_parents().cut_text("Class B").0.contains("1 child,")
      and not for_parents().contains(">Di<")
    expect for_parents().cut_text("Class B").0.contains(">Ann<")
    expect for_staff()
      .contains("Friend not here yet</h2>\n<ul><li>Ann (A) asked for Bo (B), Di (A).")
  })
}

test "kept places are on the staff sheet, and one that's unplaced gives no warning" with scenarios {
  var year = two_classes("Ann:A:girl:high Bo:A:boy:some:kept Cy::kept")
  year.set_class('A', "Ms Lee")
  year.set_details(2, Details { ..year.child(2).details, note: "Arrives in October" })
  with_saved(json.encode(year), () => {
    table = open_table()
    press(table, "p", "Ready to print")
    expect not screen(table).contains("on no list")
    expect for_staff().contains("<tr><td>A Ms Lee<td>2<td>1<td>2<td>1<td>1<td>1</tr>")
    expect for_staff().contains(
      "later arrivals</h2>\n<ul><li>Bo (A)<p><bdi>Arrives in October</bdi></p></li>\n<li>Cy (unplaced)<p><bdi></bdi></p></li>\n</ul>"
    )
  })
}

test "a failure to print is reported" with scenarios {
  with_saved(json.encode(year_of("Ann:A")), () => {
    table = open_table()
    scenarios.set_disk_fault(:full)
    press(table, "p", "Printing failed")
  })
}
