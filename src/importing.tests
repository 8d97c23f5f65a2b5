// Runs whole imports. How each row is read is in spreadsheet.tests.
import json
import server/scenarios { run_command }
import ./machine { open_table, press, saved, with_saved }
import ./samples { limited, two_classes, year_of }
import ./year { Details }

test "an import adds everybody or nobody" with scenarios {
  with_saved(json.encode(year_of("Ann")), () => {
    scenarios.write_file("new.csv", "Name,Friends\nBo,Ann\nCy,Di\n")
    expect run_command("y4 --import new.csv").stderr
      == "class-lists: nobody was added: line 3: nobody is called Di\n"
    expect saved() == year_of("Ann")

    scenarios.write_file("new.csv", "Name,Friends\nBo,Ann\nCy,\n")
    expect run_command("y4 --import new.csv").stdout == "Added 2 children.\n"
    expect saved() == year_of("Ann Bo Cy Bo>Ann")
  })
}

test "an import is refused while the table is open, and so is a file that isn't UTF-8"
    with scenarios {
  with_saved(json.encode(two_classes("Ann")), () => {
    table = open_table()
    scenarios.write_file("new.csv", "Name\nBo\n")
    while_open = run_command("y4 --import new.csv")
    expect while_open.exit_code == 1
      and while_open.stderr == "class-lists: this year group is open in another window\n"
    table.type_text("q")
    expect table.wait_for_exit(5s) == 0

    e_acute_in_windows_1252: [u8; 1] = [0xc9]
    scenarios.write_file("new.csv", concat(["Name\n", e_acute_in_windows_1252, "lodie\n"]))
    not_utf8 = run_command("y4 --import new.csv")
    expect not_utf8.exit_code == 1
      and not_utf8.stderr == "class-lists: save the spreadsheet as CSV UTF-8 first\n"
    expect saved() == two_classes("Ann")
  })
}

test "a list with no Current class column can't enter a child again" with scenarios {
  var year = two_classes("")
  year.place(year.add(Details { name: "Ann Lee", current_class: "3A" }), 'A')
  with_saved(json.encode(year), () => {
    scenarios.write_file("new.csv", "Name,Class\nBo,A\nann lee,B\n")
    result = run_command("y4 --import new.csv")
    expect result.exit_code == 1 and saved() == year
    expect result.stderr
      == "class-lists: nobody was added: line 3: ann lee is already here, as Ann Lee of 3A. If they're different children, add a Current class column.\n"

    scenarios.write_file("new.csv", "Name,Class\nBo,A\n")
    expect run_command("y4 --import new.csv").stdout == "Added 1 child.\n"
    scenarios.write_file("new.csv", "Name,Current class,Class\nAnn Lee,,B\n")
    expect run_command("y4 --import new.csv").stdout == "Added 1 child.\n"
    expect saved()?.children.map((_, child) => child.details.name) == ["Ann Lee", "Bo", "Ann Lee"]
  })
}

test "an import may overfill a class, which is then a concern" with scenarios {
  with_saved(json.encode(limited(year_of("Ann:A"), 1)), () => {
    scenarios.write_file("new.csv", "Name,Class\nBo,A\n")
    expect run_command("y4 --import new.csv").stdout == "Added 1 child.\n"
    expect saved() == limited(year_of("Ann:A Bo:A"), 1)
    press(open_table(), "v", "A has 2, and the limit is 1.")
  })
}

test "a refusal says how to write each namesake, even one with no current class" with scenarios {
  with_saved(json.encode(year_of("")), () => {
    start = "Name,Current class,Apart\nMohammed Ali,3A,\nMohammed Ali,,\nOmar,,"
    spellings = ["Mohammed Ali of 3A", "Mohammed Ali with no current class"]
    scenarios.write_file("new.csv", "{start}Mohammed Ali\n")
    expect run_command("y4 --import new.csv").stderr
      == "class-lists: nobody was added: line 4: several children are called Mohammed Ali, so write \"{spellings[0]}\" or \"{spellings[1]}\"\n"
    expect saved() == year_of("")

    at = each(0, 1)
    scenarios.write_file("new.csv", "{start}{spellings[at]}\n")
    expect run_command("y4 --import new.csv").stdout == "Added 3 children.\n"
    expect saved()?.separations == [(3, at + 1)]
  })
}

test "a child can be added to a file that has used the highest id" with scenarios {
  with_saved(json.encode(year_of("Ann")).replace("[[1,", "[[{Int.max_value()},"), () => {
    scenarios.write_file("new.csv", "Name\nBo\n")
    expect run_command("y4 --import new.csv").stdout == "Added 1 child.\n"
    expect saved()?.children.keys() == [Int.max_value(), 2]
  })
}

test "whatever fails during a save, the year group is the old one or the new one" with scenarios {
  with_saved(json.encode(year_of("Ann")), () => {
    scenarios.write_file("new.csv", "Name\nBo\n")
    scenarios.check_all_or_nothing("y4 --import new.csv")
  })
}
