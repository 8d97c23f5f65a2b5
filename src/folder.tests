// These tests run the real main on a simulated machine, where they can kill it or fill its disk.
import io
import sim
import extra/tui
import server/scenarios { HostProcess, becomes_true, read_file, run_command, start_command }
import ./balance
import ./driver { limit_keys }
import ./main
import ./samples { Sketch, id_of, limited, moved, two_classes, year_of }
import ./year { Details, Limit }

fn with_saved(contents: Str, scene: fn()) {
  scenarios.run(main.main, autostart: false, files: [("y4/year.json", contents)], scene)
}

fn saved() -> Year? { json.try_decode<Year>(try read_file("y4/year.json")) }

fn saved_text() -> Text { read_file("y4/year.json") else panic("nothing is saved") }

fn open_table() -> HostProcess {
  table = start_command("y4", has_terminal: true)
  press(table, "", "unplaced")
  table
}

fn screen(process: HostProcess) -> Text {
  var pane = tui.Pane.new(80, 24, 0)
  _ = pane.push(process.terminal_output().bytes)
  pane.frame(0).text()
}

// Types the keys, and waits for the screen to show the text.
fn press(process: HostProcess, keys: Str, expected: Str) {
  process.type_text(keys)
  expect becomes_true(5s, () => screen(process).contains(expected))
}

test "a year group reads back as it was saved" (sketch: Sketch, limit: Limit?) {
  year = limited(sketch.year_with_promises(), limit)
  expect json.decode_saved<Year>(json.pretty(json.encode(year))) == year
}

test "any text reads back as it was saved" (details: Details, title: Text, class_name: Text) {
  var year = Year.new(title)
  year.set_class('A', class_name)
  _ = year.add(details)
  expect json.decode_saved<Year>(json.pretty(json.encode(year))) == year
}

test "a folder that was saved before there were genders, fixed children or limits still opens" {
  old_file = """
    \{"title":"Year 4","classes":[["A",""],["B",""],["C",""]],"children":[[1,\{"details":
    \{"name":"Ann","current_class":"","status":"enrolled","support":"high","note":""},
    "class":"A","friends":[]}]],"separations":[]}
    """
  expect json.decode_saved<Year>(old_file) == year_of("Ann:A:high")
}

type Event = type_a | type_b | undo | fill_disk | break_disk | break_last_sync | mend_disk

test "whatever the disk does, the table is saved or says that it isn't" (events: [Event; 6])
    with scenarios {
  set_time_limit(120s)
  with_saved(json.encode(year_of("Ann")), () => {
    table = open_table()
    var history: List<Year> = [year_of("Ann")]
    for event in events {
      match event {
        :type_a | :type_b => {
          letter = if event is :type_a { 'A' } else { 'B' }
          table.type_text("{letter}")
          after = moved(history[history.size - 1], "Ann", letter)
          if after != history.last() { history.push(after) }
        }
        :undo => {
          table.type_text("u")
          history.truncate(max(history.size - 1, 1))
        }
        :fill_disk => scenarios.set_disk_fault(:full, optional: true)
        :break_disk => scenarios.set_disk_fault(:error, optional: true)
        :break_last_sync => scenarios.set_disk_fault(:error_after(1), optional: true)
        :mend_disk => scenarios.set_disk_fault(:ok)
      }

      scenarios.wait(500ms)
      expect saved() == history.last() or screen(table).contains("NOT SAVED")
    }

    // Once the warning has gone, even a power cut loses nothing.
    scenarios.set_disk_fault(:ok)
    expect becomes_true(5s, () => not screen(table).contains("NOT SAVED"))
    scenarios.power_loss()
    expect saved() == history.last()
  })
}

test "a move that's on the screen survives a power cut" with scenarios {
  with_saved(json.encode(year_of("Ann Bo")), () => {
    press(open_table(), "b", "Ann is in B.")
    scenarios.power_loss()
    expect saved() == year_of("Ann:B Bo")
    press(open_table(), "", "1 unplaced")
  })
}

test "a child is still fixed after quitting and opening again" with scenarios {
  with_saved(json.encode(year_of("Ann:A Bo:A")), () => {
    table = open_table()
    table.type_text("!q")
    expect table.wait_for_exit(5s) == 0
    press(open_table(), "b", "Ann is fixed in A. Press ! to free them.")
  })
}

test "the limit is still there after quitting and opening again" with scenarios {
  with_saved(json.encode(two_classes("Ann:A Bo:A Kim:A:kept Cy:B Di:B")), () => {
    warning = "Now overfull: A has 3. The limit is 2."
    first = open_table()
    press(first, limit_keys("2"), warning)
    first.type_text("q")
    expect first.wait_for_exit(5s) == 0

    second = open_table()
    press(second, "v", "A has 3, and the limit is 2.")
    press(second, "\r{limit_keys("")}", "0 concerns")
    press(second, "u", "Undone: The classes are updated. {warning}")
    expect saved()?.limit == 2
  })
}

test "a second window is kept out while the first is open" with scenarios {
  with_saved(json.encode(year_of("Ann Bo")), () => {
    first = open_table()
    second = start_command("y4", has_terminal: true)
    second.type_text("cq")
    first.type_text("aq")
    expect second.wait_for_exit(5s) == 1 and first.wait_for_exit(5s) == 0
    expect saved() == year_of("Ann:A Bo")
  })
}

const changed_elsewhere =
  "NOT SAVED: the year group was changed elsewhere. Ctrl-C quits without saving."

test "a backup that's copied over the open file is never saved over" with scenarios {
  with_saved(json.encode(year_of("Ann Bo")), () => {
    table = open_table()
    backup = json.encode(year_of("Ann Bo Cy"))
    scenarios.write_file("y4/year.json", backup)
    press(table, "b", changed_elsewhere)
    expect scenarios.consistently(5s, () => screen(table).contains(changed_elsewhere))
    press(table, "q", "aren't saved yet")
    table.type_text("\x03")
    expect table.wait_for_exit(5s) == 1 and read_file("y4/year.json") == backup
  })
}

// The copy isn't locked, so another run can open it.
fn replace_folder_with_copy(old_name: Str) {
  contents = saved_text()
  scenarios.main_host().run_function(() => io.rename("y4", "./{old_name}") catch e { panic("{e}") })
  scenarios.write_file("y4/year.json", contents)
}

test "a child who's added in a second window, on a copy of the folder, isn't lost" with scenarios {
  with_saved(json.encode(year_of("Ann Bo")), () => {
    first = open_table()
    replace_folder_with_copy("old")
    second = open_table()
    press(second, "nCy\r", "Cy is added.")
    press(first, "b", changed_elsewhere)
    first.type_text("\x03")
    second.type_text("q")
    expect first.wait_for_exit(5s) == 1 and second.wait_for_exit(5s) == 0
    press(open_table(), "", "3 unplaced")
    expect saved() == year_of("Ann Bo Cy")
  })
}

test "a file that has gone, or that has the same year group in other words, is saved"
    with scenarios {
  with_saved(json.encode(year_of("Ann Bo")), () => {
    table = open_table()
    press(table, "a", "Ann is in A.")
    if each(true, false) {
      scenarios.remove_file("y4/year.json")
    } else {
      scenarios.write_file("y4/year.json", json.encode(year_of("Ann:A Bo")))
    }

    table.type_text("bq")
    expect table.wait_for_exit(5s) == 0 and saved() == year_of("Ann:A Bo:B")
  })
}

test "a new folder's first save leaves alone what has been copied there" with scenarios {
  scenarios.run(main.main, autostart: false, () => {
    table = open_table()
    scenarios.write_file("y4/year.json", json.encode(year_of("Ann")))
    press(table, "+", changed_elsewhere)
    expect saved() == year_of("Ann")
  })
}

type Upset = move | undo | restore | damage | import_into_copy | put_back | break_last_sync

test "whatever else changes the file, it's left alone, and the table says if it isn't saved" (
  upsets: [Upset; 6],
) with scenarios {
  set_time_limit(120s)
  with_saved(json.encode(year_of("Ann")), () => {
    table = open_table()
    var history: List<Year> = [year_of("Ann")]

    // What the table last read or saved, and what has taken its place, if anything has.
    var own = json.encode(year_of("Ann")), other: Text? = none
    for at, upset in upsets {
      if other is none { own = saved_text() }
      scenarios.set_disk_fault(:ok)
      match upset {
        :move | :break_last_sync => {
          if upset is :break_last_sync { scenarios.set_disk_fault(:error_after(1), optional: true) }
          letter = if history[history.size - 1].class_of(1) == 'A' { 'B' } else { 'A' }
          table.type_text("{letter}")
          history.push(moved(history[history.size - 1], "Ann", letter))
        }
        :undo => {
          table.type_text("u")
          history.truncate(max(history.size - 1, 1))
        }
        :restore => scenarios.write_file("y4/year.json", json.encode(year_of("Ann Bo")))
        :damage => scenarios.write_file("y4/year.json", own[..own.size / 2])
        :import_into_copy => {
          replace_folder_with_copy("old{at}")
          scenarios.write_file("new.csv", "Name\nChild{at}\n")
          _ = run_command("y4 --import new.csv")
        }
        :put_back => {
          scenarios.write_file("y4/year.json", own)
          other = none
        }
      }

      if upset is :restore | :damage | :import_into_copy and saved_text() != own {
        other = saved_text()
      }

      scenarios.wait(500ms)
      if other is not none { expect saved_text() == other }
      latest = if other is none { saved_text() } else { own }
      expect json.try_decode<Year>(latest) == history.last() or screen(table).contains("NOT SAVED")
    }

    // The table never takes its own save, even one that failed, for a change from elsewhere.
    scenarios.set_disk_fault(:ok)
    scenarios.wait(5s)
    if other is not none {
      expect saved_text() == other
    } else {
      expect saved() == history.last() and not screen(table).contains("NOT SAVED")
    }
  })
}

test "if two windows save at the same moment, one is saved and the other says that it isn't"
    with scenarios {
  set_time_limit(120s)
  with_saved(json.encode(year_of("Ann")), () => {
    first = open_table()
    replace_folder_with_copy("old")
    second = open_table()
    operation = each(1..=30)
    (_, meanwhile) = sim.pause_at_file_operation(
      operation,
      1m,
      () => type_and_wait(first, "a"),
      _ => type_and_wait(second, "b"),
    )

    if operation == 30 { expect meanwhile is none }
    if meanwhile is none { second.type_text("b") }
    scenarios.wait(5s)
    expect screen(first).contains("NOT SAVED") != screen(second).contains("NOT SAVED")
    expect saved() == year_of(if screen(first).contains("NOT SAVED") { "Ann:B" } else { "Ann:A" })
  })
}

fn type_and_wait(process: HostProcess, keys: Str) {
  process.type_text(keys)
  scenarios.wait(500ms)
}

test "an import never saves over a backup that was restored while it was reading" with scenarios {
  with_saved(json.encode(year_of("Ann")), () => {
    scenarios.write_file("new.csv", "Name\nBo\n")
    scenarios.set_disk_fault(:stalled("new.csv"))
    importer = start_command("y4 --import new.csv")
    scenarios.wait(1s)
    scenarios.write_file("y4/year.json", json.encode(year_of("Cy")))
    scenarios.set_disk_fault(:ok)
    expect importer.wait_for_exit(5s) == 1 and saved() == year_of("Cy")
    expect importer.stderr().contains("the year group was changed elsewhere")
  })
}

test "a full disk is reported, holds up q, and is tried again" with scenarios {
  with_saved(json.encode(year_of("Ann Bo")), () => {
    table = open_table()
    scenarios.set_disk_fault(:full)
    press(table, "b", "NOT SAVED")
    press(table, "q", "aren't saved yet")
    scenarios.set_disk_fault(:ok)
    expect becomes_true(5s, () => not screen(table).contains("NOT SAVED"))
    expect saved() == year_of("Ann:B Bo")
    expect not screen(table).contains("aren't saved")
    table.type_text("q")
    expect table.wait_for_exit(5s) == 0
  })
}

// These try to quit, replace the message, or open a dialog that repeats it.
const keys_while_failing: List<Text> = ["q", "a", "b", "u", "o", "w", "d", "s"]

test "once a save succeeds, nothing says that it hasn't, and no other warning is lost" (
  choices: [u8; 3],
) with scenarios {
  set_time_limit(120s)
  with_saved(json.encode(year_of("Ann:A Bo:A Bo>Ann")), () => {
    table = open_table()
    scenarios.set_disk_fault(:full)
    press(table, "b", "NOT SAVED")
    keys = choices.map(choice => keys_while_failing[choice % keys_while_failing.size])
    for key in "{keys.join("")}q{each("", "d", "s")}".chars {
      table.type_text("{key}")
      scenarios.wait(200ms)
    }

    before = screen(table)
    scenarios.set_disk_fault(:ok)
    expect becomes_true(5s, () => not screen(table).lower_ascii().contains("saved"))
    for warning in ["Now without a requested friend", "There's no class D", "nothing to undo"] {
      if before.contains(warning) { expect screen(table).contains(warning) }
    }
  })
}

test "leaving with unsaved changes is a failure" with scenarios {
  with_saved(json.encode(year_of("Ann Bo")), () => {
    table = open_table()
    scenarios.set_disk_fault(:full)
    press(table, "b", "NOT SAVED")
    table.type_text("\x03")
    expect table.wait_for_exit(5s) == 1 and saved() == year_of("Ann Bo")
  })
}

test "a file that's damaged, or that breaks a rule, is left alone" with scenarios {
  good = json.encode(year_of("Ann:A Bo Ann>Bo"))
  damaged = each(
    "shopping list",
    good.replace(`"class":"A"`, `"class":"Z"`),
    good.replace(`"is_fixed":false`, `"is_fixed":true`),
    good.replace(`"friends":[2]`, `"friends":[3]`),
    json.encode(limited(year_of(""), 999)).replace("999", "0"),
  )
  with_saved(damaged, () => {
    result = run_command("y4")
    expect result.exit_code == 1 and result.stderr.contains("doesn't hold a valid year group")
    expect read_file("y4/year.json") == damaged
  })
}

test "a child can be added to a file that has used the highest id" with scenarios {
  with_saved(json.encode(year_of("Ann")).replace("[[1,", "[[{Int.max_value()},"), () => {
    scenarios.write_file("new.csv", "Name\nBo\n")
    expect run_command("y4 --import new.csv").stdout == "Added 1 child.\n"
    expect saved()?.children.keys() == [Int.max_value(), 2]
  })
}

test "an import adds everybody or nobody" with scenarios {
  with_saved(json.encode(year_of("Ann")), () => {
    scenarios.write_file("new.csv", "Name,Friends\nBo,Ann\nCy,Di\n")
    expect run_command("y4 --import new.csv").stderr
      == "class-lists: nobody was added: line 3: nobody is called Di\n"
    expect saved() == year_of("Ann")

    scenarios.write_file("new.csv", "Name,Friends\nBo,Ann\nCy,\n")
    expect run_command("y4 --import new.csv").stdout == "Added 2 children.\n"
    expect saved() == year_of("Ann Bo Cy Bo>Ann")
  })
}

test "a list with no Current class column can't enter a child again" with scenarios {
  var year = two_classes("")
  year.place(year.add(Details { name: "Ann Lee", current_class: "3A" }), 'A')
  with_saved(json.encode(year), () => {
    scenarios.write_file("new.csv", "Name,Class\nBo,A\nann lee,B\n")
    result = run_command("y4 --import new.csv")
    expect result.exit_code == 1 and saved() == year
    expect result.stderr
      == "class-lists: nobody was added: line 3: ann lee is already here, as Ann Lee of 3A. If they're different children, add a Current class column.\n"

    scenarios.write_file("new.csv", "Name,Class\nBo,A\n")
    expect run_command("y4 --import new.csv").stdout == "Added 1 child.\n"
    scenarios.write_file("new.csv", "Name,Current class,Class\nAnn Lee,,B\n")
    expect run_command("y4 --import new.csv").stdout == "Added 1 child.\n"
    expect saved()?.children.map((_, child) => child.details.name) == ["Ann Lee", "Bo", "Ann Lee"]
  })
}

test "an import may overfill a class, which is then a concern" with scenarios {
  with_saved(json.encode(limited(year_of("Ann:A"), 1)), () => {
    scenarios.write_file("new.csv", "Name,Class\nBo,A\n")
    expect run_command("y4 --import new.csv").stdout == "Added 1 child.\n"
    expect saved() == limited(year_of("Ann:A Bo:A"), 1)
    press(open_table(), "v", "A has 2, and the limit is 1.")
  })
}

test "a refusal says how to write each namesake, even one with no current class" with scenarios {
  with_saved(json.encode(year_of("")), () => {
    start = "Name,Current class,Apart\nMohammed Ali,3A,\nMohammed Ali,,\nOmar,,"
    spellings = ["Mohammed Ali of 3A", "Mohammed Ali with no current class"]
    scenarios.write_file("new.csv", "{start}Mohammed Ali\n")
    expect run_command("y4 --import new.csv").stderr
      == "class-lists: nobody was added: line 4: several children are called Mohammed Ali, so write \"{spellings[0]}\" or \"{spellings[1]}\"\n"
    expect saved() == year_of("")

    at = each(0, 1)
    scenarios.write_file("new.csv", "{start}{spellings[at]}\n")
    expect run_command("y4 --import new.csv").stdout == "Added 3 children.\n"
    expect saved()?.separations == [(3, at + 1)]
  })
}

test "whatever fails during a save, the year group is the old one or the new one" with scenarios {
  with_saved(json.encode(year_of("Ann")), () => {
    scenarios.write_file("new.csv", "Name\nBo\n")
    scenarios.check_all_or_nothing("y4 --import new.csv")
  })
}

test "p writes the two sheets apart, and says who is on no list" with scenarios {
  with_saved(json.encode(year_of("Ann:A Bo:B Cy Ann>Bo")), () => {
    press(open_table(), "p", "1 unplaced child is on no list.")
    for_parents = read_file("y4/for-parents/class-lists.html") else panic("there are no lists")
    for_staff = read_file("y4/staff-only/concerns.html") else panic("there's no staff sheet")
    expect for_parents.contains("Ann") and not for_parents.contains("asked for")
    expect for_staff.contains("Ann (A) asked for Bo (B).")
  })
}

test "staff are told of a waiting child, and parents don't see who's expected" with scenarios {
  with_saved(json.encode(year_of("Ann:A Bo:A Di:A:kept Ed:B Ann>Bo Ann>Di")), () => {
    table = open_table()
    press(table, "/Bo\rb", "Now only with a friend who hasn't arrived: Ann.")
    press(table, "p", "Ready to print")
    for_parents = read_file("y4/for-parents/class-lists.html") else panic("there are no lists")
    for_staff = read_file("y4/staff-only/concerns.html") else panic("there's no staff sheet")
    expect for_parents.cut_text("Class B").0.contains("1 child,")
      and not for_parents.contains(">Di<")
    expect for_parents.cut_text("Class B").0.contains(">Ann<")
    expect for_staff.contains("Friend not here yet</h2>\n<ul><li>Ann (A) asked for Bo (B), Di (A).")
  })
}

test "a draft is made in the background, and saved only once it's taken" with scenarios {
  with_saved(json.encode(year_of("Ann:A Bo:B Cy")), () => {
    table = open_table()

    // The later Enters come while it's working.
    press(table, "t\r\r\r", "Cy: unplaced → C")
    scenarios.wait(1s)
    expect saved() == year_of("Ann:A Bo:B Cy")
    press(table, "\r", "The draft placed 1 child and moved 0.")
    expect saved() == year_of("Ann:A Bo:B Cy:C")
  })
}

test "a draft that's canceled is never shown in place of the next" with scenarios {
  with_saved(json.encode(year_of("Ann Bo:B Cy")), () => {
    table = open_table()
    table.type_text("t\r")
    scenarios.wait(each(0ms, 1ms, 1s))
    press(table, "\x1b[27uct\r", "Would be placed or moved: 1")
    press(table, "\r", "The draft placed 1 child and moved 0.")
    expect saved() == year_of("Ann:C Bo:B Cy:A")
  })
}

test "Ctrl-C quits while a draft is being made, and nothing has changed" with scenarios {
  with_saved(json.encode(year_of("Ann Bo")), () => {
    table = open_table()
    table.type_text("t\r\x03")
    expect table.wait_for_exit(5s) == 130 and saved() == year_of("Ann Bo")
  })
}

test "a failure to print is reported" with scenarios {
  with_saved(json.encode(year_of("Ann:A")), () => {
    table = open_table()
    scenarios.set_disk_fault(:full)
    press(table, "p", "Printing failed")
  })
}

test "q quits as usual after a backup is restored, and leaves it as it is" with scenarios {
  backup = json.encode(two_classes("Ann Bo"))
  with_saved(backup, () => {
    table = open_table()
    press(table, "a", "Ann is in A.")
    scenarios.write_file("y4/year.json", backup)
    table.type_text("q")
    expect table.wait_for_exit(5s) == 0 and saved_text() == backup
  })
}

test "an import is refused while the table is open, and so is a file that isn't UTF-8"
    with scenarios {
  with_saved(json.encode(two_classes("Ann")), () => {
    table = open_table()
    scenarios.write_file("new.csv", "Name\nBo\n")
    while_open = run_command("y4 --import new.csv")
    expect while_open.exit_code == 1
      and while_open.stderr == "class-lists: this year group is open in another window\n"
    table.type_text("q")
    expect table.wait_for_exit(5s) == 0

    e_acute_in_windows_1252: [u8; 1] = [0xc9]
    scenarios.write_file("new.csv", concat(["Name\n", e_acute_in_windows_1252, "lodie\n"]))
    not_utf8 = run_command("y4 --import new.csv")
    expect not_utf8.exit_code == 1
      and not_utf8.stderr == "class-lists: save the spreadsheet as CSV UTF-8 first\n"
    expect saved() == two_classes("Ann")
  })
}

test "kept places are on the staff sheet, and one that's unplaced gives no warning" with scenarios {
  var year = two_classes("Ann:A:girl:high Bo:A:boy:some:kept Cy::kept")
  year.set_class('A', "Ms Lee")
  year.set_details(2, Details { ..year.child(2).details, note: "Arrives in October" })
  with_saved(json.encode(year), () => {
    table = open_table()
    press(table, "p", "Ready to print")
    expect not screen(table).contains("on no list")
    for_staff = read_file("y4/staff-only/concerns.html") else panic("there's no staff sheet")
    expect for_staff.contains("<tr><td>A Ms Lee<td>2<td>1<td>2<td>1<td>1<td>1</tr>")
    expect for_staff.contains(
      "later arrivals</h2>\n<ul><li>Bo (A)<p><bdi>Arrives in October</bdi></p></li>\n<li>Cy (unplaced)<p><bdi></bdi></p></li>\n</ul>"
    )
  })
}

const example: [u8] = embed "../examples/year4.csv"

test "the example is imported, drafted and printed" with scenarios {
  set_time_limit(120s)
  scenarios.run(main.main, autostart: false, files: [("year4.csv", example)], () => {
    expect run_command("y4 --import year4.csv").stdout == "Added 56 children.\n"
    table = open_table()
    press(table, "t\r", "Classes with the draft")
    press(table, "\r", "The draft placed 2 children and moved 0.")
    expect screen(table)
      .words()
      .list()
      .join(" ")
      .contains("moved 0. Now without a requested friend: Amara Okafor, Matteo Rossi.")

    year = saved() else panic("nothing is saved")
    expect ["Aarav Mehta", "Amara Okafor"].all(name => year.class_of(id_of(year, name)) == 'C')
    expect year.letters().map(letter => balance.count(year, letter, :places)) == [19, 21, 15]
    press(table, "p", "Ready to print: for-parents/class-lists.html and staff-only/concerns.html.")
    expect not screen(table).contains("on no list")
  })
}
