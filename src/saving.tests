// Saving, and reading back what was saved. See other_writers.tests for backups and second windows.
import server/scenarios { becomes_true, read_file, run_command }
import ./keys { ctrl_c, set_limit_to }
import ./machine { open_table, press, saved, screen, with_saved }
import ./samples { Sketch, limited, moved, two_classes, year_of }
import ./year { Details, Limit }

test "a year group reads back as it was saved" (sketch: Sketch, limit: Limit?) {
  year = limited(sketch.year_with_promises(), limit)
  expect json.decode_saved<Year>(json.pretty(json.encode(year))) == year
}

test "any text reads back as it was saved" (details: Details, title: Text, class_name: Text) {
  var year = Year.new(title)
  year.set_class('A', class_name)
  _ = year.add(details)
  expect json.decode_saved<Year>(json.pretty(json.encode(year))) == year
}

test "a folder that was saved before there were genders, fixed children or limits still opens" {
  old_file = """
    \{"title":"Year 4","classes":[["A",""],["B",""],["C",""]],"children":[[1,\{"details":
    \{"name":"Ann","current_class":"","status":"enrolled","support":"high","note":""},
    "class":"A","friends":[]}]],"separations":[]}
    """
  expect json.decode_saved<Year>(old_file) == year_of("Ann:A:high")
}

type Event = type_a | type_b | undo | fill_disk | break_disk | break_last_sync | mend_disk

test "whatever the disk does, the table is saved or says that it isn't" (events: [Event; 6])
    with scenarios {
  set_time_limit(120s)
  with_saved(json.encode(year_of("Ann")), () => {
    table = open_table()
    var history: List<Year> = [year_of("Ann")]
    for event in events {
      match event {
        :type_a | :type_b => {
          letter = if event is :type_a { 'A' } else { 'B' }
          table.type_text("{letter}")
          after = moved(history[history.size - 1], "Ann", letter)
          if after != history.last() { history.push(after) }
        }
        :undo => {
          table.type_text("u")
          history.truncate(max(history.size - 1, 1))
        }
        :fill_disk => scenarios.set_disk_fault(:full, optional: true)
        :break_disk => scenarios.set_disk_fault(:error, optional: true)
        :break_last_sync => scenarios.set_disk_fault(:error_after(1), optional: true)
        :mend_disk => scenarios.set_disk_fault(:ok)
      }

      scenarios.wait(500ms)
      expect saved() == history.last() or screen(table).contains("NOT SAVED")
    }

    // Once the warning has gone, even a power cut loses nothing.
    scenarios.set_disk_fault(:ok)
    expect becomes_true(5s, () => not screen(table).contains("NOT SAVED"))
    scenarios.power_loss()
    expect saved() == history.last()
  })
}

test "a move that's on the screen survives a power cut" with scenarios {
  with_saved(json.encode(year_of("Ann Bo")), () => {
    press(open_table(), "b", "Ann is in B.")
    scenarios.power_loss()
    expect saved() == year_of("Ann:B Bo")
    press(open_table(), "", "1 unplaced")
  })
}

test "a child is still fixed after quitting and opening again" with scenarios {
  with_saved(json.encode(year_of("Ann:A Bo:A")), () => {
    table = open_table()
    table.type_text("!q")
    expect table.wait_for_exit(5s) == 0
    press(open_table(), "b", "Ann is fixed in A. Press ! to free them.")
  })
}

test "the limit is still there after quitting and opening again" with scenarios {
  with_saved(json.encode(two_classes("Ann:A Bo:A Kim:A:kept Cy:B Di:B")), () => {
    warning = "Now overfull: A has 3. The limit is 2."
    first = open_table()
    press(first, set_limit_to("2"), warning)
    first.type_text("q")
    expect first.wait_for_exit(5s) == 0

    second = open_table()
    press(second, "v", "A has 3, and the limit is 2.")
    press(second, "\r{set_limit_to("")}", "0 concerns")
    press(second, "u", "Undone: The classes are updated. {warning}")
    expect saved()?.limit == 2
  })
}

test "a full disk is reported, holds up q, and is tried again" with scenarios {
  with_saved(json.encode(year_of("Ann Bo")), () => {
    table = open_table()
    scenarios.set_disk_fault(:full)
    press(table, "b", "NOT SAVED")
    press(table, "q", "aren't saved yet")
    scenarios.set_disk_fault(:ok)
    expect becomes_true(5s, () => not screen(table).contains("NOT SAVED"))
    expect saved() == year_of("Ann:B Bo")
    expect not screen(table).contains("aren't saved")
    table.type_text("q")
    expect table.wait_for_exit(5s) == 0
  })
}

// These try to quit, replace the message, or open a dialog that repeats it.
const keys_while_failing: List<Text> = ["q", "a", "b", "u", "o", "w", "d", "s"]

test "once a save succeeds, nothing says that it hasn't, and no other warning is lost" (
  choices: [u8; 3],
) with scenarios {
  set_time_limit(120s)
  with_saved(json.encode(year_of("Ann:A Bo:A Bo>Ann")), () => {
    table = open_table()
    scenarios.set_disk_fault(:full)
    press(table, "b", "NOT SAVED")
    keys = choices.map(choice => keys_while_failing[choice % keys_while_failing.size])
    for key in "{keys.join("")}q{each("", "d", "s")}".chars {
      table.type_text("{key}")
      scenarios.wait(200ms)
    }

    before = screen(table)
    scenarios.set_disk_fault(:ok)
    expect becomes_true(5s, () => not screen(table).lower_ascii().contains("saved"))
    for warning in ["Now without a requested friend", "There's no class D", "nothing to undo"] {
      if before.contains(warning) { expect screen(table).contains(warning) }
    }
  })
}

test "leaving with unsaved changes is a failure" with scenarios {
  with_saved(json.encode(year_of("Ann Bo")), () => {
    table = open_table()
    scenarios.set_disk_fault(:full)
    press(table, "b", "NOT SAVED")
    table.type_text(ctrl_c)
    expect table.wait_for_exit(5s) == 1 and saved() == year_of("Ann Bo")
  })
}

test "a file that's damaged, or that breaks a rule, is left alone" with scenarios {
  good = json.encode(year_of("Ann:A Bo Ann>Bo"))
  damaged = each(
    "shopping list",
    good.replace(`"class":"A"`, `"class":"Z"`),
    good.replace(`"is_fixed":false`, `"is_fixed":true`),
    good.replace(`"friends":[2]`, `"friends":[3]`),
    json.encode(limited(year_of(""), 999)).replace("999", "0"),
  )
  with_saved(damaged, () => {
    result = run_command("y4")
    expect result.exit_code == 1 and result.stderr.contains("doesn't hold a valid year group")
    expect read_file("y4/year.json") == damaged
  })
}
