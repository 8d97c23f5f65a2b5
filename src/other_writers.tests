// What happens when something else changes the folder: a restored backup, a second window or an
// import.
import io
import json
import sim
import server/scenarios { HostProcess, read_file, run_command, start_command }
import ./keys { ctrl_c }
import ./machine { open_table, press, saved, saved_text, screen, with_saved }
import ./main
import ./samples { moved, two_classes, year_of }
import ./year { Year }

const changed_elsewhere =
  "NOT SAVED: the year group was changed elsewhere. Ctrl-C quits without saving."

test "a second window is kept out while the first is open" with scenarios {
  with_saved(json.encode(year_of("Ann Bo")), () => {
    first = open_table()
    second = start_command("y4", has_terminal: true)
    second.type_text("cq")
    first.type_text("aq")
    expect second.wait_for_exit(5s) == 1 and first.wait_for_exit(5s) == 0
    expect saved() == year_of("Ann:A Bo")
  })
}

test "a backup that's copied over the open file is never saved over" with scenarios {
  with_saved(json.encode(year_of("Ann Bo")), () => {
    table = open_table()
    backup = json.encode(year_of("Ann Bo Cy"))
    scenarios.write_file("y4/year.json", backup)
    press(table, "b", changed_elsewhere)
    expect scenarios.consistently(5s, () => screen(table).contains(changed_elsewhere))
    press(table, "q", "aren't saved yet")
    table.type_text(ctrl_c)
    expect table.wait_for_exit(5s) == 1 and read_file("y4/year.json") == backup
  })
}

test "q quits as usual after a backup is restored, and leaves it as it is" with scenarios {
  backup = json.encode(two_classes("Ann Bo"))
  with_saved(backup, () => {
    table = open_table()
    press(table, "a", "Ann is in A.")
    scenarios.write_file("y4/year.json", backup)
    table.type_text("q")
    expect table.wait_for_exit(5s) == 0 and saved_text() == backup
  })
}

// The copy isn't locked, so another run can open it.
fn replace_folder_with_copy(old_name: Str) {
  contents = saved_text()
  scenarios.main_host().run_function(() => io.rename("y4", "./{old_name}") catch e { panic("{e}") })
  scenarios.write_file("y4/year.json", contents)
}

test "a child who's added in a second window, on a copy of the folder, isn't lost" with scenarios {
  with_saved(json.encode(year_of("Ann Bo")), () => {
    first = open_table()
    replace_folder_with_copy("old")
    second = open_table()
    press(second, "nCy\r", "Cy is added.")
    press(first, "b", changed_elsewhere)
    first.type_text(ctrl_c)
    second.type_text("q")
    expect first.wait_for_exit(5s) == 1 and second.wait_for_exit(5s) == 0
    press(open_table(), "", "3 unplaced")
    expect saved() == year_of("Ann Bo Cy")
  })
}

test "a file that has gone, or that has the same year group in other words, is saved"
    with scenarios {
  with_saved(json.encode(year_of("Ann Bo")), () => {
    table = open_table()
    press(table, "a", "Ann is in A.")
    if each(true, false) {
      scenarios.remove_file("y4/year.json")
    } else {
      scenarios.write_file("y4/year.json", json.encode(year_of("Ann:A Bo")))
    }

    table.type_text("bq")
    expect table.wait_for_exit(5s) == 0 and saved() == year_of("Ann:A Bo:B")
  })
}

test "a new folder's first save leaves alone what has been copied there" with scenarios {
  scenarios.run(main.main, autostart: false, () => {
    table = open_table()
    scenarios.write_file("y4/year.json", json.encode(year_of("Ann")))
    press(table, "+", changed_elsewhere)
    expect saved() == year_of("Ann")
  })
}

type Upset = move | undo | restore | damage | import_into_copy | put_back | break_last_sync

test "whatever else changes the file, it's left alone, and the table says if it isn't saved" (
  upsets: [Upset; 6],
) with scenarios {
  set_time_limit(120s)
  with_saved(json.encode(year_of("Ann")), () => {
    table = open_table()
    var history: List<Year> = [year_of("Ann")]

    // What the table last read or saved, and what has taken its place, if anything has.
    var own = json.encode(year_of("Ann")), other: Text? = none
    for at, upset in upsets {
      if other is none { own = saved_text() }
      scenarios.set_disk_fault(:ok)
      match upset {
        :move | :break_last_sync => {
          if upset is :break_last_sync { scenarios.set_disk_fault(:error_after(1), optional: true) }
          letter = if history[history.size - 1].class_of(1) == 'A' { 'B' } else { 'A' }
          table.type_text("{letter}")
          history.push(moved(history[history.size - 1], "Ann", letter))
        }
        :undo => {
          table.type_text("u")
          history.truncate(max(history.size - 1, 1))
        }
        :restore => scenarios.write_file("y4/year.json", json.encode(year_of("Ann Bo")))
        :damage => scenarios.write_file("y4/year.json", own[..own.size / 2])
        :import_into_copy => {
          replace_folder_with_copy("old{at}")
          scenarios.write_file("new.csv", "Name\nChild{at}\n")
          _ = run_command("y4 --import new.csv")
        }
        :put_back => {
          scenarios.write_file("y4/year.json", own)
          other = none
        }
      }

      if upset is :restore | :damage | :import_into_copy and saved_text() != own {
        other = saved_text()
      }

      scenarios.wait(500ms)
      if other is not none { expect saved_text() == other }
      latest = if other is none { saved_text() } else { own }
      expect json.try_decode<Year>(latest) == history.last() or screen(table).contains("NOT SAVED")
    }

    // The table never takes its own save, even one that failed, for a change from elsewhere.
    scenarios.set_disk_fault(:ok)
    scenarios.wait(5s)
    if other is not none {
      expect saved_text() == other
    } else {
      expect saved() == history.last() and not screen(table).contains("NOT SAVED")
    }
  })
}

test "if two windows save at the same moment, one is saved and the other says that it isn't"
    with scenarios {
  set_time_limit(120s)
  with_saved(json.encode(year_of("Ann")), () => {
    first = open_table()
    replace_folder_with_copy("old")
    second = open_table()
    operation = each(1..=30)
    (_, meanwhile) = sim.pause_at_file_operation(
      operation,
      1m,
      () => type_and_wait(first, "a"),
      _ => type_and_wait(second, "b"),
    )

    if operation == 30 { expect meanwhile is none }
    if meanwhile is none { second.type_text("b") }
    scenarios.wait(5s)
    expect screen(first).contains("NOT SAVED") != screen(second).contains("NOT SAVED")
    expect saved() == year_of(if screen(first).contains("NOT SAVED") { "Ann:B" } else { "Ann:A" })
  })
}

fn type_and_wait(process: HostProcess, keys: Str) {
  process.type_text(keys)
  scenarios.wait(500ms)
}

test "an import never saves over a backup that was restored while it was reading" with scenarios {
  with_saved(json.encode(year_of("Ann")), () => {
    scenarios.write_file("new.csv", "Name\nBo\n")
    scenarios.set_disk_fault(:stalled("new.csv"))
    importer = start_command("y4 --import new.csv")
    scenarios.wait(1s)
    scenarios.write_file("y4/year.json", json.encode(year_of("Cy")))
    scenarios.set_disk_fault(:ok)
    expect importer.wait_for_exit(5s) == 1 and saved() == year_of("Cy")
    expect importer.stderr().contains("the year group was changed elsewhere")
  })
}
