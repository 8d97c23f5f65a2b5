import json
import server/scenarios
import ./keys { ctrl_c, kitty_escape, start_draft }
import ./machine { open_table, press, saved, with_saved }
import ./samples { year_of }

test "a draft is made in the background, and saved only once it's taken" with scenarios {
  with_saved(json.encode(year_of("Ann:A Bo:B Cy")), () => {
    table = open_table()

    // The later Enters come while it's working.
    press(table, "{start_draft}\r\r", "Cy: unplaced → C")
    scenarios.wait(1s)
    expect saved() == year_of("Ann:A Bo:B Cy")
    press(table, "\r", "The draft placed 1 child and moved 0.")
    expect saved() == year_of("Ann:A Bo:B Cy:C")
  })
}

test "a draft that's canceled is never shown in place of the next" with scenarios {
  with_saved(json.encode(year_of("Ann Bo:B Cy")), () => {
    table = open_table()
    table.type_text(start_draft)
    scenarios.wait(each(0ms, 1ms, 1s))
    press(table, "{kitty_escape}c{start_draft}", "Would be placed or moved: 1")
    press(table, "\r", "The draft placed 1 child and moved 0.")
    expect saved() == year_of("Ann:C Bo:B Cy:A")
  })
}

test "Ctrl-C quits while a draft is being made, and nothing has changed" with scenarios {
  with_saved(json.encode(year_of("Ann Bo")), () => {
    table = open_table()
    table.type_text(start_draft + ctrl_c)
    expect table.wait_for_exit(5s) == 130 and saved() == year_of("Ann Bo")
  })
}
