// Follows the example in README.md.
import server/scenarios { run_command }
import ./keys { start_draft }
import ./machine { open_table, press, saved, screen }
import ./main
import ./model { class_sizes }
import ./samples { id_of }

const example: [u8] = embed "../examples/year4.csv"

test "the example is imported, drafted and printed" with scenarios {
  set_time_limit(120s)
  scenarios.run(main.main, autostart: false, files: [("year4.csv", example)], () => {
    expect run_command("y4 --import year4.csv").stdout == "Added 56 children.\n"
    table = open_table()
    press(table, start_draft, "Classes with the draft")
    press(table, "\r", "The draft placed 2 children and moved 0.")
    expect screen(table)
      .words()
      .list()
      .join(" ")
      .contains("moved 0. Now without a requested friend: Amara Okafor, Matteo Rossi.")

    year = saved() else panic("nothing is saved")
    expect ["Aarav Mehta", "Amara Okafor"].all(name => year.class_of(id_of(year, name)) == 'C')
    expect class_sizes(year) == [19, 21, 15]
    press(table, "p", "Ready to print: for-parents/class-lists.html and staff-only/concerns.html.")
    expect not screen(table).contains("on no list")
  })
}
