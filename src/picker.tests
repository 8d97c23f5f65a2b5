import ./driver { Driver }
import ./keys { add_separation, ctrl_r, down, escape }
import ./samples { Seat, Sketch, id_of, two_classes, year_of }

test "a request is added by part of a name, and removed by Ctrl-R" {
  var screen = Driver.new(year_of("Ann:A Bo:A Élodie:B"))
  screen.press("relo\r")
  expect screen.year() == year_of("Ann:A Bo:A Élodie:B Ann>Élodie")
  screen.press("r")
  expect screen.words().contains("✓ Élodie (B)")
  expect screen.words().contains("Enter add Ctrl-R remove")
  screen.press("elo{ctrl_r}")
  expect screen.year() == year_of("Ann:A Bo:A Élodie:B")
}

test "separating two classmates warns at once" {
  var screen = Driver.new(year_of("Ann:A Bo:A Cy:A"))
  screen.press("x{down}\r")
  expect screen.year() == year_of("Ann:A Bo:A Cy:A Ann!Cy")
  expect screen.words().contains("Ann and Cy must be separated")
}

test "a search for one child doesn't choose another whose name contains it" {
  var screen = Driver.new(year_of("Abe Khalid Lida Abe!Khalid"))
  screen.press("xlid\r")
  expect screen.year() == year_of("Abe Khalid Lida Abe!Khalid Abe!Lida")
}

test "children can't choose themselves" {
  var screen = Driver.new(year_of("Ann Bo"))
  screen.press("rann\r")
  screen.press(escape)
  expect screen.year() == year_of("Ann Bo") and screen.screen.dialog is none
}

test "finding a child selects them" {
  var screen = Driver.new(year_of("Ann Bo Cy"))
  screen.press("/c\rb")
  expect screen.year() == year_of("Ann Bo Cy:B")
}

test "a separation that's entered under both children stays, and is one step to undo" {
  start = two_classes("Ann:A Bo:B Cy:A Di:A")
  var screen = Driver.new(start)
  screen.press("xBo\r{down}")
  for typed in ["xAnn\r", add_separation] {
    screen.press(typed)
    expect screen.year() == two_classes("Ann:A Bo:B Cy:A Di:A Ann!Bo")
    expect screen.screen.dialog is none and screen.messages().contains("already recorded")
  }

  expect screen.offers() == ["Move Cy (A) to B", "Move Di (A) to B"]
  screen.press("u")
  expect screen.year() == start
}

test "a request that's entered again stays, and leaves nothing to undo" {
  start = two_classes("Ann:A Bo:A Ann>Bo")
  var screen = Driver.new(start)
  screen.press("rBo\r")
  expect screen.year() == start
  expect screen.screen.dialog is none and screen.messages().contains("already recorded")
  expect screen.has_nothing_to_undo()
}

test "removing a request warns, can be undone, and never adds" {
  start = two_classes("Ann:A Bo:A Ann>Bo")
  var screen = Driver.new(start)
  screen.press("rBo{ctrl_r}")
  expect screen.year() == two_classes("Ann:A Bo:A")
  expect screen.messages().contains("Now without a requested friend: Ann.")
  screen.press("rBo{ctrl_r}")
  expect screen.year() == two_classes("Ann:A Bo:A")
  expect screen.messages().contains("Ann's request for Bo isn't recorded, so nothing is removed.")
  screen.press("u")
  expect screen.year() == start
}

test "Ctrl-R does nothing in a search, and the help names it" {
  var screen = Driver.new(year_of("Ann Bo Ann!Bo"))
  screen.press("/Bo{ctrl_r}")
  expect screen.screen.dialog is :picker(_) and not screen.shows("Ctrl-R")
  screen.press(escape)
  screen.press("?")
  expect screen.shows("Ctrl-R In the list for r or x, remove") and screen.shows("Esc close")
  expect screen.year() == year_of("Ann Bo Ann!Bo")
}

// From one child's row, this chooses another by name, or else by position in the list.
data Visit { key: ListKey, from: Seat, to: Seat, is_by_name: Bool, removes: Bool }

type ListKey = r | x

// A request, or a separation with the lower id first.
type Link = asks(Id, Id) | apart(Id, Id)

fn links_of(year: Year) -> Set<Link> {
  var links = Set.of(year.separations.map(((a, b)) => Link.apart(min(a, b), max(a, b))))
  for id, child in year.children {
    links.extend(child.friends.map(friend => Link.asks(id, friend)))
  }

  links
}

// Opens the list, and returns the link that's highlighted.
fn Visit.start(self, edit screen: Driver) -> Link? {
  if @from == @to { return none }
  screen.press("/Child{@from}\r{@key.name}")
  screen.press(if @is_by_name { "Child{@to}" } else { down.repeat(@to) })
  name = screen.selection().words().first_where(word => word.starts_with("Child"))
    else panic("nobody is highlighted")
  (a, b) = (id_of(screen.year(), "Child{@from}"), id_of(screen.year(), name))
  if @key is :r { :asks(a, b) } else { :apart(min(a, b), max(a, b)) }
}

test "Enter only adds, Ctrl-R only removes, and only a change is a step to undo" (
  sketch: Sketch,
  visits: [Visit; 8],
) {
  set_time_limit(120s)
  var screen = Driver.new(sketch.year()), history = List<Year>()
  for visit in visits {
    before = screen.year()
    link = visit.start(edit screen) else continue
    screen.press(if visit.removes { ctrl_r } else { "\r" })
    var links = links_of(before)
    if visit.removes { links.retain(other => other != link) } else { _ = links.add(link) }
    if links == links_of(before) { expect screen.year() == before } else { history.push(before) }
    expect links_of(screen.year()) == links and screen.screen.dialog is none
  }

  for earlier in history.reversed() {
    screen.press("u")
    expect screen.year() == earlier
  }

  expect screen.has_nothing_to_undo()
}
