import ./driver { Driver, down, escape }
import ./samples { Seat, Sketch, id_of, two_classes, year_of }

test "a request is added by part of a name, and removed the same way" {
  var screen = Driver.new(year_of("Ann:A Bo:A Élodie:B"))
  screen.press("relo\r")
  expect screen.year() == year_of("Ann:A Bo:A Élodie:B Ann>Élodie")
  screen.press("r")
  expect screen.words().contains("✓ Élodie (B)")
  screen.press("elo\r")
  expect screen.year() == year_of("Ann:A Bo:A Élodie:B")
}

test "separating two classmates warns at once" {
  var screen = Driver.new(year_of("Ann:A Bo:A Cy:A"))
  screen.press("x{down}\r")
  expect screen.year() == year_of("Ann:A Bo:A Cy:A Ann!Cy")
  expect screen.words().contains("Ann and Cy must be separated")
}

test "a search for one child doesn't untick another whose name contains it" {
  var screen = Driver.new(year_of("Abe Khalid Lida Abe!Khalid"))
  screen.press("xlid\r")
  expect screen.year() == year_of("Abe Khalid Lida Abe!Khalid Abe!Lida")
}

test "children can't choose themselves" {
  var screen = Driver.new(year_of("Ann Bo"))
  screen.press("rann\r")
  screen.press(escape)
  expect screen.year() == year_of("Ann Bo") and screen.screen.dialog is none
}

test "finding a child selects them" {
  var screen = Driver.new(year_of("Ann Bo Cy"))
  screen.press("/c\rb")
  expect screen.year() == year_of("Ann Bo Cy:B")
}

test "a separation that's entered under both children stays, and is one step to undo" {
  start = two_classes("Ann:A Bo:B Cy:A Di:A")
  var screen = Driver.new(start)
  screen.press("xBo\r{down}")
  for keys in ["xAnn\r", "x\r"] {
    screen.press(keys)
    expect screen.year() == two_classes("Ann:A Bo:B Cy:A Di:A Ann!Bo")
    expect screen.screen.dialog is none and screen.messages().contains("already recorded")
  }

  expect screen.offers() == ["Move Cy (A) to B", "Move Di (A) to B"]
  screen.press("u")
  expect screen.year() == start
}

test "a request that's entered again stays, and leaves nothing to undo" {
  start = two_classes("Ann:A Bo:A Ann>Bo")
  var screen = Driver.new(start)
  screen.press("rBo\r")
  expect screen.year() == start
  expect screen.screen.dialog is none and screen.messages().contains("already recorded")
  screen.press("u")
  expect screen.messages().contains("There's nothing to undo.")
}

// From one child's row, this chooses another by name, or else by position in the list.
data Visit { key: ListKey, from: Seat, to: Seat, is_by_name: Bool }

type ListKey = r | x

// A request, or a separation with the lower id first.
type Link = asks(Id, Id) | apart(Id, Id)

fn links_of(year: Year) -> Set<Link> {
  var links = Set.of(year.separations.map(((a, b)) => Link.apart(min(a, b), max(a, b))))
  for id, child in year.children {
    links.extend(child.friends.map(friend => Link.asks(id, friend)))
  }

  links
}

// Opens the list, and returns the link that's highlighted.
fn Visit.start(self, edit screen: Driver) -> Link? {
  if @from == @to { return none }
  screen.press("/Child{@from}\r{@key.name}")
  screen.press(if @is_by_name { "Child{@to}" } else { down.repeat(@to) })
  name = screen.selection().words().first_where(word => word.starts_with("Child"))
    else panic("nobody is highlighted")
  (a, b) = (id_of(screen.year(), "Child{@from}"), id_of(screen.year(), name))
  if @key is :r { :asks(a, b) } else { :apart(min(a, b), max(a, b)) }
}

test "Enter only adds, and only what's new is a step to undo" (sketch: Sketch, visits: [Visit; 6]) {
  set_time_limit(120s)
  var screen = Driver.new(sketch.year()), history = List<Year>()
  for visit in visits {
    before = screen.year()
    link = visit.start(edit screen) else continue
    screen.press("\r")
    var links = links_of(before)
    if links.add(link) { history.push(before) } else { expect screen.year() == before }
    expect links_of(screen.year()) == links and screen.screen.dialog is none
  }

  for earlier in history.reversed() {
    screen.press("u")
    expect screen.year() == earlier
  }

  screen.press("u")
  expect screen.shows("There's nothing to undo.")
}
