// Which child a name means: whether a new record is someone who's already here, and whom a
// spreadsheet's cell names. Names and classes are compared by `match_key`, so case doesn't count.
import ./names { full_name, match_key, ways_to_write }
import ./year { Details, Id, Year }

// Says why these details can't be entered, if they can't. `editing` is the child whose they are.
// Every record has to pass this, whether it's typed or imported, and it allows a namesake whose
// current class differs.
pub fn objection(year: Year, details: Details, editing: Id? = none) -> Text? {
  name = match_key(details.name)
  if name.is_empty() {
    return if details.status == :expected { none } else { "Only a kept place can have no name." }
  }

  current_class = match_key(details.current_class)
  is_repeated = year.children.any((id, child) => {
    id != editing
      and match_key(child.details.name) == name
      and match_key(child.details.current_class) == current_class
  })

  if not is_repeated { return none }
  "{details.name} is already here. A namesake needs another current class or a fuller name."
}

// Those who were on record before an import, by the `match_key` of their names.
pub type Roll { called: Map<Text, List<Details>> }

pub fn Roll.new(year: Year) -> Roll {
  Roll {
    called: year.children.map((_, child) => child.details).group_by(each => match_key(each.name)),
  }
}

// A file with no Current class column has to pass this too, and it allows no namesake at all. With
// no class to go by, a name that's on record most likely means that same child.
pub fn Roll.objection(self, name: Str) -> Text? {
  key = match_key(name)
  if key.is_empty() { return none }
  namesakes = try @called.get(key)
  known_as = namesakes.map(details => full_name(details)).join(" or ")
  advice = "If they're different children, add a Current class column."
  "{name} is already here, as {known_as}. {advice}"
}

// Whom each name could mean, by its `match_key`, and for each child a name that means only them.
pub type Directory { called: Map<Text, List<Id>>, spellings: Map<Id, Text> }

// Why a name doesn't mean just one other child.
pub data Unclear { message: Text }

pub fn Directory.new(year: Year) -> Directory {
  var called = Map<Text, List<Id>>()
  for id, child in year.children {
    for name in ways_to_write(child.details) { called.get_or_insert(match_key(name), []).push(id) }
  }

  // Each child answers to their full name too. If even that could mean someone else, it gets a
  // number.
  var spellings = Map<Id, Text>(), numbers = Map<Text, Int>()
  for id, child in year.children {
    name = full_name(child.details)
    var spelling = name
    while called.get_or_insert(match_key(spelling), [id]) != [id] {
      numbers.increment(name)
      spelling = "{name} #{numbers[name]}"
    }

    spellings[id] = spelling
  }

  Directory { called, spellings }
}

// Nobody means themselves, so a child can name their only namesake without giving a class.
pub fn Directory.find(self, name: Str, named_by: Id) -> Id {
  matches = @called.get(match_key(name)) else fail Unclear { message: "nobody is called {name}" }
  others = matches.filter(id => id != named_by)
  if others.is_empty() { fail Unclear { message: "{name} is the child in this row" } }

  [id] = others else {
    choices = others.map(other => "\"{@spellings[other]}\"").join(" or ")
    fail Unclear { message: "several children are called {name}, so write {choices}" }
  }

  id
}
