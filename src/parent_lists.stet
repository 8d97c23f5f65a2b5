// The class lists for parents, with a page for each class. They're drawn from a Roster, which has
// nowhere to hold a friendship choice, a support need or a staff note.
import markup
import time
import ./names { sort_key }
import ./year { Child, Letter, Year }

const style: Html = embed "print.html"

// The current class tells a parent which of two namesakes is theirs.
data Entry { name: Text, current_class: Text, class: Letter }

data Roster { title: Text, classes: Map<Letter, Text>, entries: List<Entry> }

pub fn document(year: Year, today: time.Date) -> Html { pages(roster_of(year), today) }

spec fn look_alike(a: Child, b: Child) -> Bool {
  a.details.name == b.details.name
    and a.details.current_class == b.details.current_class
    and a.details.status == b.details.status
    and a.class == b.class
}

// However friendship choices, separations, support needs and notes change, the lists stay the same.
pub proof fn nothing_private_shows(a: Year, b: Year, today: time.Date) {
  require a.title == b.title, identical(a.classes, b.classes), a.children.size == b.children.size
  require every at in 0..a.children.size {
    look_alike(a.children.values()[at], b.children.values()[at])
  }

  claim document(a, today).text() == document(b, today).text()

  same_entries(a.children.values(), b.children.values())
}

proof fn same_entries(a: [Child], b: [Child]) {
  require a.size == b.size, every at in 0..a.size { look_alike(a[at], b[at]) }
  claim a.filter_map(child => entry_for(child)) == b.filter_map(child => entry_for(child))

  if a.size > 0 { same_entries(a[..a.size - 1], b[..b.size - 1]) }
}

fn roster_of(year: Year) -> Roster {
  Roster {
    title: year.title,
    classes: year.classes,
    entries: year.children.values().filter_map(child => entry_for(child)),
  }
}

fn entry_for(child: Child) -> Entry? {
  if child.details.status != :enrolled { return none }
  Entry {
    name: child.details.name,
    current_class: child.details.current_class,
    class: try child.class,
  }
}

fn pages(roster: Roster, today: time.Date) -> Html {
  sections = roster.classes.keys().sorted().map(letter => page(roster, letter, today))
  """
    <!doctype html>
    <html lang="en"><meta charset="utf-8"><title>{roster.title}: class lists</title>
    {style}{sections}</html>
    """
}

// `bdi` keeps a name in Arabic from reordering the text around it.
fn page(roster: Roster, letter: Letter, today: time.Date) -> Html {
  entries =
    roster.entries.filter(entry => entry.class == letter).sorted_by(entry => sort_key(entry.name))
  var rows = List<Html>()
  for at, entry in entries {
    rows.push(
      "<tr><td>{at + 1}<td><bdi>{entry.name}</bdi><td><bdi>{entry.current_class}</bdi></tr>\n"
    )
  }

  name = roster.classes[letter]
  heading = if name.is_empty() { "Class {letter}" } else { "Class {letter}: {name}" }
  subtitle = "{entries.size.with_noun("child", "children")}, as of {today}"
  """
    <section>
    <h1>{roster.title}</h1><h2>{heading}</h2><p>{subtitle}</p>
    <table><thead><tr><th>No.<th>Name<th>Coming from</tr></thead>
    {rows}</table>
    </section>

    """
}
