// The class lists for parents, with a page for each class. They're drawn from a Roster, which has
// nowhere to hold a friendship choice, a support need, a note, a gender or who is fixed.
import markup
import time
import ./names { sort_key }
import ./sheets { escaped, joined, source_of }
import ./year { Child, Letter, Year }

const style: Html = embed "print.html"

// The current class tells a parent which of two namesakes is theirs.
data Entry { name: Text, current_class: Text, class: Letter }

data Roster { title: Text, classes: Map<Letter, Text>, entries: List<Entry> }

pub fn document(year: Year, today: time.Date) -> Html {
  // After its head, it has one page for each class and nothing else.
  claim result.text().ends_with(
    style.text()
      + source_of(year.letters().map(letter => page(roster_of(year), letter, today)))
      + "</html>"
  )

  pages(roster_of(year), today)
}

spec fn belongs_on(letter: Letter, child: Child) -> Bool {
  child.details.status == :enrolled and child.class == letter
}

// A class's page has each child who is enrolled in it, once, and nobody else. Namesakes each count.
pub proof fn each_child_is_listed_once(year: Year, letter: Letter) {
  claim is_permutation(
    entries_on(roster_of(year), letter),
    year.children.values().filter(child => belongs_on(letter, child)).map(child => Entry {
      name: child.details.name,
      current_class: child.details.current_class,
      class: letter,
    }),
  )

  entries_of_class(year.children.values(), letter)
}

proof fn entries_of_class(children: [Child], letter: Letter) {
  claim children.filter_map(child => entry_for(child)).filter(entry => entry.class == letter)
    == children.filter(child => belongs_on(letter, child)).map(child => Entry {
      name: child.details.name,
      current_class: child.details.current_class,
      class: letter,
    })

  if children.size > 0 { entries_of_class(children[..children.size - 1], letter) }
}

spec fn look_alike(a: Child, b: Child) -> Bool {
  a.details.name == b.details.name
    and a.details.current_class == b.details.current_class
    and a.details.status == b.details.status
    and a.class == b.class
}

// However friendship choices, separations, support needs, notes, genders, who is fixed and the
// limit change, the lists stay the same.
pub proof fn nothing_private_shows(a: Year, b: Year, today: time.Date) {
  require a.title == b.title, identical(a.classes, b.classes), a.children.size == b.children.size
  require every at in 0..a.children.size {
    look_alike(a.children.values()[at], b.children.values()[at])
  }

  claim document(a, today).text() == document(b, today).text()

  same_entries(a.children.values(), b.children.values())
}

proof fn same_entries(a: [Child], b: [Child]) {
  require a.size == b.size, every at in 0..a.size { look_alike(a[at], b[at]) }
  claim a.filter_map(child => entry_for(child)) == b.filter_map(child => entry_for(child))

  if a.size > 0 { same_entries(a[..a.size - 1], b[..b.size - 1]) }
}

fn roster_of(year: Year) -> Roster {
  Roster {
    title: year.title,
    classes: year.classes,
    entries: year.children.values().filter_map(child => entry_for(child)),
  }
}

fn entry_for(child: Child) -> Entry? {
  if child.details.status != :enrolled { return none }
  Entry {
    name: child.details.name,
    current_class: child.details.current_class,
    class: try child.class,
  }
}

fn pages(roster: Roster, today: time.Date) -> Html {
  sections = roster.classes.keys().sorted().map(letter => page(roster, letter, today))
  """
    <!doctype html>
    <html lang="en"><meta charset="utf-8"><title>{roster.title}: class lists</title>
    {style}{joined(sections)}</html>
    """
}

fn entries_on(roster: Roster, letter: Letter) -> List<Entry> {
  roster.entries.filter(entry => entry.class == letter).sorted_by(entry => sort_key(entry.name))
}

fn page(roster: Roster, letter: Letter, today: time.Date) -> Html {
  // It's headed with this class's letter, and its table has this class's rows and no others.
  claim result.text().starts_with(
    "<section>\n<h1>{escaped(roster.title).text()}</h1><h2>{escaped(heading(roster, letter)).text()}</h2>"
  )
  claim result.text().ends_with(
    "</thead>\n" + source_of(rows(entries_on(roster, letter))) + "</table>\n</section>\n"
  )

  entries = entries_on(roster, letter)
  subtitle = "{entries.size.with_noun("child", "children")}, as of {today}"
  """
    <section>
    <h1>{roster.title}</h1><h2>{heading(roster, letter)}</h2><p>{subtitle}</p>
    <table><thead><tr><th>No.<th>Name<th>Coming from</tr></thead>
    {joined(rows(entries))}</table>
    </section>

    """
}

fn heading(roster: Roster, letter: Letter) -> Text {
  claim result.starts_with("Class {letter}")

  name = roster.classes[letter]
  if name.is_empty() { "Class {letter}" } else { "Class {letter}: {name}" }
}

fn rows(entries: [Entry]) -> List<Html> {
  claim result.size == entries.size
  claim every at, entry in entries { result[at].text() == row(at + 1, entry).text() }

  List.filled_by(entries.size, at => row(at + 1, entries[at]))
}

// `bdi` keeps a name in Arabic from reordering the text around it.
fn row(number: Int, entry: Entry) -> Html {
  claim result.text().starts_with("<tr><td>{number}<td><bdi>{escaped(entry.name).text()}</bdi>")

  "<tr><td>{number}<td><bdi>{entry.name}</bdi><td><bdi>{entry.current_class}</bdi></tr>\n"
}
