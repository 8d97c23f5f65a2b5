// The sheet of unresolved concerns for staff.
import markup
import time
import ./balance
import ./concerns { Concern, Kind }
import ./names { label, label_with_class }
import ./year { Year }

const style: Html = embed "print.html"

pub fn document(year: Year, today: time.Date) -> Html {
  all = concerns.unresolved(year)
  summary = "{all.size.with_noun("unresolved concern", "unresolved concerns")}, as of {today}"
  groups = Kind.all.filter_map(kind => {
    list(kind.heading, all.filter(each => each.kind == kind).map(each => item(year, each)))
  })

  awaited = list("Places kept for later arrivals", kept_places(year)) else ""
  """
    <!doctype html>
    <html lang="en"><meta charset="utf-8"><title>Staff only: {year.title}</title>
    {style}<h1>{year.title}: staff only</h1><p>{summary}. Not for parents.</p>
    {totals(year)}{groups}{awaited}</html>
    """
}

// Returns none if there's nothing to put under the heading.
fn list(heading: Str, items: [Html]) -> Html? {
  if items.is_empty() { return none }
  html: Html = "<h2>{heading}</h2>\n<ul>{Html.join(items)}</ul>\n"
  html
}

// A concern comes with the notes on the children whom it's about.
fn item(year: Year, concern: Concern) -> Html {
  var notes = List<Html>()
  for id in concern.about {
    note = year.child(id).details.note
    if not note.is_empty() {
      notes.push("<p><bdi>{label(year, id)}</bdi>: <bdi>{note}</bdi></p>")
    }
  }

  "<li>{concern.text}{notes}</li>\n"
}

fn kept_places(year: Year) -> List<Html> {
  var items = List<Html>()
  for id, child in year.children {
    if child.details.status != :expected { continue }
    items.push("<li>{label_with_class(year, id)}<p><bdi>{child.details.note}</bdi></p></li>\n")
  }

  items
}

fn totals(year: Year) -> Html {
  var rows = List<Html>()
  for letter in year.letters() {
    class = "{letter} {year.classes[letter]}"
    size = balance.count(year, letter, :places)
    kept = balance.kept_places(year, letter)
    support = balance.count(year, letter, :language_support)
    high = balance.count(year, letter, :high_support)
    rows.push("<tr><td>{class}<td>{size}<td>{kept}<td>{support}<td>{high}</tr>\n")
  }

  """
    <table><tr><th>Class<th>Size<th>Of which kept<th>Language support<th>Of which high</tr>
    {rows}</table>

    """
}
