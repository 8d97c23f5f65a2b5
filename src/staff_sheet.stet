// The sheet of unresolved concerns for staff.
import markup
import time
import ./balance
import ./concerns { Concern, Kind }
import ./names { label, label_with_class }
import ./sheets { escaped, joined }
import ./year { Year }

const style: Html = embed "print.html"

pub fn document(year: Year, today: time.Date) -> Html {
  claim every concern in concerns.unresolved(year) {
    result.text().contains(item(year, concern).text())
  }

  all = concerns.unresolved(year)
  summary = "{all.size.with_noun("unresolved concern", "unresolved concerns")}, as of {today}"
  awaited = list("Places kept for later arrivals", kept_places(year))
  """
    <!doctype html>
    <html lang="en"><meta charset="utf-8"><title>Staff only: {year.title}</title>
    {style}<h1>{year.title}: staff only</h1><p>{summary}. Not for parents.</p>
    {totals(year)}{by_kind(year, all)}{awaited}</html>
    """
}

fn by_kind(year: Year, all: [Concern]) -> Html {
  claim every concern in all { result.text().contains(item(year, concern).text()) }

  joined(Kind.all.map(kind => group(year, all, kind)))
}

fn group(year: Year, all: [Concern], kind: Kind) -> Html {
  claim every concern in all {
    if concern.kind == kind { result.text().contains(item(year, concern).text()) }
  }

  list(kind.heading, all.filter(each => each.kind == kind).map(each => item(year, each)))
}

// If there's nothing to put under the heading, that's left out too.
fn list(heading: Str, items: [Html]) -> Html {
  claim every each in items { result.text().contains(each.text()) }

  if items.is_empty() { return "" }
  "<h2>{heading}</h2>\n<ul>{joined(items)}</ul>\n"
}

// A concern comes with the notes on the children whom it's about.
fn item(year: Year, concern: Concern) -> Html {
  claim result.text().starts_with("<li>{escaped(concern.text).text()}")

  var notes = List<Html>()
  for id in concern.about {
    note = year.child(id).details.note
    if not note.is_empty() {
      notes.push("<p><bdi>{label(year, id)}</bdi>: <bdi>{note}</bdi></p>")
    }
  }

  "<li>{concern.text}{notes}</li>\n"
}

fn kept_places(year: Year) -> List<Html> {
  var items = List<Html>()
  for id, child in year.children {
    if child.details.status != :expected { continue }
    items.push("<li>{label_with_class(year, id)}<p><bdi>{child.details.note}</bdi></p></li>\n")
  }

  items
}

fn totals(year: Year) -> Html {
  var rows = List<Html>()
  for letter in year.letters() {
    class = "{letter} {year.classes[letter]}"
    size = balance.count(year, letter, :places)
    kept = balance.kept_places(year, letter)
    support = balance.count(year, letter, :language_support)
    high = balance.count(year, letter, :high_support)
    girls = balance.count(year, letter, :girls)
    boys = balance.count(year, letter, :boys)
    rows.push(
      "<tr><td>{class}<td>{size}<td>{kept}<td>{support}<td>{high}<td>{girls}<td>{boys}</tr>\n"
    )
  }

  """
    <table><tr><th>Class<th>Size<th>Of which kept<th>Language support<th>Of which high
    <th>Girls<th>Boys</tr>
    {rows}</table>

    """
}
