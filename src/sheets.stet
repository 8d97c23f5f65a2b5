// Pieces of HTML for both printed sheets, with claims about the text that ends up in the file.
import markup
import ./wording

pub spec fn source_of(parts: [Html]) -> [u8] { parts.flat_map(part => part.text().bytes) }

pub fn escaped(text: Str) -> Html { "{text}" }

pub fn joined(parts: [Html]) -> Html {
  claim result.text() == source_of(parts)
  claim every at in 0..parts.size { result.text().contains(parts[at].text()) } by {
    within_source(parts, at)
  }

  var html: Html = ""
  for at, part in parts {
    invariant html.text() == source_of(parts[..at])

    html.add(part)
  }

  html
}

proof fn within_source(parts: [Html], at: Int) {
  require 0 <= at < parts.size
  claim source_of(parts).contains(parts[at].text())

  prove parts == parts[..at] + [parts[at]] + parts[at + 1..]
  prove source_of(parts) == source_of(parts[..at]) + parts[at].text() + source_of(parts[at + 1..])

  wording.within_each(source_of(parts[..at]), parts[at].text(), source_of(parts[at + 1..]))
}
