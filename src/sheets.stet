// Pieces of HTML for both printed sheets, with claims about the text that ends up in the file.
import markup

pub spec fn source_of(parts: [Html]) -> [u8] { parts.flat_map(part => part.text().bytes) }

pub fn escaped(text: Str) -> Html { "{text}" }

pub fn joined(parts: [Html]) -> Html {
  claim result.text() == source_of(parts)
  claim every at in 0..parts.size { result.text().contains(parts[at].text()) }

  var html: Html = ""
  for part in parts { html.add(part) }

  html
}
