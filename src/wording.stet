// Lemmas that follow a name into a sentence, and a sentence into a longer text.

pub proof fn within_each(before: [u8], part: [u8], after: [u8]) {
  claim (before + part + after).contains(part)

  prove appears_at(before + part + after, part, before.size)
}

pub proof fn within_part(whole: [u8], part: [u8], word: [u8]) {
  require whole.contains(part), part.contains(word)
  claim whole.contains(word)

  prove every i in 0..whole.size + 1 {
    every j in 0..part.size + 1 {
      if appears_at(whole, part, i) and appears_at(part, word, j) { appears_at(whole, word, i + j) }
    }
  }
}

pub proof fn within_joined(parts: [[u8]], separator: [u8], at: Int) {
  require 0 <= at < parts.size
  claim parts.join(separator).contains(parts[at])

  earlier = parts[..parts.size - 1]
  if parts.size == 1 {
    within_each("", parts[at], "")
  } else if at == earlier.size {
    within_each(earlier.join(separator) + separator, parts[at], "")
  } else {
    within_joined(earlier, separator, at)
    within_each("", earlier.join(separator), separator + parts[earlier.size])
    within_part(parts.join(separator), earlier.join(separator), parts[at])
  }
}
