// Year groups for tests.
import ./year { Details, Gender, Id, Letter, Limit, Status, Support, Year }

// Builds a year group with classes A, B and C from words such as "Ann:A", or "Bo" for a child who
// is unplaced. "Cy:B:high" needs high support, "Di:C:kept" arrives later, "Ed::boy" is an
// unplaced boy, and "Flo:A:fixed" is fixed. After those,
// "Ann>Bo" is a request and "Ann!Cy" is a separation.
pub fn year_of(words: Str) -> Year {
  var year = Year.new("Year 4")
  for letter in "ABC".chars { year.set_class(letter, "") }
  for word in words.words() {
    if word.cut('>') is (name, some(friend)) {
      year.set_request(id_of(year, name), id_of(year, friend), true)
    } else if word.cut('!') is (name, some(other)) {
      year.set_separation(id_of(year, name), id_of(year, other), true)
    } else {
      parts = word.split(':').list()
      id = year.add(Details {
        name: parts[0],
        status: if parts.has("kept") { :expected } else { :enrolled },
        support: Support.all.first_where(support => parts.has(support.label)) else :no_support,
        gender: Gender.all.first_where(gender => parts.has(gender.name)) else :blank,
      })

      if parts.size > 1 and not parts[1].is_empty() {
        year = moved(year, year.child(id).details.name, parts[1].char_list()[0])
      }

      if parts.has("fixed") { year = fixed(year, parts[0]) }
    }
  }

  year
}

// The same, with only classes A and B.
pub fn two_classes(words: Str) -> Year {
  var year = year_of(words)
  year.remove_class('C')
  year
}

pub fn id_of(year: Year, name: Str) -> Id {
  year.children.keys().first_where(id => year.child(id).details.name == name)
    else panic("there's no {name}")
}

pub fn moved(take year: Year, name: Str, class: Letter?) -> Year {
  year.place(id_of(year, name), class) catch _ { panic("{name} can't go there") }
  year
}

pub fn fixed(take year: Year, name: Str) -> Year {
  year.set_fixed(id_of(year, name), true) catch _ { panic("{name} has no class") }
  year
}

pub fn limited(take year: Year, limit: Limit?) -> Year {
  year.set_limit(limit)
  year
}

pub fn after_leaving(take year: Year, name: Str) -> Year {
  year.set_details(id_of(year, name), Details { name, status: :left })
  year
}

// Six classes and 150 unplaced children, for whom there's a draft with no concerns.
pub fn full_year() -> Year {
  var year = year_of("")
  for letter in "DEF".chars { year.set_class(letter, "") }
  ids = List.filled_by(150, n => year.add(Details {
    name: "Child{n}",
    gender: if n % 2 == 0 { :girl } else { :boy },
    support: if n % 13 == 0 { :high } else if n % 10 is 1 | 6 { :moderate } else { :no_support },
  }))

  for n, id in ids {
    for friend in [n + 6, 7 * n + 2, 11 * n + 4] { year.set_request(id, ids[friend % 150], true) }
    if n % 10 == 0 { year.set_separation(id, ids[n + 1], true) }
  }

  year
}

// A few children who often name each other, for tests that generate year groups.
pub type Seat = Int where 0 <= it < 9

// A limit that so few children can reach.
pub type SmallLimit = Int where 1 <= it <= 5

pub data Sketch {
  children: [(Slot, Support, Seat); 9],
  requests: List<(Seat, Seat)>,
  separations: [(Seat, Seat); 3],
  genders: [Gender; 9],
  to_fix: [Seat; 2],
}

pub table Slot | class: Letter? {
  a            | 'A'
  b            | 'B'
  c            | 'C'
  unplaced     | none
}

pub fn Sketch.year(self) -> Year {
  var year = year_of(""), ids = List<Id>()
  for seat, (slot, support, luck) in @children {
    status: Status = match luck {
      3 => :expected
      4 => :left
      else => :enrolled
    }

    ids.push(year.add(Details { name: "Child{seat}", support, status, gender: @genders[seat] }))
    if status != :left { year = moved(year, "Child{seat}", slot.class) }
  }

  for (a, b) in @requests {
    if a != b { year.set_request(ids[a], ids[b], true) }
  }

  for (a, b) in @separations {
    if a != b { year.set_separation(ids[a], ids[b], true) }
  }

  year
}

// The same, with up to two children fixed.
pub fn Sketch.year_with_promises(self) -> Year {
  var year = @year()
  for seat in @to_fix {
    name = "Child{seat}"
    if year.class_of(id_of(year, name)) is not none { year = fixed(year, name) }
  }

  year
}

// Some five children here are unplaced, and about half of those are only expected. So under a small
// limit, they compete for the last seats.
pub fn Sketch.year_with_arrivals(self) -> Year {
  var year = @year_with_promises()
  for seat, (_, _, luck) in @children {
    id = id_of(year, "Child{seat}")
    if seat % 2 == 1 or year.child(id).is_fixed { continue }
    status: Status = if (seat / 2 + luck) % 2 == 0 { :expected } else { :enrolled }
    year.set_details(id, Details { ..year.child(id).details, status })
    year = moved(year, "Child{seat}", none)
  }

  year
}

// Every child here is in A or B, about a third are only expected, and each asks for two more. So a
// change often leaves someone waiting.
pub fn Sketch.close_knit_year(self) -> Year {
  var year = @year()
  ids = year.children.keys()
  for seat, (slot, _, luck) in @children {
    status: Status = if (seat + luck) % 3 == 0 { :expected } else { :enrolled }
    year.set_details(ids[seat], Details { ..year.child(ids[seat]).details, status })
    year = moved(year, "Child{seat}", if slot is :b { 'B' } else { 'A' })
    for step in [1, 2] {
      year.set_request(ids[seat], ids[(seat + step) % ids.size], true)
    }
  }

  year
}
