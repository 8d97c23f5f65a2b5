import ./samples { id_of, year_of }

fn with_ann_in_a() -> (Year, Id) {
  var year = Year.new("Year 4")
  year.set_class('B', "")
  year.set_class('A', "Falcons")
  ann = year.add(Details { name: "Ann" })
  year.place(ann, 'A')
  (year, ann)
}

test "a child starts unplaced, and a move replaces their class" {
  var (year, ann) = with_ann_in_a()
  bo = year.add(Details { name: "Bo" })
  year.place(ann, 'B')
  expect year.class_of(ann) == 'B' and year.child(bo).is_unplaced()
  expect year.letters() == ['A', 'B']
}

test "a class that doesn't exist is refused" {
  var (year, ann) = with_ann_in_a()
  expect year.place(ann, 'C') fails :no_such_class('C')
  expect year.class_of(ann) == 'A'
}

test "removing a class leaves its children unplaced" {
  var (year, ann) = with_ann_in_a()
  year.remove_class('A')
  expect year.child(ann).is_unplaced() and year.letters() == ['B']
}

test "a child who leaves gives up their place, and is unplaced if they come back" {
  var (year, ann) = with_ann_in_a()
  year.set_details(ann, Details { name: "Ann", status: :left })
  expect year.class_of(ann) is none and not year.child(ann).is_unplaced()
  expect year.place(ann, 'A') fails :has_left

  year.set_details(ann, Details { name: "Ann" })
  expect year.child(ann).is_unplaced()
}

test "a child who is added after a deletion replaces nobody" {
  var (year, ann) = with_ann_in_a()
  _ = year.add(Details { name: "Bo" })
  year.delete(ann)
  _ = year.add(Details { name: "Cy" })
  expect year.children.values().map(child => child.details.name) == ["Bo", "Cy"]
}

test "a request goes one way, and a separation both ways" {
  var (year, ann) = with_ann_in_a()
  bo = year.add(Details { name: "Bo" })
  year.set_request(ann, bo, true)
  year.set_request(ann, bo, true)
  year.set_separation(ann, bo, true)
  year.set_separation(bo, ann, true)
  expect year.child(ann).friends == [bo] and year.child(bo).friends.is_empty()
  expect year.kept_apart_from(ann) == [bo] and year.kept_apart_from(bo) == [ann]

  year.set_request(ann, bo, false)
  year.set_separation(ann, bo, false)
  expect year.child(ann).friends.is_empty() and year.separations.is_empty()
}

test "a new child doesn't inherit the requests or separations of a deleted one" {
  var (year, ann) = with_ann_in_a()
  bo = year.add(Details { name: "Bo" })
  year.set_request(ann, bo, true)
  year.set_separation(ann, bo, true)
  year.delete(bo)
  _ = year.add(Details { name: "Cy" })
  expect year.child(ann).friends.is_empty() and year.separations.is_empty()
}

test "deleting a child keeps everyone else's requests and separations" {
  var year = year_of("Ann:A Bo:A Cy:B Ann>Cy Ann>Bo Cy>Bo Bo!Cy Bo!Ann")
  year.delete(id_of(year, "Cy"))
  expect year == year_of("Ann:A Bo:A Ann>Bo Bo!Ann")
}

test "a fixed child can't be moved or unplaced" {
  var year = year_of("Ann:A:fixed")
  expect year.place(1, each<Letter?>('B', 'Z', none)) fails :fixed_in('A')
  year.place(1, 'A')
  expect year == year_of("Ann:A:fixed")
}

test "removing a class frees its children, and no others" {
  var year = year_of("Ann:A:fixed Bo:B:fixed")
  year.remove_class('A')
  year.set_class('A', "")
  expect year == year_of("Ann Bo:B:fixed")
}
