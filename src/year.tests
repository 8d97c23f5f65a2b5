fn with_ann_in_a() -> (Year, Id) {
  var year = Year.new("Year 4")
  year.set_class('B', "")
  year.set_class('A', "Falcons")
  ann = year.add(Details { name: "Ann" })
  year.place(ann, 'A')
  (year, ann)
}

test "a child starts unplaced, and a move replaces their class" {
  var (year, ann) = with_ann_in_a()
  bo = year.add(Details { name: "Bo" })
  year.place(ann, 'B')
  expect year.class_of(ann) == 'B' and year.child(bo).is_unplaced()
  expect year.letters() == ['A', 'B']
}

test "a class that doesn't exist is refused" {
  var (year, ann) = with_ann_in_a()
  expect year.place(ann, 'C') fails :no_such_class('C')
  expect year.class_of(ann) == 'A'
}

test "removing a class leaves its children unplaced" {
  var (year, ann) = with_ann_in_a()
  year.remove_class('A')
  expect year.child(ann).is_unplaced() and year.letters() == ['B']
}

test "a child who leaves gives up their place, and is unplaced if they come back" {
  var (year, ann) = with_ann_in_a()
  year.set_details(ann, Details { name: "Ann", status: :left })
  expect year.class_of(ann) is none and not year.child(ann).is_unplaced()
  expect year.place(ann, 'A') fails :has_left

  year.set_details(ann, Details { name: "Ann" })
  expect year.child(ann).is_unplaced()
}

test "a child who is added after a deletion replaces nobody" {
  var (year, ann) = with_ann_in_a()
  _ = year.add(Details { name: "Bo" })
  year.delete(ann)
  _ = year.add(Details { name: "Cy" })
  expect year.children.values().map(child => child.details.name) == ["Bo", "Cy"]
}
