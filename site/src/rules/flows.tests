import ./examples { archive_of }

// The new drawers hold A B, and then D V.
fn example() -> Plan { Plan(archive_of(["А 50 1", "Б 45 5", "В 20 5", "Д 10 5"])) }

test "streams are summed, and laid side by side at both ends" {
  expect flows(Moving(example())) == [
    Flow { from: 1, to: 1, files: 1, thickness: 50 },
    Flow { from: 5, to: 1, files: 1, thickness: 45, to_offset: 50 },
    Flow { from: 5, to: 2, files: 2, thickness: 30, from_offset: 45 },
  ]
}

test "today's drawers are described in the old order" {
  expect old_drawers(example(), Moving(example())) == [
    OldDrawer { number: 1, load: 50, first: "А", last: "А" },
    OldDrawer { number: 5, load: 75, first: "Б", last: "Д" },
  ]
}
