import ./archive { Entry }
import ./examples { archive_of }

fn with_a_file_added(earlier: Archive) -> Archive {
  var changed = copy earlier
  changed.add(Entry { title: "Шу", thickness: 10 })
  stamp_added(edit changed, earlier)
  changed
}

test "a number that's given twice names two files, and the earlier files stay themselves" {
  earlier = archive_of(["Абай 10"])
  (undone, kept) = (with_a_file_added(earlier), with_a_file_added(earlier))
  expect find(kept, identity(undone, 2)) is none and find(kept, identity(kept, 2))?.title == "Шу"
  expect find(kept, identity(earlier, 1))?.title == "Абай"
}

test "an archive's stamp outlasts its first file, but not a fresh start or a replacement" {
  var made = with_a_file_added(archive_of([]))
  stamp = archive_stamp(made)
  made.remove([1])
  expect archive_stamp(with_a_file_added(made)) == stamp
  if each(true, false) { made.start_over() } else { stamp_all(edit made) }
  expect archive_stamp(with_a_file_added(made)) != stamp
}

test "an archive is only restamped if its stamps change and nothing else does" {
  earlier = archive_of(["Абай 10"])
  var changed = copy earlier
  expect not is_only_restamped(changed, earlier)
  stamp_all(edit changed)
  expect is_only_restamped(changed, earlier)
  changed.trolley = 60
  expect not is_only_restamped(changed, earlier)
}
