import time
import ./samples { line_at, scan }
import ./scans { Event }

test "a renamed scan is the one that its line would have given with the new place" (
  parcel: Name,
  event: Event,
  from: Name,
  to: Name,
  nanos: Int,
) {
  [before, after] = [from, to].map(place => {
    scans.parse(line_at(parcel, place, event.name, "{time.Timestamp.from_nanos(nanos)}"))
  }) else panic("there are two places")

  if from == to {
    expect Renames.new([(from, to)]) fails :chained(_)
  } else {
    renames = Renames.new([(from, to)])
    expect renames.apply(before) == after and renames.apply(after) == after
  }
}

test "only exactly the old place is renamed" {
  from: Name = each("A1", "a", "a11", " a1", "a1 ")
  expect Renames.new([(from, "dock")]).apply(scan("a", 1)) == scan("a", 1)
}

test "several places may get the same new one" {
  renames = Renames.new([("a1", "dock"), ("a2", "dock")])
  expect [1, 2, 3].map(number => renames.apply(scan("a", number)).place) == ["dock", "dock", "a3"]
}

test "no place is renamed twice, even in the same way" {
  expect Renames.new([("a", "b"), ("c", "d"), ("a", each("b", "e"))]) fails :repeated("a")
}

test "no new place is also an old one, whichever comes first" {
  expect Renames.new([("b", "b")]) fails :chained("b")
  expect Renames.new([("a", "b"), ("b", "c")]) fails :chained("b")
  expect Renames.new([("b", "c"), ("a", "b")]) fails :chained("b")
  expect Renames.new([("a", "b"), ("b", "a")]) fails :chained("b")
}
