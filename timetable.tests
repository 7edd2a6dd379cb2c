import ./fixtures { at, camera }

fn slot(end: Int) -> Slot { Slot { end, began: at(0), turn: 0, stream: camera } }

test "removed slots never come out, and don't pile up behind an earlier one" {
  var timetable = Timetable()
  for end in [1, 500, 2000] { timetable.add_flexible(slot(end)) }
  for end in 1000..1100 {
    timetable.add_flexible(slot(end))
    timetable.remove_flexible(slot(end))
    expect timetable.heap.size <= 6
  }

  timetable.remove_flexible(slot(1))
  expect timetable.first_end() == 500 and timetable.pop_first() == slot(500)
  expect timetable.pop_first() == slot(2000)
  expect timetable.first_end() is none
}
