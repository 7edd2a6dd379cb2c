// The open gaps, in the order in which they end.
//
// Most gaps are one interval long, so they end in the order in which they were opened, and a plain
// queue holds them. Only those whose length can vary pay for a sorted map.
import sorted { SortedMap }
import ./ids { StreamId }

// Slots are ordered field by field, so those that end together go in the order that they began in.
pub data Slot {
  end: Int,  // In microseconds from the clock's start, since it may lie beyond the clock's range.
  began: MonotonicTime,
  turn: Size,
  stream: StreamId,
}

Slot is Ordered

pub type Timetable { fixed: Deque<Slot> = Deque(), flexible: SortedMap<Slot, ()> = SortedMap.new() }
  claim @flexible.is_valid()
  claim is_ascending(@fixed.items())

spec fn is_ascending(slots: [Slot]) -> Bool {
  every later in 0..slots.size {
    every earlier in 0..later {
      slots[earlier].stream != slots[later].stream and slots[earlier].end <= slots[later].end
    }
  }
}

pub spec fn Timetable.has_fixed(self, slot: Slot) -> Bool { @fixed.items().has(slot) }
pub spec fn Timetable.has_flexible(self, slot: Slot) -> Bool { @flexible.has(slot) }
pub spec fn Timetable.has(self, slot: Slot) -> Bool { @has_fixed(slot) or @has_flexible(slot) }
pub spec fn Timetable.size(self) -> Int { @fixed.size + @flexible.size }

pub spec fn Timetable.count_ended(self, now: Int) -> Int {
  @fixed.items().count(slot => slot.end <= now)
    + @flexible.entries().count(entry => entry.key.end <= now)
}

pub fn Timetable.new() -> Timetable { Timetable {} }

// A fixed slot can't end before the other fixed ones, and stays until it's the first.
pub fn Timetable.add_fixed(edit self, take slot: Slot) {
  proved require every other: Slot {
    if @has_fixed(other) { other.stream != slot.stream and other.end <= slot.end }
  }

  @fixed.push_back(slot)
}

pub fn Timetable.add_flexible(edit self, take slot: Slot) { _ = @flexible.put(slot, ()) }

pub fn Timetable.remove_flexible(edit self, slot: Slot) { _ = @flexible.remove(slot) }

pub fn Timetable.first_end(self) -> Int? {
  if @is_flexible_first() { (try @flexible.first()).key.end } else { (try @fixed.first()).end }
}

pub fn Timetable.pop_first(edit self) -> Slot? {
  if @is_flexible_first() { (try @flexible.pop_first()).key } else { @fixed.pop_front() }
}

fn Timetable.is_flexible_first(self) -> Bool {
  flexible = @flexible.first() else return false
  fixed = @fixed.first() else return true
  flexible.key < fixed
}
