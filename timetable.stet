// The open gaps, in the order in which they end.
//
// Most gaps are fixed at one interval, so they end in the order in which they were opened, and a
// plain queue holds them. Only the flexible ones pay for a heap. A SortedMap would be simpler, but
// its `put` can't be proved not to panic.
import ./ids { StreamId }

// Slots are ordered field by field, so those that end together go in the order that they began in.
pub data Slot {
  end: Int,  // In microseconds from the clock's start, since it may lie beyond the clock's range.
  began: MonotonicTime,
  turn: Size,
  stream: StreamId,
}

Slot is Ordered

pub type Timetable {
  fixed: Deque<Slot> = Deque(),
  flexible: Set<Slot> = Set(),
  // The flexible slots, and some that have been removed, since a heap only gives up its first.
  heap: Heap<Slot> = Heap(),
}
  claim holds(@heap, @flexible)
  claim if @heap.peek() is some(first) { @flexible.has(first) }
  claim is_ascending(@fixed.items())

fn is_before(a: Slot, b: Slot) -> Bool { a < b }

spec fn holds(heap: Heap<Slot>, slots: Set<Slot>) -> Bool {
  is_heap(heap.items(), is_before) and every slot in slots { heap.items().has(slot) }
}

spec fn is_ascending(slots: [Slot]) -> Bool {
  every later in 0..slots.size {
    every earlier in 0..later {
      slots[earlier].stream != slots[later].stream and slots[earlier].end <= slots[later].end
    }
  }
}

pub spec fn Timetable.has_fixed(self, slot: Slot) -> Bool { @fixed.items().has(slot) }
pub spec fn Timetable.has_flexible(self, slot: Slot) -> Bool { @flexible.has(slot) }
pub spec fn Timetable.has(self, slot: Slot) -> Bool { @has_fixed(slot) or @has_flexible(slot) }

pub spec fn Timetable.count_ended(self, now: Int) -> Int {
  @fixed.items().count(slot => slot.end <= now) + @flexible.count(slot => slot.end <= now)
}

pub fn Timetable.new() -> Timetable { Timetable {} }

// A fixed slot can't end before the other fixed ones, and stays until it's the first.
pub fn Timetable.add_fixed(edit self, take slot: Slot) {
  proved require every other: Slot {
    if @has_fixed(other) { other.stream != slot.stream and other.end <= slot.end }
  }

  @fixed.push_back(slot)
}

pub fn Timetable.add_flexible(edit self, take slot: Slot) {
  @flexible.add(slot)
  @heap.push(slot, is_before)
}

pub fn Timetable.remove_flexible(edit self, slot: Slot) {
  @flexible.swap_remove(slot)
  drop_removed(edit @heap, @flexible)
}

// Leaves the heap with a first slot that's still wanted, and at most twice the size that it needs.
fn drop_removed(edit heap: Heap<Slot>, slots: Set<Slot>) {
  proved require holds(heap, slots)
  claim holds(heap, slots) and heap.size <= 2 * slots.size
  claim if heap.peek() is some(first) { slots.has(first) }

  if heap.size > 2 * slots.size { heap = Heap.of(slots.keys(), is_before) }
  while heap.peek() is some(first) and not slots.has(first) {
    invariant holds(heap, slots)

    heap.pop(is_before)
  }
}

pub fn Timetable.first_end(self) -> Int? {
  claim every slot: Slot {
    if @has(slot) { result is some(end) and end <= slot.end }
  }

  claim if result is some(end) {
    any slot: Slot { @has(slot) and slot.end == end }
  }

  if @is_flexible_first() { (try @heap.peek()).end } else { (try @fixed.first()).end }
}

pub fn Timetable.pop_first(edit self) -> Slot? {
  claim result?.end == old @first_end()
  claim if result is some(slot) { (old self).has(slot) }

  if not @is_flexible_first() { return @fixed.pop_front() }
  slot = try @heap.pop(is_before)
  @flexible.swap_remove(slot)
  drop_removed(edit @heap, @flexible)
  slot
}

fn Timetable.is_flexible_first(self) -> Bool {
  flexible = @heap.peek() else return false
  fixed = @fixed.first() else return true
  flexible < fixed
}
