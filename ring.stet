// Keeps the newest few of a series of sums. A Deque would do, but is slower to index.

must not panic

// `slots` grows only as sums arrive, so a huge capacity costs nothing until it's used. Once it's
// full, `oldest` is the slot that will be overwritten next.
pub type Ring { pub readonly capacity: Int, slots: List<i128>, oldest: Size }
  claim @slots.size <= @capacity
  claim @oldest == 0 or @oldest < @slots.size == @capacity

pub fn Ring.new(capacity: Int) -> Ring {
  require capacity >= 0
  claim never allocates

  Ring { capacity, slots: [], oldest: 0 }
}

pub fn Ring.size(self) -> Size { @slots.size }

// Adds a sum, and forgets the oldest if there's no room for both.
pub fn Ring.push(edit self, sum: i128) {
  claim @capacity == old @capacity and @size() == min((old self).size() + 1, @capacity)
  claim every age in 0..@size() {
    @newest_first()[age] == if age == 0 { sum } else { (old self).newest_first()[age - 1] }
  }

  if @slots.size < @capacity {
    // The room doubles as a list's would, but stops at the capacity. It's asked for every time,
    // since a copy of a ring has none to spare.
    room = min(1 << @slots.size.bit_width(), @capacity)
    @slots.reserve_exact(room - @slots.size)
    @slots.push(sum)
  } else if @capacity > 0 {
    @slots[@oldest] = sum
    @oldest = if @oldest + 1 == @slots.size { 0 } else { @oldest + 1 }
  }
}

// Counts back from the end, where 1 is the newest sum.
pub fn Ring.back(self, steps: Int) -> i128 {
  require 1 <= steps <= @size()
  claim result == @newest_first()[steps - 1]

  @slots[if steps <= @oldest { @oldest - steps } else { @oldest - steps + @slots.size }]
}

pub fn Ring.clear(edit self) {
  @slots.clear()
  @oldest = 0
}

pub spec fn Ring.newest_first(self) -> [i128] {
  claim result.size == @size()

  (@slots[@oldest..] + @slots[..@oldest]).reversed()
}
