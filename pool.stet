// Holds records that come and go, in numbered slots that are used again.

// No record is ever put in this slot, so it can stand for a missing one.
pub const vacant: u32 = 0

pub type Pool<T: Plain> { pub slots: List<T>, pub readonly free: List<u32> = [] }

// `blank` is what the vacant slot holds.
pub fn Pool.new(blank: T) -> Pool<T> { Pool { slots: [blank] } }

pub inline fn Pool.add(edit self, item: T) -> u32 {
  slot = @free.pop() else {
    @slots.push(item)
    return u32(@slots.size - 1)
  }

  @slots[slot] = item
  slot
}

// The record stays as it is until the slot is used again.
pub inline fn Pool.remove(edit self, slot: u32) { @free.push(slot) }

// Says that a list of free slots has only real ones, and none twice.
pub spec fn are_free_slots(free: [Int], slot_count: Int) -> Bool {
  slot_count >= 1 and (every slot in free { 0 < slot < slot_count }) and every b in 0..free.size {
    every a in 0..b { free[a] != free[b] }
  }
}
