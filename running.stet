// Finds the slot of a running task's account in the ledger, from the task's index.
//
// A Map would do, but this table is kept nearly empty while it's small, so that the processor can
// count on the first place that it looks.
part proofs/running

import ./books { replaced }
import ./order { item }
import ./pool { vacant }

const roomy_size = 2048

type Link { index: u32 = 0, next: u32 = vacant }

pub type Running {
  // The first slot in each bucket.
  buckets: List<u32>,
  // By slot, its task's index and the next slot in its bucket.
  links: List<Link> = [],
  pub readonly count: Size = 0,
  history: ProofOnly<History> = proof_only(History {}),
}
  claim @view().are_valid()

// The index of the task that a slot was added with, or -1 if it isn't here.
pub spec fn Running.index_in(self, slot: Int) -> Int { @view().index_in(slot) }

// It grows if more tasks than expected run at once.
pub fn Running.new(expected: Size) -> Running {
  claim result.count == 0, every slot: u32 { result.index_in(slot) == -1 }

  buckets = List.filled(min(32 * expected + 1, roomy_size), vacant)
  Running { buckets }
}

pub inline fn Running.add(edit self, index: u32, slot: u32) {
  proved require slot != vacant, @index_in(slot) == -1
  claim every each: u32 {
    @index_in(each) == if each == slot { Int(index) } else { (old self).index_in(each) }
  }

  claim @count == old @count + 1

  if slot >= @links.size { @make_room(slot) }
  @link(index, slot)
  @count += 1
}

// Returns none, and changes nothing, if the task isn't running.
pub inline fn Running.remove(edit self, index: u32) -> u32? {
  claim if result is some(found) {
    (old self).index_in(found) == index and @count == old @count - 1
  } else {
    identical(self, old self) and every each: u32 { @index_in(each) != index }
  }

  claim every each: u32 {
    @index_in(each) == if result == each { -1 } else { (old self).index_in(each) }
  }

  spec before = @view()
  bucket = bucket_of(index, @buckets.size)
  var slot = @buckets[bucket], previous = vacant
  proof search_begins(before, index)
  while slot != vacant and @links[slot].index != index {
    // No slot that it has passed has the index.
    invariant before.is_searched(index, previous, slot)
    decreases before.time(slot)

    proof search_goes_on(before, index, previous, slot)
    (previous, slot) = (slot, @links[slot].next)
  }

  if slot == vacant { return none }

  next = @links[slot].next
  if previous == vacant { @buckets[bucket] = next } else { @links[previous].next = next }
  @count -= 1
  @history = proof_only(before.after_unlinking(previous, slot).history)
  proof unlinking_is_valid(before, previous, slot)
  slot
}

inline fn bucket_of(index: u32, bucket_count: Size) -> Int {
  Int((u64(index) *% 0x9e37_79b9_7f4a_7c15).mul_high(u64(bucket_count)))
}

// Puts a slot first in its bucket.
inline fn Running.link(edit self, index: u32, slot: u32) {
  proved require vacant < slot < @links.size, @index_in(slot) == -1
  claim @view() == (old self).view().after_linking(index, slot), @count == old @count

  spec before = @view()
  @links[slot] = Link { index, next: replace(edit @buckets[bucket_of(index, @buckets.size)], slot) }
  @history = proof_only(before.after_linking(index, slot).history)
  proof linking_is_valid(before, index, slot)
}

// Makes a link for a slot, and sees that there are at least as many buckets as links.
fn Running.make_room(edit self, slot: u32) {
  claim slot < @links.size,
    @count == old @count,
    every each: u32 { @index_in(each) == (old self).index_in(each) }

  spec before = @view()
  @links.grow_to(2 * Int(slot) + 16, Link {})
  if @links.size <= @buckets.size { return }

  firsts = replace(edit @buckets, List.filled(@links.size, vacant))
  @history = proof_only(History {})
  spec size = @links.size
  for bucket, first in firsts {
    invariant @links.size == size,
      @count == old @count,
      @view().have_moved(before, bucket - 1, vacant)

    var moved = first
    while moved != vacant {
      invariant @links.size == size, @count == old @count, @view().have_moved(before, bucket, moved)
      decreases before.time(moved)

      proof move_goes_on(before, @view(), bucket, moved)
      Link { index, next } = @links[moved]
      @link(index, moved)
      moved = next
    }
  }
}
