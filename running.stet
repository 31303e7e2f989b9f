// Finds a running task's account from its id.
//
// A Map would do, but this table is kept nearly empty while it's small, so that the processor can
// count on the first place that it looks.
part proofs/running

import ./books { replaced }
import ./order { item }
import ./pool { vacant }

const roomy_size = 2048

type Link { id: u32 = 0, next: u32 = vacant }

pub type Running {
  // The first account in each bucket.
  buckets: List<u32>,
  // Each account's id and the next account in its bucket, by the account's slot.
  links: List<Link> = [],
  pub readonly count: Size = 0,
  history: ProofOnly<History> = proof_only(History {}),
}
  claim @view().are_valid()

// The id that an account was added with, or -1 if it isn't here.
pub spec fn Running.id_in(self, account: Int) -> Int { @view().id_in(account) }

// It grows if more tasks than expected run at once.
pub fn Running.new(expected: Size) -> Running {
  claim result.count == 0, every account: u32 { result.id_in(account) == -1 }

  buckets = List.filled(min(32 * expected + 1, roomy_size), vacant)
  Running { buckets }
}

pub inline fn Running.add(edit self, id: u32, account: u32) {
  proved require account != vacant, @id_in(account) == -1
  claim every each: u32 {
    @id_in(each) == if each == account { Int(id) } else { (old self).id_in(each) }
  }

  claim @count == old @count + 1

  if account >= @links.size { @make_room(account) }
  @link(id, account)
  @count += 1
}

// Returns none, and changes nothing, if the task isn't running.
pub inline fn Running.remove(edit self, id: u32) -> u32? {
  claim if result is some(found) {
    (old self).id_in(found) == id and @count == old @count - 1
  } else {
    identical(self, old self) and every each: u32 { @id_in(each) != id }
  }

  claim every each: u32 {
    @id_in(each) == if result == each { -1 } else { (old self).id_in(each) }
  }

  spec before = @view()
  bucket = bucket_of(id, @buckets.size)
  var account = @buckets[bucket], previous = vacant
  proof search_begins(before, id)
  while account != vacant and @links[account].id != id {
    // No account that it has passed has the id.
    invariant before.is_searched(id, previous, account)
    decreases before.time(account)

    proof search_goes_on(before, id, previous, account)
    (previous, account) = (account, @links[account].next)
  }

  if account == vacant { return none }

  next = @links[account].next
  if previous == vacant { @buckets[bucket] = next } else { @links[previous].next = next }
  @count -= 1
  @history = proof_only(before.after_unlinking(previous, account).history)
  proof unlinking_is_valid(before, previous, account)
  account
}

inline fn bucket_of(id: u32, bucket_count: Size) -> Int {
  Int((u64(id) *% 0x9e37_79b9_7f4a_7c15).mul_high(u64(bucket_count)))
}

// Puts an account first in its bucket.
inline fn Running.link(edit self, id: u32, account: u32) {
  proved require vacant < account < @links.size, @id_in(account) == -1
  claim @view() == (old self).view().after_linking(id, account), @count == old @count

  spec before = @view()
  @links[account] = Link { id, next: replace(edit @buckets[bucket_of(id, @buckets.size)], account) }
  @history = proof_only(before.after_linking(id, account).history)
  proof linking_is_valid(before, id, account)
}

// Makes a link for an account, and sees that there are at least as many buckets as links.
fn Running.make_room(edit self, account: u32) {
  claim account < @links.size,
    @count == old @count,
    every each: u32 { @id_in(each) == (old self).id_in(each) }

  spec before = @view()
  @links.grow_to(2 * Int(account) + 16, Link {})
  if @links.size <= @buckets.size { return }

  firsts = replace(edit @buckets, List.filled(@links.size, vacant))
  @history = proof_only(History {})
  spec size = @links.size
  for bucket, first in firsts {
    invariant @links.size == size,
      @count == old @count,
      @view().have_moved(before, bucket - 1, vacant)

    var moved = first
    while moved != vacant {
      invariant @links.size == size, @count == old @count, @view().have_moved(before, bucket, moved)
      decreases before.time(moved)

      proof move_goes_on(before, @view(), bucket, moved)
      Link { id, next } = @links[moved]
      @link(id, moved)
      moved = next
    }
  }
}
