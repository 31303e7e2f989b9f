// Finds a running task's account from its id.
//
// A Map would do, but this table is kept nearly empty while it's small, so that the processor can
// count on the first place that it looks.
import ./pool { vacant }

const roomy_size = 2048

type Link { id: u32 = 0, next: u32 = vacant }

pub type Running {
  // The first account in each bucket.
  buckets: List<u32>,
  // Each account's id and the next account in its bucket, by the account's slot.
  links: List<Link> = [],
  pub readonly count: Size = 0,
}

// It grows if more tasks than expected run at once.
pub fn Running.new(expected: Size) -> Running {
  Running { buckets: List.filled(min(32 * expected + 1, roomy_size), vacant) }
}

pub inline fn Running.add(edit self, id: u32, account: u32) {
  if account >= @links.size { @make_room(account) }
  @links[account] = Link { id, next: replace(edit @buckets[@bucket_of(id)], account) }
  @count += 1
}

// Returns none, and changes nothing, if the task isn't running.
pub inline fn Running.remove(edit self, id: u32) -> u32? {
  bucket = @bucket_of(id)
  var account = @buckets[bucket], previous = vacant
  while account != vacant and @links[account].id != id {
    (previous, account) = (account, @links[account].next)
  }

  if account == vacant { return none }

  next = @links[account].next
  if previous == vacant { @buckets[bucket] = next } else { @links[previous].next = next }
  @count -= 1
  account
}

inline fn Running.bucket_of(self, id: u32) -> Int {
  Int((u64(id) *% 0x9e37_79b9_7f4a_7c15).mul_high(u64(@buckets.size)))
}

// Makes a link for an account, and sees that there are at least as many buckets as links.
fn Running.make_room(edit self, account: u32) {
  @links.grow_to(2 * Int(account) + 16, Link {})
  if @links.size <= @buckets.size { return }

  for first in replace(edit @buckets, List.filled(@links.size, vacant)) {
    var moved = first
    while moved != vacant {
      next = replace(edit @buckets[@bucket_of(@links[moved].id)], moved)
      moved = replace(edit @links[moved].next, next)
    }
  }
}
