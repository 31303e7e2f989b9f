// Shows that each bucket of running tasks leads to all of its slots.
part of running

// By slot, when each was linked, counting from 1. It's 0 for one that isn't linked.
spec data History { times: List<Int> = [], now: Int = 0 }

spec data Buckets { buckets: List<u32>, links: List<Link>, history: History }

spec fn Running.view(self) -> Buckets {
  Buckets { buckets: @buckets, links: @links, history: @history }
}

spec fn hashed(index: u32, bucket_count: Int) -> Int {
  opaque

  claim if 0 < bucket_count <= 1 << 56 { 0 <= result < bucket_count }

  if 0 <= bucket_count <= 1 << 56 { bucket_of(index, Size(bucket_count)) } else { 0 }
}

spec fn Buckets.time(self, slot: Int) -> Int { max(0, item(@history.times, slot)) }

spec fn Buckets.link(self, slot: Int) -> Link { @links.get(slot) else Link {} }

spec fn Buckets.index_in(self, slot: Int) -> Int {
  if @time(slot) > 0 { Int(@link(slot).index) } else { -1 }
}

spec fn Buckets.first_in(self, bucket: Int) -> u32 { @buckets.get(bucket) else vacant }

// This is -1 for a slot that isn't linked.
spec fn Buckets.bucket(self, slot: Int) -> Int {
  if @time(slot) > 0 { hashed(@link(slot).index, @buckets.size) } else { -1 }
}

// Each bucket's links go from its newest slot to its oldest, and skip none.
spec fn Buckets.are_valid(self) -> Bool {
  0 < @buckets.size <= 1 << 56
    and @history.now >= 0
    and @time(vacant) == 0
    and @history.times.size <= @links.size
    and @hold()
}

spec fn Buckets.hold(self) -> Bool {
  opaque
  (every bucket, first in @buckets { first == vacant or @bucket(first) == bucket })
    and every a in 0..@links.size {
      every b in 0..@links.size { @hold_between(a, b) }
    }
}

spec fn Buckets.hold_between(self, a: Int, b: Int) -> Bool {
  opaque
  @lead(a, b)
}

spec fn Buckets.lead(self, a: Int, b: Int) -> Bool {
  if @time(a) == 0 { return true }
  next = @link(a).next
  @time(a) <= @history.now
    and @time(a) <= @time(@first_in(@bucket(a)))
    and (next == vacant or (@bucket(next) == @bucket(a) and @time(next) < @time(a)))
    and (a == b or @bucket(b) != @bucket(a) or @time(b) > @time(a) or @time(b) <= @time(next))
}

proof fn of_pair(view: Buckets, a: Int, b: Int) {
  require view.are_valid()
  claim view.lead(a, b)
}

proof fn of_bucket(view: Buckets, bucket: Int) {
  require view.are_valid()
  claim view.first_in(bucket) == vacant or view.bucket(view.first_in(bucket)) == bucket
}

spec fn Buckets.after_linking(self, index: u32, slot: u32) -> Buckets {
  bucket = hashed(index, @buckets.size)
  now = @history.now + 1
  Buckets {
    buckets: replaced(@buckets, bucket, slot),
    links: replaced(@links, slot, Link { index, next: @first_in(bucket) }),
    history: History {
      now,
      times: range_list(0, @links.size).map(each => if each == slot { now } else { @time(each) }),
    },
  }
}

proof fn linking_is_valid(before: Buckets, index: u32, slot: u32) {
  spec after = before.after_linking(index, slot)

  require before.are_valid(), vacant < slot < before.links.size, before.time(slot) == 0

  claim after.are_valid()

  of_bucket(before, hashed(index, before.buckets.size))
  of_pair(before, before.first_in(hashed(index, before.buckets.size)), 0)
  prove every bucket, first in after.buckets {
    first == vacant or after.bucket(first) == bucket
  } by {
    of_bucket(before, bucket)
  }

  prove every a in 0..after.links.size {
    every b in 0..after.links.size { after.hold_between(a, b) }
  } by {
    of_pair(before, a, b)
    of_pair(before, b, a)
  }
}

// A search for an index has come to `slot`, and no newer one has that index.
spec fn Buckets.is_searched(self, index: u32, previous: u32, slot: u32) -> Bool {
  bucket = hashed(index, @buckets.size)
  (slot == vacant or @bucket(slot) == bucket)
    and (if previous == vacant {
      @first_in(bucket) == slot
    } else {
      @bucket(previous) == bucket and @link(previous).next == slot
    })
    and every each in 0..@links.size { @time(each) <= @time(slot) or @link(each).index != index }
}

proof fn search_begins(view: Buckets, index: u32) {
  spec first = view.first_in(hashed(index, view.buckets.size))

  require view.are_valid()

  claim view.is_searched(index, vacant, first)
}

proof fn search_goes_on(view: Buckets, index: u32, previous: u32, slot: u32) {
  spec next = view.link(slot).next

  require view.are_valid(),
    view.is_searched(index, previous, slot),
    slot != vacant,
    view.link(slot).index != index

  claim view.is_searched(index, slot, next), view.time(next) < view.time(slot)

  of_pair(view, slot, slot)
  prove every each in 0..view.links.size {
    view.time(each) <= view.time(next) or view.link(each).index != index
  }
}

spec fn Buckets.after_unlinking(self, previous: u32, slot: u32) -> Buckets {
  next = @link(slot).next
  Buckets {
    buckets: if previous == vacant { replaced(@buckets, @bucket(slot), next) } else { @buckets },
    links: if previous == vacant {
      @links
    } else {
      replaced(@links, previous, Link { ..@link(previous), next })
    },
    history: History { ..@history, times: replaced(@history.times, slot, 0) },
  }
}

proof fn unlinking_is_valid(before: Buckets, previous: u32, slot: u32) {
  spec after = before.after_unlinking(previous, slot)

  require before.are_valid(),
    slot != vacant,
    before.is_searched(before.link(slot).index, previous, slot)

  claim after.are_valid()

  of_pair(before, slot, previous)
  of_pair(before, previous, slot)
  prove every bucket, first in after.buckets {
    first == vacant or after.bucket(first) == bucket
  } by {
    of_bucket(before, bucket)
  }

  prove every a in 0..after.links.size {
    every b in 0..after.links.size { after.hold_between(a, b) }
  } by {
    of_pair(before, a, b)
    of_pair(before, slot, a)
    of_pair(before, slot, b)
    of_pair(before, a, previous)
    of_pair(before, previous, a)
    unfold after.hold_between(a, b)
  }
}

// These have the slots of the earlier buckets, and those of this one that come before `next`.
spec fn Buckets.have_moved(self, before: Buckets, bucket: Int, next: u32) -> Bool {
  (next == vacant or (before.time(next) > 0 and before.bucket(next) == bucket))
    and before.links.size <= @links.size
    and every each in 0..@links.size { @has_moved(before, bucket, next, each) }
}

spec fn Buckets.has_moved(self, before: Buckets, bucket: Int, next: u32, slot: Int) -> Bool {
  if before.time(slot) == 0 { return @time(slot) == 0 }
  is_moved = before.bucket(slot) < bucket
    or (before.bucket(slot) == bucket and before.time(slot) > before.time(next))
  if is_moved {
    @index_in(slot) == before.index_in(slot)
  } else {
    @time(slot) == 0 and @link(slot) == before.link(slot)
  }
}

proof fn move_goes_on(before: Buckets, now: Buckets, bucket: Int, slot: u32) {
  spec link = before.link(slot)
  spec after = now.after_linking(link.index, slot)

  require before.are_valid(), now.are_valid(), now.have_moved(before, bucket, slot), slot != vacant

  claim after.have_moved(before, bucket, link.next), now.has_moved(before, bucket, slot, slot)
  claim before.time(link.next) < before.time(slot)

  of_pair(before, slot, slot)
  prove every each in 0..now.links.size { after.has_moved(before, bucket, link.next, each) } by {
    of_pair(before, slot, each)
  }
}
