// Shows that each bucket of running tasks leads to all of its accounts.
part of running

// By slot, when each account was linked, counting from 1. It's 0 for one that isn't linked.
spec data History { times: List<Int> = [], now: Int = 0 }

spec data Buckets { buckets: List<u32>, links: List<Link>, history: History }

spec fn Running.view(self) -> Buckets {
  Buckets { buckets: @buckets, links: @links, history: @history }
}

spec fn hashed(id: u32, bucket_count: Int) -> Int {
  opaque

  claim if 0 < bucket_count <= 1 << 56 { 0 <= result < bucket_count }

  if 0 <= bucket_count <= 1 << 56 { bucket_of(id, Size(bucket_count)) } else { 0 }
}

spec fn Buckets.time(self, account: Int) -> Int { max(0, item(@history.times, account)) }

spec fn Buckets.link(self, account: Int) -> Link { @links.get(account) else Link {} }

spec fn Buckets.id_in(self, account: Int) -> Int {
  if @time(account) > 0 { Int(@link(account).id) } else { -1 }
}

spec fn Buckets.first_in(self, bucket: Int) -> u32 { @buckets.get(bucket) else vacant }

// This is -1 for an account that isn't linked.
spec fn Buckets.bucket(self, account: Int) -> Int {
  if @time(account) > 0 { hashed(@link(account).id, @buckets.size) } else { -1 }
}

// Each bucket's links go from its newest account to its oldest, and skip none.
spec fn Buckets.are_valid(self) -> Bool {
  0 < @buckets.size <= 1 << 56
    and @history.now >= 0
    and @time(vacant) == 0
    and @history.times.size <= @links.size
    and @hold()
}

spec fn Buckets.hold(self) -> Bool {
  opaque
  (every bucket, first in @buckets { first == vacant or @bucket(first) == bucket })
    and every a in 0..@links.size {
      every b in 0..@links.size { @hold_between(a, b) }
    }
}

spec fn Buckets.hold_between(self, a: Int, b: Int) -> Bool {
  opaque
  @lead(a, b)
}

spec fn Buckets.lead(self, a: Int, b: Int) -> Bool {
  if @time(a) == 0 { return true }
  next = @link(a).next
  @time(a) <= @history.now
    and @time(a) <= @time(@first_in(@bucket(a)))
    and (next == vacant or (@bucket(next) == @bucket(a) and @time(next) < @time(a)))
    and (a == b or @bucket(b) != @bucket(a) or @time(b) > @time(a) or @time(b) <= @time(next))
}

proof fn of_pair(view: Buckets, a: Int, b: Int) {
  require view.are_valid()
  claim view.lead(a, b)
}

proof fn of_bucket(view: Buckets, bucket: Int) {
  require view.are_valid()
  claim view.first_in(bucket) == vacant or view.bucket(view.first_in(bucket)) == bucket
}

spec fn Buckets.after_linking(self, id: u32, account: u32) -> Buckets {
  bucket = hashed(id, @buckets.size)
  now = @history.now + 1
  Buckets {
    buckets: replaced(@buckets, bucket, account),
    links: replaced(@links, account, Link { id, next: @first_in(bucket) }),
    history: History {
      now,
      times: range_list(0, @links.size)
        .map(each => if each == account { now } else { @time(each) }),
    },
  }
}

proof fn linking_is_valid(before: Buckets, id: u32, account: u32) {
  spec after = before.after_linking(id, account)

  require before.are_valid(), vacant < account < before.links.size, before.time(account) == 0

  claim after.are_valid()

  of_bucket(before, hashed(id, before.buckets.size))
  of_pair(before, before.first_in(hashed(id, before.buckets.size)), 0)
  prove every bucket, first in after.buckets {
    first == vacant or after.bucket(first) == bucket
  } by {
    of_bucket(before, bucket)
  }

  prove every a in 0..after.links.size {
    every b in 0..after.links.size { after.hold_between(a, b) }
  } by {
    of_pair(before, a, b)
    of_pair(before, b, a)
  }
}

// A search for an id has come to `account`, and no newer one has that id.
spec fn Buckets.is_searched(self, id: u32, previous: u32, account: u32) -> Bool {
  bucket = hashed(id, @buckets.size)
  (account == vacant or @bucket(account) == bucket)
    and (if previous == vacant {
      @first_in(bucket) == account
    } else {
      @bucket(previous) == bucket and @link(previous).next == account
    })
    and every each in 0..@links.size { @time(each) <= @time(account) or @link(each).id != id }
}

proof fn search_begins(view: Buckets, id: u32) {
  spec first = view.first_in(hashed(id, view.buckets.size))

  require view.are_valid()

  claim view.is_searched(id, vacant, first)
}

proof fn search_goes_on(view: Buckets, id: u32, previous: u32, account: u32) {
  spec next = view.link(account).next

  require view.are_valid(),
    view.is_searched(id, previous, account),
    account != vacant,
    view.link(account).id != id

  claim view.is_searched(id, account, next), view.time(next) < view.time(account)

  of_pair(view, account, account)
  prove every each in 0..view.links.size {
    view.time(each) <= view.time(next) or view.link(each).id != id
  }
}

spec fn Buckets.after_unlinking(self, previous: u32, account: u32) -> Buckets {
  next = @link(account).next
  Buckets {
    buckets: if previous == vacant { replaced(@buckets, @bucket(account), next) } else { @buckets },
    links: if previous == vacant {
      @links
    } else {
      replaced(@links, previous, Link { ..@link(previous), next })
    },
    history: History { ..@history, times: replaced(@history.times, account, 0) },
  }
}

proof fn unlinking_is_valid(before: Buckets, previous: u32, account: u32) {
  spec after = before.after_unlinking(previous, account)

  require before.are_valid(),
    account != vacant,
    before.is_searched(before.link(account).id, previous, account)

  claim after.are_valid()

  of_pair(before, account, previous)
  of_pair(before, previous, account)
  prove every bucket, first in after.buckets {
    first == vacant or after.bucket(first) == bucket
  } by {
    of_bucket(before, bucket)
  }

  prove every a in 0..after.links.size {
    every b in 0..after.links.size { after.hold_between(a, b) }
  } by {
    of_pair(before, a, b)
    of_pair(before, account, a)
    of_pair(before, account, b)
    of_pair(before, a, previous)
    of_pair(before, previous, a)
    unfold after.hold_between(a, b)
  }
}

// These have the accounts of the earlier buckets, and those of this one that come before `next`.
spec fn Buckets.have_moved(self, before: Buckets, bucket: Int, next: u32) -> Bool {
  (next == vacant or (before.time(next) > 0 and before.bucket(next) == bucket))
    and before.links.size <= @links.size
    and every each in 0..@links.size { @has_moved(before, bucket, next, each) }
}

spec fn Buckets.has_moved(self, before: Buckets, bucket: Int, next: u32, account: Int) -> Bool {
  if before.time(account) == 0 { return @time(account) == 0 }
  is_moved = before.bucket(account) < bucket
    or (before.bucket(account) == bucket and before.time(account) > before.time(next))
  if is_moved {
    @id_in(account) == before.id_in(account)
  } else {
    @time(account) == 0 and @link(account) == before.link(account)
  }
}

proof fn move_goes_on(before: Buckets, now: Buckets, bucket: Int, account: u32) {
  spec link = before.link(account)
  spec after = now.after_linking(link.id, account)

  require before.are_valid(),
    now.are_valid(),
    now.have_moved(before, bucket, account),
    account != vacant

  claim after.have_moved(before, bucket, link.next), now.has_moved(before, bucket, account, account)
  claim before.time(link.next) < before.time(account)

  of_pair(before, account, account)
  prove every each in 0..now.links.size { after.has_moved(before, bucket, link.next, each) } by {
    of_pair(before, account, each)
  }
}
