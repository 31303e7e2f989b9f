// Shows that a search of a chain takes the nearest surplus, and that its shortcuts skip none.
//
// An account's *level* is the total surplus that's stored in it and below it in its chain.
part of ledger

// The lists are by slot.
spec data Levels { slots: List<Account>, levels: List<Int> }

spec fn Ledger.levels(self) -> Levels { Levels { slots: @accounts.slots, levels: @notes.levels } }

spec fn Levels.account(self, slot: Int) -> Account { account_in(@slots, slot) }

spec fn Levels.position(self, slot: Int) -> Int { @account(slot).position }

spec fn Levels.chain_of(self, slot: Int) -> Int {
  if @position(slot) == nowhere { 0 } else { Int(@account(slot).chain) }
}

spec fn Levels.level(self, slot: Int) -> Int { item(@levels, slot) }

// The level without the account's own surplus.
spec fn Levels.floor(self, slot: Int) -> Int { @level(slot) - @account(slot).surplus }

spec fn Levels.share_chain(self, a: Int, b: Int) -> Bool {
  @chain_of(a) != 0 and @chain_of(a) == @chain_of(b)
}

spec fn Levels.is_under(self, low: Int, high: Int) -> Bool {
  @share_chain(low, high) and @position(low) < @position(high)
}

spec fn Levels.are_valid(self) -> Bool {
  opaque
  (every slot in 0..@slots.size { @hold_at(slot) }) and every low in 0..@slots.size {
    every high in 0..@slots.size { @hold_between(low, high) }
  }
}

spec fn Levels.rests_on_below(self, slot: Int) -> Bool {
  below = @account(slot).below
  @floor(slot) >= 0
    and below < @slots.size
    and if @position(below) < @position(slot) {
      @share_chain(below, slot) and @level(below) == @floor(slot)
    } else {
      @floor(slot) == 0
    }
}

spec fn Levels.hold_at(self, slot: Int) -> Bool {
  opaque
  @chain_of(slot) == 0 or @rests_on_below(slot)
}

spec fn Levels.hold_between(self, low: Int, high: Int) -> Bool {
  opaque
  low == high
    or not @share_chain(low, high)
    or @position(low) > @position(high)
    or (@position(low) < @position(high) and @level(low) <= @floor(high))
}

proof fn levels_of_slot(levels: Levels, slot: Int) {
  require levels.are_valid()
  claim levels.chain_of(slot) == 0 or levels.rests_on_below(slot)
}

proof fn levels_of_pair(levels: Levels, a: Int, b: Int) {
  require levels.are_valid()
  claim if a != b and levels.share_chain(a, b) {
    (levels.is_under(a, b) and levels.level(a) <= levels.floor(b))
      or (levels.is_under(b, a) and levels.level(b) <= levels.floor(a))
  }
}

// An account may leave its chain once its level is 0, and those outside the chains may change.
spec fn Levels.keep(self, after: Levels, booked_count: Int, slot: Int) -> Bool {
  if after.chain_of(slot) != 0 {
    return @position(slot) < booked_count
      and after.position(slot) == @position(slot)
      and after.chain_of(slot) == @chain_of(slot)
      and after.account(slot).surplus == @account(slot).surplus
      and after.account(slot).below == @account(slot).below
  }

  if @chain_of(slot) != 0 {
    return @level(slot) == 0 and after.position(slot) >= booked_count
  }

  after.position(slot) >= min(@position(slot), booked_count)
}

proof fn levels_are_kept(before: Levels, after: Levels, booked_count: Int) {
  require before.are_valid(), after.levels == before.levels, after.slots.size >= before.slots.size
  require every slot in 0..after.slots.size { before.keep(after, booked_count, slot) }
  claim after.are_valid()
}

spec fn Levels.with_level(self, slot: Int, level: Int) -> List<Int> {
  range_list(0, @slots.size).map(each => if each == slot { level } else { @level(each) })
}

// An account that was in no chain has been put in one.
spec fn Levels.are_topped(self, before: Levels, slot: Int) -> Bool {
  before.chain_of(slot) == 0
    and @chain_of(slot) != 0
    and @account(slot).links() == before.account(slot).links()
    and @slots.size == before.slots.size
    and every other in 0..@slots.size {
      other == slot
        or (@slots[other] == before.slots[other] and @level(other) == before.level(other))
    }
}

proof fn topping_is_level(before: Levels, after: Levels, slot: Int) {
  spec below = after.account(slot).below

  require before.are_valid(), after.are_topped(before, slot), after.rests_on_below(slot)
  require every other in 0..before.slots.size {
    if before.chain_of(other) == after.chain_of(slot) {
      before.position(other) <= before.position(below) < before.position(slot)
    }
  }

  claim after.are_valid()

  prove every other in 0..after.slots.size { after.hold_at(other) }
}

// An account's level, once some bytes have been taken at `slot` and below it.
spec fn Levels.lowered_level(self, slot: Int, taken: Int, other: Int) -> Int {
  if not @share_chain(other, slot) { return @level(other) }
  if @is_under(other, slot) {
    min(@level(other), @level(slot) - taken)
  } else {
    @level(other) - taken
  }
}

spec fn Levels.lowered(self, slot: Int, taken: Int) -> List<Int> {
  range_list(0, @slots.size).map(other => @lowered_level(slot, taken, other))
}

spec fn Levels.is_lowered(self, before: Levels, slot: Int, taken: Int, other: Int) -> Bool {
  @level(other) == before.lowered_level(slot, taken, other)
    and @account(other).links() == before.account(other).links()
    and @account(other).chain == before.account(other).chain
    and (before.share_chain(other, slot) or @account(other) == before.account(other))
}

spec fn Levels.are_lowered(self, before: Levels, slot: Int, taken: Int) -> Bool {
  @are_valid()
    and @slots.size == before.slots.size
    and every other in 0..@slots.size { @is_lowered(before, slot, taken, other) }
}

// It's above `last` in their chain, and isn't above `slot`.
spec fn Levels.is_between(self, last: Int, other: Int, slot: Int) -> Bool {
  @is_under(last, other) and @position(other) <= @position(slot)
}

// A search from `slot` has come to `last` by way of these accounts.
spec fn Levels.is_path(self, path: [Int], slot: Int, last: Int) -> Bool {
  @share_chain(last, slot)
    and @position(last) <= @position(slot)
    and (slot == last or path.has(slot))
    and @lead_down(path, slot, last)
}

spec fn Levels.lead_down(self, path: [Int], slot: Int, last: Int) -> Bool {
  opaque
  every at, passed in path {
    below = @account(passed).below
    @is_between(last, passed, slot)
      and @position(below) < @position(passed)
      and below == (path.get(at + 1) else last)
  }
}

// It has emptied those that it passed, and taken some bytes from the last.
spec fn Levels.is_emptied(self, slots: [Account], slot: Int, last: Int, taken: Int) -> Bool {
  slots.size == @slots.size and every other, account in slots {
    Account { ..account, surplus: 0 } == Account { ..@slots[other], surplus: 0 }
      and account.surplus
        == if @is_between(last, other, slot) {
          0
        } else if other == last {
          @slots[other].surplus - taken
        } else {
          @slots[other].surplus
        }
  }
}

// Some of those that it passed, and that are above `next`, now lead straight to the last.
spec fn Levels.is_shortened(
  self,
  searched: [Account],
  slots: [Account],
  slot: Int,
  last: u32,
  next: Int,
) -> Bool {
  slots.size == searched.size and every other, account in slots {
    account == searched[other]
      or (account == Account { ..searched[other], below: last }
        and @is_between(last, other, slot)
        and @position(other) > @position(next))
  }
}

proof fn search_goes_on(levels: Levels, slots: [Account], path: [Int], slot: Int, last: Int) {
  spec below = levels.account(last).below

  require levels.are_valid(),
    levels.is_path(path, slot, last),
    levels.position(below) < levels.position(last)
  require levels.is_emptied(slots, slot, last, levels.account(last).surplus)

  claim levels.is_path(path + [last], slot, below), levels.is_emptied(slots, slot, below, 0)

  levels_of_slot(levels, last)
  prove every other in 0..slots.size {
    if levels.is_between(below, other, last) { slots[other].surplus == 0 }
  }
}

proof fn path_goes_on(levels: Levels, path: [Int], slot: Int, last: Int, passed: Int) {
  spec below = levels.account(passed).below

  require levels.is_path(path, slot, last), path.has(passed)

  claim levels.is_between(last, passed, slot), levels.position(below) < levels.position(passed)
  claim below == last or path.has(below)
}

proof fn search_is_level(
  before: Levels,
  searched: [Account],
  slots: [Account],
  slot: Int,
  last: u32,
  taken: Int,
) {
  spec after = Levels { slots, levels: before.lowered(slot, taken) }
  spec level = before.level(slot) - taken

  require before.are_valid(),
    before.share_chain(last, slot),
    before.position(last) <= before.position(slot)
  require level <= before.level(last),
    before.is_emptied(searched, slot, last, before.level(last) - level)
  require before.is_shortened(searched, slots, slot, last, last)

  claim after.are_lowered(before, slot, taken), have_same_links(before.slots, slots)

  levels_of_slot(before, last)
  levels_of_pair(before, last, slot)
  prove before.floor(last) <= level by { prove searched[last].surplus >= 0 }
  prove every other in 0..slots.size { after.is_lowered(before, slot, taken, other) }
  prove every other in 0..slots.size {
    if before.share_chain(other, slot) {
      after.floor(other)
        == if before.is_under(slot, other) {
          before.floor(other) - taken
        } else {
          min(before.floor(other), level)
        }
    }
  } by {
    levels_of_pair(before, other, slot)
    levels_of_pair(before, other, last)
  }

  prove every other in 0..slots.size { after.hold_at(other) } by {
    levels_of_slot(before, other)
    levels_of_pair(before, other, slot)
    levels_of_pair(before, other, last)
    levels_of_pair(before, before.account(other).below, slot)
    unfold after.hold_at(other)
  }

  prove every low in 0..slots.size {
    every high in 0..slots.size { after.hold_between(low, high) }
  } by {
    levels_of_pair(before, low, high)
    levels_of_pair(before, high, slot)
  }
}
