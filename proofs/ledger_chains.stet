// Shows that the surpluses in a ledger's accounts and chains are those of the books.
part of ledger

// The part of a ledger that holds surpluses, beside the `amounts` that the books give them by id.
spec data Surpluses {
  levels: Levels,
  chains: List<Chain>,
  free: List<Int>,
  amounts: List<Int>,
  booked_count: u32,
}

spec fn Ledger.surpluses(self, books: Books) -> Surpluses {
  Surpluses {
    levels: @levels(),
    chains: @chains.slots,
    free: @chains.free,
    amounts: books.surpluses,
    booked_count: @booked_count,
  }
}

spec fn Ledger.estate_in(self, slot: Int) -> Int {
  account = @account_in(slot)
  account.frees
    + if account.chain == vacant {
      account.surplus
    } else {
      chain_in(@chains.slots, account.chain).surplus
    }
}

spec fn Ledger.is_counted(self) -> Bool {
  id = @books.order.id_at(@booked_count)
  @surpluses(@books).are_valid()
    and @booked_bytes == @books.booked_bytes()
    and (@booked_count == @books.order.size()
      or (@shortfall == @books.order.takes(id) - @books.inheritance(id)
        and @levels().lead_to_child(@upcoming)))
}

// An account that isn't in a chain yet has a child below it, unless that has finished.
spec fn Levels.lead_to_child(self, slot: Int) -> Bool {
  below = @account(slot).below
  below < @slots.size
    and (@position(below) == nowhere
      or (@account(below).parent == slot and @position(below) < @position(slot)))
}

spec fn Ledger.has_totals_of(self, before: Ledger) -> Bool {
  @has_links_of(before) and @booked_bytes == before.booked_bytes and @shortfall == before.shortfall
}

spec fn chain_in(chains: [Chain], slot: Int) -> Chain {
  if 0 <= slot < chains.size { chains[slot] } else { Chain {} }
}

spec fn drained(chains: [Chain], slot: Int, taken: Int) -> List<Chain> {
  chain = chain_in(chains, slot)
  if 0 <= taken <= chain.surplus {
    replaced(chains, slot, Chain { ..chain, surplus: chain.surplus - taken })
  } else {
    chains
  }
}

spec fn Surpluses.size(self) -> Int { @levels.slots.size }

spec fn Surpluses.account(self, slot: Int) -> Account { @levels.account(slot) }

spec fn Surpluses.amount(self, slot: Int) -> Int { item(@amounts, @account(slot).id) }

spec fn Surpluses.top_of(self, slot: Int) -> Int { chain_in(@chains, @levels.chain_of(slot)).top }

spec fn Surpluses.are_valid(self) -> Bool {
  @levels.are_valid()
    and @account(0).position == nowhere
    and @account(0).surplus == 0
    and @account(0).chain == vacant
    and are_free_slots(@free, @chains.size)
    and @hold_for_all()
}

spec fn Surpluses.hold_for_all(self) -> Bool {
  opaque
  (every slot in 0..@size() { @hold_at(slot) }) and every low in 0..@size() {
    every high in 0..@size() { @hold_between(low, high) }
  }
}

// In a chain, an account's level is the least amount that it or any higher one has.
spec fn Surpluses.count(self, slot: Int) -> Bool {
  account = @account(slot)
  chain = @levels.chain_of(slot)
  if account.position >= @booked_count { return chain == 0 }
  if chain == 0 { return account.surplus == @amount(slot) }

  top = @top_of(slot)
  level = @levels.level(slot)
  chain < @chains.size
    and not @free.has(chain)
    and if slot == top {
      level == @amount(slot) and level == @chains[chain].surplus
    } else {
      @levels.is_under(slot, top)
        and @levels.is_under(slot, account.parent)
        and level == min(@amount(slot), @levels.level(account.parent))
    }
}

spec fn Surpluses.hold_at(self, slot: Int) -> Bool {
  opaque
  @count(slot)
}

// A chain never forks.
spec fn Surpluses.hold_between(self, low: Int, high: Int) -> Bool {
  opaque
  not @levels.is_under(low, high)
    or @levels.position(@account(low).parent) <= @levels.position(high)
}

proof fn surplus_of_slot(surpluses: Surpluses, slot: Int) {
  require surpluses.are_valid()
  claim surpluses.count(slot)
}

proof fn surpluses_of_pair(surpluses: Surpluses, low: Int, high: Int) {
  spec levels = surpluses.levels

  require surpluses.are_valid()

  claim if levels.is_under(low, high) {
    levels.is_under(low, levels.account(low).parent)
      and levels.position(levels.account(low).parent) <= levels.position(high)
  }
}

// No chain has gained a member, and only a top's parent has changed.
proof fn chains_stay_straight(before: Surpluses, after: Surpluses) {
  require before.are_valid(), every slot in 0..after.size() { after.hold_at(slot) }
  require every slot in 0..after.size() {
    if after.levels.chain_of(slot) != 0 {
      after.levels.chain_of(slot) == before.levels.chain_of(slot)
        and after.levels.position(slot) == before.levels.position(slot)
        and (before.account(slot).parent == vacant
          or after.account(slot).parent == before.account(slot).parent)
    }
  }

  claim after.hold_for_all()
}

proof fn rest_is_counted(surpluses: Surpluses) {
  spec levels = surpluses.levels

  require every account in levels.slots { account.position == nowhere }
  require levels.account(0).surplus == 0,
    levels.account(0).chain == vacant,
    are_free_slots(surpluses.free, surpluses.chains.size)

  claim surpluses.are_valid()
}

proof fn estate_is_counted(ledger: Ledger, id: Int) {
  spec links = ledger.links(ledger.booked_count)
  spec surpluses = ledger.surpluses(ledger.books)

  require ledger.follows_plan(),
    links.are_valid(),
    surpluses.are_valid(),
    not ledger.books.is_booked(links.order.parent(id))

  claim ledger.estate_in(ledger.slot_of(id)) == ledger.books.estate(id)

  links_of_task(links, id)
  links_of_task(links, links.order.parent(id))
  surplus_of_slot(surpluses, ledger.slot_of(id))
}

proof fn opening_is_counted(ledger: Ledger, slots: [Account], slot: u32) {
  spec links = ledger.links(ledger.booked_count)
  spec books = ledger.books
  spec id = books.order.id_at(ledger.booked_count)
  spec before = ledger.surpluses(books)
  spec after = Surpluses { ..before, levels: Levels { ..before.levels, slots } }
  spec below = after.account(slot).below

  require ledger.follows_plan(), links.are_valid(), before.are_valid(), books.freed == 0
  require links.opened < links.order.size(), links.open_into(slots, slot)
  require after.account(slot).position == ledger.booked_count, after.account(slot).chain == vacant
  require below == vacant or links.next_children().any(branch => branch.slot == below)

  claim after.are_valid(), after.levels.lead_to_child(slot)
  claim books.inheritance(id) == links.next_children().sum(branch => ledger.estate_in(branch.slot))

  orders.of_position(books.order, ledger.booked_count)
  links_of_task(links, id)
  prove every other in 0..links.slots.size {
    if links.account(other).position != nowhere
        and links.next_children().any(branch => branch.slot == other) {
      links.account(other).parent == vacant and links.account(other).position < ledger.booked_count
    }
  } by {
    only_children_are_adopted(links, other)
    links_of_task(links, links.account(other).id)
  }

  levels_of_booked(before)
  levels_are_kept(before.levels, after.levels, ledger.booked_count)
  prove every other in 0..slots.size { after.hold_at(other) } by { surplus_of_slot(before, other) }

  chains_stay_straight(before, after)

  next_can_open(links)
  prove every nth, branch in links.next_children() {
    ledger.estate_in(branch.slot) == books.estate(books.order.children(id)[nth])
  } by {
    estate_is_counted(ledger, branch.id)
  }
}

proof fn levels_of_booked(surpluses: Surpluses) {
  require surpluses.are_valid()
  claim every slot in 0..surpluses.size() {
    surpluses.levels.chain_of(slot) == 0 or surpluses.levels.position(slot) < surpluses.booked_count
  }
}

// Gives an account that's in no chain a new surplus.
spec fn Surpluses.with_amount(self, slot: Int, amount: Int) -> Surpluses {
  surplus = if 0 <= amount <= Int.max_value() { amount } else { 0 }
  slots = replaced(@levels.slots, slot, Account { ..@account(slot), surplus })
  Surpluses {
    ..self,
    levels: Levels { ..@levels, slots },
    amounts: replaced(@amounts, @account(slot).id, amount),
  }
}

proof fn new_amount_is_counted(
  links: Links,
  before: Surpluses,
  slot: Int,
  amount: Int,
  booked_count: u32,
) {
  spec after = Surpluses { ..before.with_amount(slot, amount), booked_count }

  require links.are_valid(),
    before.are_valid(),
    links.slots == before.levels.slots,
    before.amounts.size == links.order.size()
  require before.levels.chain_of(slot) == 0, 0 <= amount <= Int.max_value()
  require before.levels.position(slot) <= before.booked_count,
    booked_count == max(Int(before.booked_count), before.levels.position(slot) + 1)

  claim after.are_valid()

  links_of_slot(links, slot)
  orders.of_task(links.order, links.account(slot).id)
  levels_of_booked(before)
  levels_are_kept(before.levels, after.levels, before.booked_count)
  prove every other in 0..after.size() { after.hold_at(other) } by {
    surplus_of_slot(before, other)
    links_of_slot(links, other)
    if links.account(other).position != nowhere {
      orders.of_task(links.order, links.account(other).id)
    }

    unfold after.hold_at(other)
  }

  chains_stay_straight(before, after)
}

// The account is the newest that's booked, and isn't in a chain.
spec fn Surpluses.can_join(self, slot: Int) -> Bool {
  @levels.position(slot) == @booked_count - 1
    and @levels.chain_of(slot) == 0
    and @levels.lead_to_child(slot)
}

proof fn booking_is_counted(ledger: Ledger) {
  spec before = ledger.surpluses(ledger.books)
  spec surplus = max(0, -ledger.shortfall)

  require ledger.is_valid(), ledger.upcoming != vacant

  claim ledger.booked_count < ledger.books.order.size() <= 1 << 31
  claim ledger.account_in(ledger.upcoming).id == ledger.books.order.id_at(ledger.booked_count)
  claim if surplus <= Int.max_value() and ledger.booked_count < 1 << 31 {
    after = Surpluses {
      ..before.with_amount(ledger.upcoming, surplus),
      booked_count: ledger.booked_count + 1,
    }

    after.are_valid() and after.can_join(ledger.upcoming)
  }

  links = ledger.links(ledger.booked_count + 1)
  id = links.order.id_at(ledger.booked_count)
  orders.of_position(links.order, ledger.booked_count)
  links_of_task(links, id)
  surplus_of_slot(before, ledger.upcoming)
  if surplus <= Int.max_value() {
    new_amount_is_counted(links, before, ledger.upcoming, surplus, ledger.booked_count + 1)
  }
}

proof fn heaviest_is_top(surpluses: Surpluses, slot: Int) {
  spec levels = surpluses.levels
  spec below = levels.account(slot).below
  spec chain = levels.chain_of(below)

  require surpluses.are_valid(), surpluses.can_join(slot)

  claim if chain != 0 {
    surpluses.top_of(below) == below
      and levels.level(below) == chain_in(surpluses.chains, chain).surplus
  }

  claim every other in 0..surpluses.size() {
    if levels.share_chain(other, below) { levels.position(other) <= levels.position(below) }
  }
}

proof fn starting_is_counted(before: Surpluses, after: Surpluses, slot: u32) {
  spec chain = after.levels.chain_of(slot)
  spec surplus = before.account(slot).surplus

  require before.are_valid(), before.can_join(slot), after.levels.are_topped(before.levels, slot)
  require after.amounts == before.amounts, after.booked_count == before.booked_count
  require after.account(slot).below == vacant,
    after.account(slot).surplus == surplus,
    after.levels.level(slot) == surplus
  require if before.free.is_empty() {
    after.free.is_empty()
      and chain == before.chains.size
      and after.chains == before.chains + [Chain { surplus, top: slot }]
  } else {
    after.free + [chain] == before.free
      and after.chains == replaced(before.chains, chain, Chain { surplus, top: slot })
  }

  claim after.are_valid()

  prove every at, free in after.free {
    free == before.free[at] and free != before.free[after.free.size]
  }

  prove every other in 0..before.size() { before.levels.chain_of(other) != chain } by {
    surplus_of_slot(before, other)
  }

  topping_is_level(before.levels, after.levels, slot)
  prove every other in 0..after.size() { after.hold_at(other) } by {
    surplus_of_slot(before, other)
    unfold after.hold_at(other)
  }

  prove every low in 0..after.size() {
    every high in 0..after.size() { after.hold_between(low, high) }
  } by {
    surpluses_of_pair(before, low, high)
    unfold after.hold_between(low, high)
  }

  unfold after.hold_for_all()
}

proof fn joining_is_counted(before: Surpluses, topped: Levels, after: Surpluses, slot: u32) {
  spec below = before.account(slot).below
  spec chain = before.levels.chain_of(below)
  spec surplus = before.account(slot).surplus
  spec counted = before.levels.level(below)

  require before.are_valid(),
    before.can_join(slot),
    topped.are_topped(before.levels, slot),
    topped.are_valid()
  require topped.chain_of(slot) == chain, topped.level(slot) == max(surplus, counted)
  require if counted > surplus {
    after.levels.are_lowered(topped, slot, counted - surplus)
  } else {
    after.levels == topped
  }

  require after == Surpluses {
    ..before,
    levels: after.levels,
    chains: replaced(before.chains, chain, Chain { surplus, top: slot }),
  }

  claim after.are_valid()

  heaviest_is_top(before, slot)
  surplus_of_slot(before, slot)
  surplus_of_slot(before, below)
  prove every other in 0..after.size() {
    level = before.levels.level(other)
    after.account(other).links() == before.account(other).links()
      and after.levels.chain_of(other) == topped.chain_of(other)
      and after.levels.level(other)
        == if other == slot {
          surplus
        } else if before.levels.chain_of(other) == chain {
          min(level, surplus)
        } else {
          level
        }
  } by {
    levels_of_pair(before.levels, other, below)
  }

  prove every other in 0..after.size() { after.hold_at(other) } by {
    surplus_of_slot(before, other)
  }

  prove every low in 0..after.size() {
    every high in 0..after.size() { after.hold_between(low, high) }
  } by {
    surpluses_of_pair(before, low, high)
    surplus_of_slot(before, low)
  }
}

// A task whose children have all finished is the lowest in its chain.
proof fn nothing_is_under(ledger: Ledger, slot: Int, low: Int) {
  spec levels = ledger.levels()

  require ledger.is_valid(),
    ledger.books.is_open(ledger.id_in(slot)),
    ledger.books.unfinished_children(ledger.id_in(slot)) == 0
  decreases nowhere - levels.position(low)

  claim not levels.is_under(low, slot)

  if not levels.is_under(low, slot) { return }
  links = ledger.links(ledger.booked_count + 1)
  Account { id, parent, .. } = levels.account(low)
  surpluses_of_pair(ledger.surpluses(ledger.books), low, slot)
  nothing_is_under(ledger, slot, parent)
  levels_of_pair(levels, parent, slot)
  links_of_slot(links, low)
  links_of_task(links, id)
  links_of_task(links, links.order.parent(id))
  orders.of_task(links.order, id)
  bookkeeping.of_family(ledger.books, ledger.id_in(slot))
}

proof fn finishing_is_counted(ledger: Ledger, slot: Int) {
  spec id = ledger.id_in(slot)
  spec links = ledger.links(ledger.booked_count + 1)
  spec before = ledger.surpluses(ledger.books)
  spec chain = before.levels.chain_of(slot)
  spec after = Surpluses {
    ..before,
    levels: Levels { ..before.levels, slots: links.after_finishing(slot).slots },
    free: if chain != 0 and before.top_of(slot) == slot {
      before.free + [chain]
    } else {
      before.free
    },
  }

  require ledger.is_valid(), ledger.books.is_open(id), ledger.books.unfinished_children(id) == 0

  claim after.are_valid()
  claim if ledger.booked_count < links.order.size() {
    after.levels.lead_to_child(ledger.upcoming)
  } by {
    orders.of_position(links.order, ledger.booked_count)
    links_of_task(links, links.order.id_at(ledger.booked_count))
  }

  prove ledger.books.surplus(id) == 0 by { bookkeeping.finishing_balances(ledger.books, id) }
  surplus_of_slot(before, slot)
  levels_of_slot(before.levels, slot)
  levels_of_booked(before)
  levels_are_kept(before.levels, after.levels, before.booked_count)
  prove every other in 0..after.size() { after.hold_at(other) } by {
    surplus_of_slot(before, other)
    nothing_is_under(ledger, slot, other)
    unfold after.hold_at(other)
  }

  chains_stay_straight(before, after)
}

// These are parts of one ledger, and its books as some bytes pass up the tree.
spec fn agree(links: Links, surpluses: Surpluses, books: Books) -> Bool {
  links.are_valid()
    and surpluses.are_valid()
    and books.are_balanced()
    and links.slots == surpluses.levels.slots
    and links.order == books.order
    and links.finished == books.finished
    and surpluses.booked_count == books.booked_count
    and links.opened == books.booked_count + 1
}

proof fn heir_is_open(links: Links, surpluses: Surpluses, books: Books) {
  spec slot = links.slot_of(books.heir)
  spec chain = surpluses.levels.chain_of(slot)

  require agree(links, surpluses, books), links.account(slot).position < books.booked_count

  claim books.is_open(books.heir), links.account(slot).id == books.heir
  claim links.account(slot).parent == links.slot_of(links.order.parent(books.heir))
  claim chain == 0 or 0 <= surpluses.levels.level(slot) <= chain_in(surpluses.chains, chain).surplus
  claim if books.booked_count < links.order.size() {
    upcoming = links.slot_of(links.order.id_at(books.booked_count))
    upcoming != slot and surpluses.levels.chain_of(upcoming) == 0
  } by {
    links_of_task(links, links.order.id_at(books.booked_count))
    surplus_of_slot(surpluses, links.slot_of(links.order.id_at(books.booked_count)))
  }

  links_of_task(links, books.heir)
  surplus_of_slot(surpluses, slot)
  surplus_of_slot(surpluses, surpluses.top_of(slot))
  levels_of_slot(surpluses.levels, slot)
  levels_of_pair(surpluses.levels, slot, surpluses.top_of(slot))
}

proof fn passing_is_counted(links: Links, before: Surpluses, books: Books) {
  spec slot = links.slot_of(books.heir)
  spec left = books.surplus(books.heir) - min(books.freed, books.surplus(books.heir))

  require agree(links, before, books), before.amounts == books.surpluses
  require links.account(slot).position < books.booked_count, links.account(slot).chain == vacant

  claim books.after_passing().continues(books), books.after_passing().are_above(books)
  claim links.account(slot).surplus == books.surplus(books.heir)
  claim before.with_amount(slot, left).are_valid()

  heir_is_open(links, before, books)
  surplus_of_slot(before, slot)
  bookkeeping.passing_continues(books)
  new_amount_is_counted(links, before, slot, left, before.booked_count)
}

// The books have this account's new amount, once some bytes have passed its chain from `slot` up.
spec fn Surpluses.is_passed(self, before: Books, after: Books, slot: Int, other: Int) -> Bool {
  opaque
  account = @account(other)
  amount = after.surplus(account.id)
  if account.position == nowhere { return true }
  if other != slot and not @levels.is_under(slot, other) {
    return amount == before.surplus(account.id)
  }

  @levels.level(other) - after.freed
    == if other == @top_of(slot) {
      amount
    } else {
      min(amount, @levels.level(account.parent) - after.freed)
    }
}

// Offering some bytes to each task up to a chain's top lets out as many as the first one's level.
proof fn chain_passes(links: Links, surpluses: Surpluses, books: Books) {
  spec levels = surpluses.levels
  spec slot = links.slot_of(books.heir)
  spec top = surpluses.account(surpluses.top_of(slot))
  spec after = books.after_passing_all(top.position)

  require agree(links, surpluses, books), levels.chain_of(slot) != 0
  require every id in 0..links.order.size() {
    links.order.position(id) < levels.position(slot)
      or books.surplus(id) == item(surpluses.amounts, id)
  }

  decreases nowhere - levels.position(slot)

  claim after.continues(books), after.are_above(books)
  claim after.freed == min(books.freed, levels.level(slot)), links.slot_of(after.heir) == top.parent
  claim every other in 0..surpluses.size() { surpluses.is_passed(books, after, slot, other) }

  parent = levels.account(slot).parent
  next = books.after_passing()
  surplus_of_slot(surpluses, slot)
  links_of_task(links, books.heir)
  orders.of_task(links.order, books.heir)
  bookkeeping.passing_continues(books)
  unfold books.after_passing_all(top.position)
  if slot == surpluses.top_of(slot) {
    prove every other in 0..surpluses.size() { surpluses.is_passed(books, after, slot, other) } by {
      links_of_slot(links, other)
      surplus_of_slot(surpluses, other)
    }

    return
  }

  chain_passes(links, surpluses, next)
  prove after == next.after_passing_all(top.position)
  prove every other in 0..surpluses.size() { surpluses.is_passed(books, after, slot, other) } by {
    links_of_slot(links, other)
    surpluses_of_pair(surpluses, slot, other)
    levels_of_pair(levels, parent, other)
    prove surpluses.is_passed(next, after, parent, other)
  }
}

proof fn passing_a_chain_is_counted(links: Links, before: Surpluses, books: Books, levels: Levels) {
  spec slot = links.slot_of(books.heir)
  spec taken = min(books.freed, before.levels.level(slot))
  spec top = before.account(before.top_of(slot))
  spec passed = books.after_passing_all(top.position)
  spec after = Surpluses {
    ..before,
    levels,
    chains: drained(before.chains, before.levels.chain_of(slot), taken),
    amounts: passed.surpluses,
  }

  require agree(links, before, books),
    before.amounts == books.surpluses,
    before.levels.chain_of(slot) != 0
  require levels.are_lowered(before.levels, slot, taken)

  claim passed.continues(books), passed.are_above(books)
  claim passed.freed == taken, links.slot_of(passed.heir) == top.parent
  claim after.are_valid()

  surplus_of_slot(before, slot)
  heir_is_open(links, before, books)
  chain_passes(links, before, books)
  prove every other in 0..after.size() { after.hold_at(other) } by {
    surplus_of_slot(before, other)
    surpluses_of_pair(before, other, slot)
    levels_of_pair(before.levels, other, slot)
    levels_of_pair(before.levels, before.account(other).parent, slot)
    prove before.is_passed(books, passed, slot, other)
    unfold before.is_passed(books, passed, slot, other)
    unfold after.hold_at(other)
  }

  chains_stay_straight(before, after)
}

proof fn walk_ends(links: Links, books: Books) {
  spec upcoming = links.order.id_at(books.booked_count)
  spec slot = links.slot_of(books.heir)
  spec after = books.after_releasing()

  require links.are_valid(), books.are_balanced(), not books.is_finished(books.heir)
  require links.order == books.order,
    links.finished == books.finished,
    links.opened == books.booked_count + 1
  require books.freed == 0 or links.account(slot).position >= books.booked_count

  claim books.settled() == after,
    after.are_balanced(),
    after.booked_bytes() == books.booked_bytes() - books.freed
  claim if books.booked_count < links.order.size() {
    after.inheritance(upcoming)
      == books.inheritance(upcoming) - if slot == 0 { 0 } else { books.freed }
  }

  links_of_task(links, books.heir)
  bookkeeping.releasing_balances(books)
}

proof fn nothing_is_inherited(ledger: Ledger) {
  spec books = ledger.books
  spec id = books.order.id_at(ledger.booked_count)

  require ledger.is_valid(), ledger.booked_count < books.order.size(), books.are_at_rest()

  claim ledger.booked_bytes == books.order.bytes_before(ledger.booked_count),
    ledger.shortfall == books.order.takes(id)

  prove every nth, child in books.order.children(id) { books.is_finished(child) } by {
    orders.of_child(books.order, id, nth)
  }

  bookkeeping.of_family(books, id)
  bookkeeping.only_tables_are_left(books)
}
