// Shows that a ledger's accounts and its stack of branches mirror the tree.
part of ledger

// What the proofs remember, besides the books. The levels are by slot (ledger_levels.stet).
spec data Notes { slots_by_id: List<u32>, levels: List<Int> = [] }

spec fn Notes.blank(order: Order) -> Notes { Notes { slots_by_id: order.tasks.map(_ => vacant) } }

spec fn account_in(slots: [Account], slot: Int) -> Account {
  if 0 <= slot < slots.size { slots[slot] } else { Account {} }
}

// The part of a ledger that says which task is which. Those before `opened` have had accounts.
spec data Links {
  order: Order,
  finished: List<Bool>,
  opened: Int,
  slots: List<Account>,
  free: List<Int>,
  branches: List<Branch>,
  slots_by_id: List<u32>,
}

spec fn Ledger.links(self, opened: Int) -> Links {
  Links {
    order: @books.order,
    finished: @books.finished,
    opened,
    slots: @accounts.slots,
    free: @accounts.free,
    branches: @branches,
    slots_by_id: @notes.slots_by_id,
  }
}

spec fn Ledger.follows_plan(self) -> Bool {
  @books.are_balanced() and @books.order == @plan.layout and @books.booked_count == @booked_count
}

spec fn Ledger.is_linked(self) -> Bool {
  @follows_plan()
    and @links(@booked_count + 1).are_valid()
    and @upcoming
      == if @booked_count == @books.order.size() {
        0
      } else {
        @slot_of(@books.order.id_at(@booked_count))
      }
}

spec fn Links.slot_of(self, id: Int) -> Int { item(@slots_by_id, id) }

spec fn Links.account(self, slot: Int) -> Account { account_in(@slots, slot) }

spec fn Links.are_valid(self) -> Bool {
  opaque
  @are_framed()
    and @has_free_slots()
    and (every id in 0..@order.size() { @lead_to_task(id) })
    and (every slot in 0..@slots.size { @describe(slot) })
    and every at in 1..@branches.size { @lead_to_branch(at) }
}

spec fn Links.are_framed(self) -> Bool {
  @order.is_valid()
    and @slots_by_id.size == @order.size()
    and @finished.size == @order.size()
    and 0 <= @opened
    and is_stack(@order, @branches, min(@opened, @order.size()))
    and @branches.size >= 1
    and @slots.size >= 1
    and @slots[0].position == nowhere
    and @slots[0].frees == 0
}

spec fn Links.has_free_slots(self) -> Bool {
  opaque
  are_free_slots(@free, @slots.size) and every slot in @free { @account(slot).position == nowhere }
}

spec fn Links.lead_to_task(self, id: Int) -> Bool {
  opaque
  account = @account(@slot_of(id))
  if @order.position(id) >= @opened { return @slot_of(id) == 0 and not is_set(@finished, id) }
  if is_set(@finished, id) {
    @slot_of(id) == 0
  } else {
    account.position != nowhere and account.id == id
  }
}

spec fn Links.describe(self, slot: Int) -> Bool {
  opaque
  @account(slot).position == nowhere or @describe_open(slot)
}

spec fn Links.describe_open(self, slot: Int) -> Bool {
  account = @account(slot)
  @slot_of(account.id) == slot
    and account.is_of(@order, @finished, account.id)
    and account.parent == @slot_of(@order.parent(account.id))
    and if account.parent != vacant {
      account.branch == 0
    } else {
      1 <= account.branch < @branches.size and @branches[account.branch].slot == slot
    }
}

spec fn Links.lead_to_branch(self, at: Int) -> Bool {
  opaque
  branch = @branches.get(at) else return false
  branch.slot == @slot_of(branch.id)
    and (branch.slot == vacant or @account(branch.slot).branch == at)
}

pub spec fn Account.is_of(self, order: Order, finished: [Bool], id: Int) -> Bool {
  children = order.children(id)
  order.has(id)
    and @id == id
    and @position == order.position(id)
    and @child_count == children.size
    and @takes == order.takes(id)
    and @frees == order.frees(id)
    and @unfinished_children == count_unset(finished, children)
    and @outer_children.0 == item(children, 0)
    and @outer_children.1 == item(children, children.size - 1)
}

// The position that follows a branch on the stack.
spec fn end_of(order: Order, branches: [Branch], at: Int) -> Int {
  if 1 <= at < branches.size { order.position(branches[at].id) + 1 } else { 0 }
}

// The branches follow one another, and have all of the tasks before `end`.
spec fn is_stack(order: Order, branches: [Branch], end: Int) -> Bool {
  opaque
  branches.size >= 1
    and end_of(order, branches, branches.size - 1) == end
    and every at in 0..branches.size { is_stacked(order, branches, at) }
}

spec fn is_stacked(order: Order, branches: [Branch], at: Int) -> Bool {
  branch = branches.get(at) else return false
  branch.tables == order.bytes_before(end_of(order, branches, at))
    and (at == 0
      or (order.has(branch.id) and order.start(branch.id) == end_of(order, branches, at - 1)))
}

proof fn last_children_are_on_top(order: Order, branches: [Branch], id: Int, count: Int) {
  spec children = order.children(id)
  spec first = branches.size - children.size

  require order.is_valid(),
    order.has(id),
    is_stack(order, branches, order.position(id)),
    0 <= count <= children.size
  decreases children.size - count

  claim first + count >= 1,
    end_of(order, branches, first + count - 1) == order.after_children(id, count)
  claim every at in max(0, first + count)..branches.size { branches[at].id == children[at - first] }

  if count == children.size { return }
  last_children_are_on_top(order, branches, id, count + 1)
  orders.of_child(order, id, count)
}

proof fn children_are_on_top(order: Order, branches: [Branch], position: Int) {
  spec id = order.id_at(position)
  spec children = order.children(id)
  spec first = branches.size - children.size

  require order.is_valid(), 0 <= position < order.size(), is_stack(order, branches, position)

  claim order.has(id), order.position(id) == position
  claim first >= 1
    and end_of(order, branches, first - 1) == order.start(id)
    and (every at in first..branches.size { branches[at].id == children[at - first] })
    and branches[branches.size - 1].tables == order.bytes_before(position)
    and branches[first - 1].tables + orders.outputs(order.tasks, children)
      == order.bytes_before(position)
    and branches[first - 1].tables + order.output(id) == order.bytes_before(position + 1)

  last_children_are_on_top(order, branches, id, 0)
  orders.tables_are_left(order, id, children.size)
}

// The task at a position has taken the place of its children.
spec fn is_next_stack(order: Order, before: [Branch], after: [Branch], position: Int) -> Bool {
  first = before.size - order.children(order.id_at(position)).size
  first >= 1
    and after.size == first + 1
    and (every at in 0..first { after[at] == before[at] })
    and after[first].id == order.id_at(position)
    and after[first].tables == order.bytes_before(position + 1)
}

proof fn stack_advances(order: Order, before: [Branch], after: [Branch], position: Int) {
  require order.is_valid(), 0 <= position < order.size(), is_stack(order, before, position)
  require is_next_stack(order, before, after, position)
  claim is_stack(order, after, position + 1)

  children_are_on_top(order, before, position)
}

proof fn stack_is_kept(order: Order, before: [Branch], after: [Branch], end: Int) {
  require is_stack(order, before, end), after.size == before.size
  require every at, branch in after {
    branch.id == before[at].id and branch.tables == before[at].tables
  }

  claim is_stack(order, after, end),
    after.size >= 1 and after[after.size - 1].tables == order.bytes_before(end)
}

proof fn links_of_slot(links: Links, slot: Int) {
  require links.are_valid()
  claim links.are_framed(), links.account(slot).position == nowhere or links.describe_open(slot)
}

proof fn links_of_task(links: Links, id: Int) {
  spec slot = links.slot_of(id)

  require links.are_valid()

  claim links.are_framed()
  claim if is_set(links.finished, id) { links.order.position(id) < links.opened }
  claim (slot != 0)
    == (links.order.has(id)
      and links.order.position(id) < links.opened
      and not is_set(links.finished, id))
  claim if slot != 0 {
    links.account(slot).position != nowhere
      and links.account(slot).id == id
      and links.describe_open(slot)
  }
}

proof fn links_of_branch(links: Links, at: Int) {
  spec branch = links.branches[at]

  require links.are_valid(), 1 <= at < links.branches.size

  claim branch.slot == links.slot_of(branch.id),
    branch.slot == vacant or links.account(branch.slot).branch == at
}

spec fn Account.links(self) -> Account {
  Account { ..self, surplus: 0, chain: vacant, below: vacant }
}

spec fn have_same_links(before: [Account], after: [Account]) -> Bool {
  after.size == before.size
    and every slot in 0..after.size { after[slot].links() == before[slot].links() }
}

// Only the amounts and the chains differ.
spec fn Ledger.has_links_of(self, before: Ledger) -> Bool {
  have_same_links(before.accounts.slots, @accounts.slots)
    and @accounts.free == before.accounts.free
    and identical(@plan, before.plan)
    and @books == before.books
    and @notes.slots_by_id == before.notes.slots_by_id
    and @booked_count == before.booked_count
    and @upcoming == before.upcoming
    and @branches == before.branches
}

proof fn links_are_kept(before: Links, slots: [Account]) {
  spec after = Links { ..before, slots }

  require before.are_valid(), have_same_links(before.slots, slots)

  claim after.are_valid()
}

proof fn rest_is_linked(links: Links) {
  spec order = links.order

  require order.is_valid(),
    0 <= links.opened <= order.size(),
    links.finished == Books.at_rest(order, links.opened).finished
  require links.slots_by_id == Notes.blank(order).slots_by_id
  require is_stack(order, links.branches, links.opened)
    or (links.opened == 0 and links.branches == [Branch {}])
  require every at in 1..links.branches.size { links.branches[at].slot == vacant }
  require are_free_slots(links.free, links.slots.size), links.slots[0].frees == 0
  require every account in links.slots { account.position == nowhere }

  claim links.are_valid()
}

proof fn only_upcoming_is_open(ledger: Ledger) {
  spec order = ledger.books.order
  spec slots = ledger.accounts.slots

  require ledger.is_linked(), ledger.booked_count < order.size(), ledger.books.are_at_rest()

  claim is_stack(order, ledger.branches, ledger.booked_count + 1)
  claim every at in 1..ledger.branches.size - 1 { ledger.branches[at].slot == vacant }
  claim every slot, account in slots { (account.position != nowhere) == (slot == ledger.upcoming) }
  claim are_free_slots(ledger.accounts.free + [ledger.upcoming], slots.size),
    account_in(slots, 0).frees == 0
  claim account_in(slots, ledger.upcoming)
    .is_of(order, ledger.books.finished, order.id_at(ledger.booked_count))

  links = ledger.links(ledger.booked_count + 1)
  id = order.id_at(ledger.booked_count)
  orders.of_position(order, ledger.booked_count)
  links_of_task(links, id)
  prove every slot, account in slots {
    (account.position != nowhere) == (slot == ledger.upcoming)
  } by {
    links_of_slot(links, slot)
    links_of_task(links, account.id)
    if order.has(account.id) { orders.of_task(order, account.id) }
  }

  top = ledger.branches.size - 1

  links_of_branch(links, top)
  prove every at in 1..top { ledger.branches[at].slot == vacant } by {
    links_of_task(links, ledger.branches[at].id)
  }
}

spec fn Links.after_finishing(self, slot: Int) -> Links {
  account = @account(slot)
  slots = replaced(@slots, slot, Account { ..account, position: nowhere })
  parent = account_in(slots, account.parent)
  left = max(0, parent.unfinished_children - Int(account.parent != vacant))
  branch = @branches.get(account.branch) else Branch {}
  Links {
    ..self,
    finished: replaced(@finished, account.id, true),
    slots: replaced(slots, account.parent, Account { ..parent, unfinished_children: u32(left) }),
    free: @free + [slot],
    branches: replaced(@branches, account.branch, Branch { ..branch, slot: vacant }),
    slots_by_id: replaced(@slots_by_id, account.id, vacant),
  }
}

proof fn finishing_is_linked(ledger: Ledger, slot: Int) {
  spec before = ledger.links(ledger.booked_count + 1)
  spec after = before.after_finishing(slot)
  spec id = ledger.id_in(slot)
  spec books = ledger.books

  require ledger.is_linked(), books.is_open(id), books.unfinished_children(id) == 0

  claim after.are_valid()

  order = books.order
  links_of_slot(before, slot)
  orders.of_task(order, id)
  links_of_task(before, order.parent(id))
  bookkeeping.of_family(books, id)
  stack_is_kept(order, before.branches, after.branches, min(before.opened, order.size()))
  prove after.has_free_slots() by {
    prove before.has_free_slots() by { unfold before.are_valid() }
    unfold before.has_free_slots()
    unfold after.has_free_slots()
  }

  prove every other in 0..order.size() { after.lead_to_task(other) } by {
    links_of_task(before, other)
    unfold after.lead_to_task(other)
  }

  prove every other in 0..after.slots.size { after.describe(other) } by {
    links_of_slot(before, other)
    if before.account(other).position != nowhere {
      orders.of_task(order, before.account(other).id)
      bookkeeping.one_child_fewer(order, books.finished, id, before.account(other).id)
    }

    unfold after.describe(other)
  }

  prove every at in 1..after.branches.size { after.lead_to_branch(at) } by {
    links_of_branch(before, at)
    unfold after.lead_to_branch(at)
  }

  unfold after.are_valid()
}

spec fn adopted(account: Account, slot: Int, children: [Branch], parent: u32) -> Account {
  if children.any(branch => branch.slot == slot) {
    Account { ..account, parent, branch: 0 }
  } else {
    account
  }
}

spec fn are_adopted(before: [Account], after: [Account], children: [Branch], parent: u32) -> Bool {
  after.size == before.size and every slot in 0..after.size {
    slot == parent or after[slot] == adopted(before[slot], slot, children, parent)
  }
}

// The account has taken note of the branches from `first` on.
spec fn is_parent(before: Account, after: Account, branches: [Branch], first: Int) -> Bool {
  require 1 <= first < branches.size

  last = branches[branches.size - 1]
  after.unfinished_children == branches[first..].count(branch => branch.slot != vacant)
    and (after.below == vacant or branches[first..].any(branch => branch.slot == after.below))
    and after.frees == before.frees + last.tables - branches[first - 1].tables
    and after == Account {
      ..before,
      outer_children: (branches[first].id, last.id),
      unfinished_children: after.unfinished_children,
      frees: after.frees,
      weight: after.weight,
      below: after.below,
    }
}

// The branches of the children of the task that's opened next.
spec fn Links.next_children(self) -> List<Branch> {
  @branches[max(0, @branches.size - @order.children(@order.id_at(@opened)).size)..]
}

proof fn next_can_open(links: Links) {
  spec order = links.order
  spec id = order.id_at(links.opened)
  spec children = order.children(id)
  spec branches = links.next_children()

  require links.are_valid(), links.opened < order.size()

  claim links.are_framed(), are_free_slots(links.free, links.slots.size)
  claim every slot in links.free { links.account(slot).position == nowhere }
  claim branches.size == children.size and every nth, branch in branches {
    branch.id == children[nth]
      and branch.slot == links.slot_of(branch.id)
      and order.parent(branch.id) == id
      and (branch.slot == vacant or links.account(branch.slot).position != nowhere)
  }

  claim branches.count(branch => branch.slot != vacant) == count_unset(links.finished, children)

  children_are_on_top(order, links.branches, links.opened)
  prove every nth, branch in branches {
    branch.id == children[nth]
      and branch.slot == links.slot_of(branch.id)
      and order.parent(branch.id) == id
      and (branch.slot == vacant or links.account(branch.slot).position != nowhere)
      and (branch.slot == vacant) == is_set(links.finished, children[nth])
  } by {
    links_of_branch(links, links.branches.size - children.size + nth)
    orders.of_child(order, id, nth)
    links_of_task(links, children[nth])
  }
}

// An account has been opened in a slot that was free, and has adopted its children.
spec fn Links.open_into(self, slots: [Account], slot: u32) -> Bool {
  0 < slot < slots.size
    and @account(slot).position == nowhere
    and slots.size == max(@slots.size, slot + 1)
    and slot <= @slots.size
    and every other in 0..@slots.size {
      other == slot or slots[other] == adopted(@slots[other], other, @next_children(), slot)
    }
}

proof fn only_children_are_adopted(links: Links, slot: Int) {
  spec order = links.order
  spec id = order.id_at(links.opened)
  spec account = links.account(slot)
  spec is_child = order.parent(account.id) == id

  require links.are_valid(), links.opened < order.size(), account.position != nowhere

  claim links.next_children().any(branch => branch.slot == slot) == is_child
  claim (account.branch >= links.branches.size - order.children(id).size) == is_child

  links_of_slot(links, slot)
  next_can_open(links)
  children_are_on_top(order, links.branches, links.opened)
  orders.of_task(order, account.id)
  first = links.branches.size - order.children(id).size

  if links.next_children().find_where(branch => branch.slot == slot) is some(nth) {
    links_of_branch(links, first + nth)
    links_of_task(links, links.next_children()[nth].id)
  }
}

proof fn opening_is_linked(before: Links, after: Links, slot: u32) {
  spec order = before.order
  spec id = order.id_at(before.opened)
  spec first = after.branches.size - 1

  require before.are_valid(), before.opened < order.size(), before.open_into(after.slots, slot)
  require after.order == order, after.finished == before.finished, after.opened == before.opened + 1
  require after.slots_by_id == replaced(before.slots_by_id, id, slot)
  require after.free + [Int(slot)] == before.free or after.free.is_empty()
  require is_next_stack(order, before.branches, after.branches, before.opened),
    after.branches[first].slot == slot
  require after.account(slot).is_of(order, before.finished, id)
  require after.account(slot).parent == vacant, after.account(slot).branch == first

  claim after.are_valid(), before.slot_of(id) == 0

  links_of_task(before, id)
  orders.of_position(order, before.opened)
  orders.of_task(order, id)
  links_of_task(before, order.parent(id))
  stack_advances(order, before.branches, after.branches, before.opened)

  prove every other in 0..order.size() { after.lead_to_task(other) }

  prove every other in 0..after.slots.size { after.describe(other) } by {
    if before.account(other).position != nowhere { only_children_are_adopted(before, other) }
  }

  prove every at in 1..after.branches.size { after.lead_to_branch(at) } by {
    if at < first {
      links_of_task(before, before.branches[at].id)
      branches_are_earlier(order, before.branches, before.opened, at)
      if before.branches[at].slot != vacant {
        only_children_are_adopted(before, before.branches[at].slot)
      }
    }
  }
}

proof fn branches_are_earlier(order: Order, branches: [Branch], end: Int, at: Int) {
  require order.is_valid(), is_stack(order, branches, end), 0 <= at < branches.size
  decreases branches.size - at
  claim end_of(order, branches, at) <= end

  if at == branches.size - 1 { return }
  branches_are_earlier(order, branches, end, at + 1)
}

proof fn last_is_linked(before: Links) {
  spec after = Links { ..before, opened: before.opened + 1 }

  require before.are_valid(), before.opened == before.order.size()

  claim after.are_valid()

  prove every id in 0..after.order.size() { after.lead_to_task(id) } by {
    orders.of_task(before.order, id)
  }
}

// This is what other modules rely on.
pub proof fn of_task(ledger: Ledger, id: Int) {
  spec books = ledger.books
  spec slot = ledger.slot_of(id)

  require ledger.is_valid()

  claim (slot != 0)
    == (books.order.has(id)
      and books.order.position(id) <= books.booked_count
      and not books.is_finished(id))
  claim 0 <= slot <= nowhere
  claim if slot != 0 {
    ledger.id_in(slot) == id and ledger.account_in(slot).is_of(books.order, books.finished, id)
  }

  links_of_task(ledger.links(ledger.booked_count + 1), id)
}
