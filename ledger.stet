// Books memory for tasks in the plan's order, and passes finished tasks' bookings up the tree.
//
// A task's *footprint* is its children's tables, its scratch and its own table. A finished branch
// holds its table. An unfinished one holds its top task's footprint, or the total that its
// children's branches hold if that's more. So whatever is booked can finish without asking for
// more. When it has, just the tables of a sequential run are left, and the next booking fits in any
// ceiling that such a run does. This is the rule of Aupy, Brasseur and Marchal ("Dynamic
// memory-aware task-tree scheduling", 2017).
//
// Only the booked tasks that haven't finished have accounts, along with the *upcoming* task, which
// is the next to be booked. Those are usually few enough to stay in the processor's cache.
//
// A task's *surplus* is what its children's branches hold beyond its footprint. Bytes that are
// freed under a task pass it only by using up its surplus, and it keeps the rest.
//
// Offering freed bytes to each ancestor in turn would be quadratic in a deep tree. So a task with
// many unfinished descendants joins a *chain*, and continues that of its heaviest child. A path to
// the root then meets at most log2(n) + 1 chains. In a chain, a task's surplus is only what neither
// it nor a higher task will need, and isn't already counted lower down. Bytes that are freed just
// under a task can leave the chain only by using up surplus at that task or below it, nearest
// first. Surplus never comes back, so searches skip the tasks that have run out, as in a
// union-find.
part proofs/ledger_links, proofs/ledger_levels, proofs/ledger_chains

import ./books as bookkeeping { Books, count_unset, is_set, replaced }
import ./order as orders { Order, item }
import ./plan { Plan }
import ./pool { Pool, are_free_slots, vacant }

// Comes after every position.
const nowhere: u32 = 0xffff_ffff

// A task joins a chain if its weight is more than this.
const usual_chain_weight: u32 = 32

// `parent`, `below` and `chain` are slots in their pools, and are `vacant` if there's none.
pub type Account {
  pub readonly position: u32 = nowhere,
  pub readonly id: u32 = 0,
  pub readonly child_count: u32 = 0,
  // The ids of its first and last children in the order, if it has any.
  pub readonly outer_children: (u32, u32) = (0, 0),
  pub readonly unfinished_children: u32 = 0,
  // The bytes of its scratch and its own table.
  pub readonly takes: Int = 0,
  // The bytes of its scratch and its children's tables.
  pub readonly frees: Int = 0,
  surplus: Int = 0,
  parent: u32 = vacant,
  // Its index in `branches`, or 0 once its parent has an account.
  branch: u32 = 0,
  // One more than the weights of the children that hadn't finished when its account was opened.
  weight: u32 = 0,
  chain: u32 = vacant,
  // A lower account in the chain, with no surplus in between. It starts as the heaviest child's. If
  // the slot's position isn't an earlier one, that task has finished, and so have all below it.
  below: u32 = vacant,
}
  claim @surplus >= 0

type Chain { surplus: Int = 0, top: u32 = vacant }
  claim @surplus >= 0

// A task that has had an account, while its parent hasn't.
type Branch {
  // The bytes in its table and those of all earlier branches.
  tables: Int = 0,
  id: u32 = 0,
  // This is vacant once it has finished.
  slot: u32 = vacant,
}

pub data Skipped { peak_bytes: Int, leaf_count: Int }

pub type Ledger {
  pub readonly plan: Plan,
  pub readonly booked_bytes: Int = 0,
  // The tasks before this position have been booked.
  pub readonly booked_count: u32 = 0,
  pub readonly upcoming: u32 = vacant,
  // The upcoming task's footprint, less what its children's branches hold.
  shortfall: Int = 0,
  accounts: Pool<Account>,
  chains: Pool<Chain>,
  // A stack, on which a task's children are the last few when its turn comes. The first is a blank.
  branches: List<Branch>,
  chain_weight: u32,
  // What the plain rule would have booked.
  pub readonly books: ProofOnly<Books>,
  notes: ProofOnly<Notes>,
}
  claim every pub method { @is_valid() }

// The accounts agree with the books.
pub spec fn Ledger.is_valid(self) -> Bool { @is_linked() and @is_counted() and @books.freed == 0 }

// The slot of a task's account, which is vacant if it has none.
pub spec fn Ledger.slot_of(self, id: Int) -> Int { item(@notes.slots_by_id, id) }

pub spec fn Ledger.account_in(self, slot: Int) -> Account { account_in(@accounts.slots, slot) }

// The id of the task that has the account in a slot, or else -1.
pub spec fn Ledger.id_in(self, slot: Int) -> Int {
  account = @account_in(slot)
  if account.position == nowhere { -1 } else { Int(account.id) }
}

pub fn Ledger.new(plan: Plan, chain_weight: u32 = usual_chain_weight) -> Ledger {
  claim result.is_valid(), result.books == Books.at_rest(plan.layout, 0)

  proof orders.of_need(plan.layout, plan.needed_bytes, 0)
  var ledger = Ledger {
    plan,
    accounts: Pool(Account {}),
    chains: Pool(Chain {}),
    branches: [Branch {}],
    chain_weight,
    books: proof_only(Books.at_rest(plan.layout, 0)),
    notes: proof_only(Notes.blank(plan.layout)),
  }

  proof bookkeeping.rest_balances(plan.layout, 0)
  proof rest_is_counted(ledger.surpluses(ledger.books))
  ledger.open_upcoming()
  ledger
}

pub inline fn Ledger.account(self, slot: u32) -> read Account { @accounts.slots[slot] }

pub inline fn Ledger.is_booked(self, slot: u32) -> Bool { @account(slot).position < @booked_count }

// Books the upcoming task, and returns its account's slot. Returns none, and changes nothing, if
// the booked bytes wouldn't then fit `limit`.
pub inline fn Ledger.book_next(edit self, limit: Int) -> u32? {
  require @upcoming != vacant
  proved require @is_valid(), limit >= @plan.needed_bytes
  claim if result is some(slot) {
    slot == old @upcoming and @books == (old @books).after_booking()
  }

  claim every id in 0..@books.order.size() {
    (old self).slot_of(id) == vacant or @slot_of(id) == (old self).slot_of(id)
  }

  claim if result is none { identical(self, old self) } else { @booked_bytes <= limit }

  // Once every booked task has finished, the next one fits.
  claim if (old @books).are_at_rest() { result is not none }

  proof if @books.are_at_rest() { nothing_is_inherited(self) }

  missing = max(0, @shortfall)
  if missing > limit - @booked_bytes { return none }

  slot = @upcoming
  spec before = @links(@booked_count + 1)
  proof booking_is_counted(self)
  proof bookkeeping.booking_balances(@books)
  @books = proof_only(@books.after_booking())
  @booked_bytes += missing
  @booked_count += 1
  @accounts.slots[slot].surplus = missing - @shortfall
  if @account(slot).weight > @chain_weight { @join_chain(slot) }
  proof links_are_kept(before, @accounts.slots)
  @open_upcoming()
  slot
}

// Frees a finished task's scratch and its children's tables. Its booked ancestors keep as much of
// that as they'll need. Returns its parent's slot, if that task is now ready.
pub inline fn Ledger.finish(edit self, slot: u32) -> u32? {
  spec id = (old self).id_in(slot)
  spec above = (old @books).order.parent(id)

  proved require @is_valid(), @books.is_open(id), @books.unfinished_children(id) == 0
  claim @books == (old @books).after_finishing(id).settled(), @booked_bytes <= old @booked_bytes
  claim every other in 0..@books.order.size() {
    other == id or @slot_of(other) == (old self).slot_of(other)
  }

  claim (result is not none)
    == (@slot_of(above) != vacant and @books.unfinished_children(above) == 0)
  claim if result is some(ready) { ready == @slot_of(above) }

  spec before = @links(@booked_count + 1)
  proof {
    finishing_is_linked(self, slot)
    finishing_is_counted(self, slot)
    links_of_slot(before, slot)
    links_of_task(before.after_finishing(slot), above)
    orders.of_task(@books.order, id)
    bookkeeping.of_task(@books, id)
    bookkeeping.finishing_balances(@books, id)
    bookkeeping.settling_balances(@books.after_finishing(id))
  }

  Account { frees, parent, branch, chain, .. } = @account(slot)
  if chain != vacant and @chains.slots[chain].top == slot { @chains.remove(chain) }
  @branches[branch].slot = vacant
  @accounts.slots[slot].position = nowhere
  @accounts.remove(slot)

  edit unfinished = @accounts.slots[parent].unfinished_children
  unfinished -= u32(parent != vacant)
  is_ready = (unfinished == 0) & (parent != vacant)
  @books = proof_only(@books.after_finishing(id))
  @notes = proof_only(Notes { ..@notes, slots_by_id: replaced(@notes.slots_by_id, id, vacant) })
  prove @links(@booked_count + 1) == before.after_finishing(slot)

  @pass_up(frees, parent)
  if is_ready { parent } else { none }
}

// Offers some freed bytes to a task and then to its ancestors, and releases what's left.
inline fn Ledger.pass_up(edit self, bytes: Int, first: u32) {
  proved require @is_linked(), @is_counted(), not @books.is_finished(@books.heir)
  proved require bytes == @books.freed, first == @slot_of(@books.heir)
  claim @is_valid(), @books == (old @books).settled(), @notes.slots_by_id == old @notes.slots_by_id

  var freed = bytes, heir = first
  spec var walk = @books
  while (freed > 0) & @is_booked(heir) {
    invariant @has_totals_of(old self), @account_in(@upcoming) == (old self).account_in(@upcoming)
    invariant walk.continues(@books), freed == walk.freed, heir == @slot_of(walk.heir)
    invariant @surpluses(walk).are_valid()
    decreases walk.height_above(walk.heir)

    spec before = @surpluses(walk)
    spec links = @links(@booked_count + 1)
    proof links_are_kept((old self).links(@booked_count + 1), @accounts.slots)
    proof heir_is_open(links, before, walk)
    edit account = @accounts.slots[heir]
    if account.chain == vacant {
      freed = min(freed, account.surplus)
      account.surplus -= freed
      heir = account.parent
      proof passing_is_counted(links, before, walk)
      spec walk = walk.after_passing()
    } else {
      top = @chains.slots[account.chain].top
      freed = @use_surplus(heir, freed)
      heir = @account(top).parent
      proof passing_a_chain_is_counted(links, before, walk, @levels())
      spec walk = walk.after_passing_all(before.account(top).position)
    }
  }

  proof links_are_kept((old self).links(@booked_count + 1), @accounts.slots)
  proof walk_ends(@links(@booked_count + 1), walk)
  @books = proof_only(@books.settled())
  @booked_bytes -= freed
  @shortfall += freed * Int(heir != vacant)
}

// Books and finishes each task in turn, from the upcoming one until the one at `end` is upcoming.
// Every booked task has to have finished.
pub fn Ledger.skip_to(edit self, end: u32) -> Skipped {
  spec order = (old @books).order

  require @booked_count < end < @plan.task_count()
  proved require @is_valid(), @books.are_at_rest()
  claim @books == Books.at_rest(order, end)
  claim @booked_bytes <= result.peak_bytes <= @plan.needed_bytes
  claim result.leaf_count == order.leaves_from(old @booked_count) - order.leaves_from(end)

  proof only_upcoming_is_open(self)
  proof nothing_is_inherited(self)
  proof orders.leaf_is_passed(order, @booked_count)
  proof orders.of_need(order, @plan.needed_bytes, @booked_count)
  var peak_bytes = @booked_bytes + @shortfall
  var leaf_count = Int(@account(@upcoming).child_count == 0)
  var depth = @branches.size, tables = @branches[depth - 1].tables
  @branches[depth - 1].slot = vacant
  proof stack_is_kept(order, old @branches, @branches, @booked_count + 1)
  for position in @booked_count + 1..end {
    invariant 1 <= depth <= @branches.size, is_stack(order, @branches[..depth], position)
    invariant every at in 1..depth { @branches[at].slot == vacant }
    invariant tables == order.bytes_before(position), tables <= peak_bytes <= @plan.needed_bytes
    invariant leaf_count == order.leaves_from(@booked_count) - order.leaves_from(position)

    spec before = @branches[..depth]
    proof children_are_on_top(order, before, position)
    proof orders.of_need(order, @plan.needed_bytes, position)
    proof orders.leaf_is_passed(order, position)
    step = @plan.step(position)
    peak_bytes = max(peak_bytes, tables + step.output + step.scratch)
    leaf_count += Int(step.child_count == 0)
    first = depth - step.child_count
    tables = @branches[first - 1].tables + step.output
    @branches.grow_to(first + 1, Branch {})
    @branches[first] = Branch { tables, id: step.id }
    depth = first + 1
    proof stack_advances(order, before, @branches[..depth], position)
  }

  @branches.truncate(depth)
  @accounts.slots[@upcoming].position = nowhere
  @accounts.remove(@upcoming)
  @booked_bytes = tables
  @booked_count = end
  @books = proof_only(Books.at_rest(order, end))
  @notes = proof_only(Notes.blank(order))
  proof rest_is_linked(@links(end))
  proof bookkeeping.rest_balances(order, end)
  proof rest_is_counted(@surpluses(@books))
  @open_upcoming()
  Skipped { peak_bytes, leaf_count }
}

// Opens an account for the next task in the order, and puts its branch in place of its children's.
// Inlining this makes a scheduler about a tenth slower.
fn Ledger.open_upcoming(edit self) {
  proved require @follows_plan(), @links(@booked_count).are_valid()
  proved require @surpluses(@books).are_valid(),
    @booked_bytes == @books.booked_bytes(),
    @books.freed == 0
  claim @is_valid(), @books == old @books
  claim every id in 0..@books.order.size() {
    (old self).slot_of(id) == vacant or @slot_of(id) == (old self).slot_of(id)
  }

  if @booked_count == @plan.task_count() {
    @upcoming = vacant
    proof last_is_linked(@links(@booked_count))
    return
  }

  spec before = @links(@booked_count)
  proof next_can_open(before)
  proof children_are_on_top(before.order, @branches, @booked_count)
  step = @plan.step(@booked_count)
  first = @branches.size - step.child_count
  kept = @branches[first - 1].tables
  @upcoming = @accounts.add(Account {
    position: @booked_count,
    id: step.id,
    child_count: step.child_count,
    takes: step.output + step.scratch,
    frees: step.scratch,
    branch: u32(first),
    weight: 1,
  })

  @shortfall = step.output + step.scratch
  if step.child_count > 0 { @adopt_children(first) }
  @branches.push(Branch { tables: kept + step.output, id: step.id, slot: @upcoming })
  @notes =
    proof_only(Notes { ..@notes, slots_by_id: replaced(@notes.slots_by_id, step.id, @upcoming) })
  proof opening_is_linked(before, @links(@booked_count + 1), @upcoming)
  proof opening_is_counted(old self, @accounts.slots, @upcoming)
}

// Takes the branches from `first` on off the stack, as the upcoming task's children.
inline fn Ledger.adopt_children(edit self, first: Int) {
  spec children = (old @branches)[first..]

  proved require 1 <= first < @branches.size, @upcoming < @accounts.slots.size
  proved require every branch in children { branch.slot != @upcoming }
  claim identical(self, Ledger {
    ..old self,
    accounts: @accounts,
    branches: @branches,
    shortfall: @shortfall,
  })

  claim @branches == (old @branches)[..first], @accounts.free == old @accounts.free
  claim @shortfall == old @shortfall - children.sum(branch => (old self).estate_in(branch.slot))
  claim are_adopted(old @accounts.slots, @accounts.slots, children, @upcoming)
  claim is_parent(
    account_in(old @accounts.slots, @upcoming),
    account_in(@accounts.slots, @upcoming),
    old @branches,
    first,
  )

  var unfinished: u32 = 0, weight: u32 = 1, heaviest = vacant, most_weight: u32 = 0
  for nth, branch in @branches[first..] {
    invariant are_adopted(old @accounts.slots, @accounts.slots, children[..nth], @upcoming)
    invariant @shortfall
      == old @shortfall - children[..nth].sum(each => (old self).estate_in(each.slot))
    invariant heaviest == vacant or children.any(each => each.slot == heaviest)

    // The vacant account has no weight and holds nothing, so a finished child needs no test.
    edit child = @accounts.slots[branch.slot]
    surplus = if child.chain == vacant { child.surplus } else { @chains.slots[child.chain].surplus }
    @shortfall -= child.frees + surplus
    unfinished += u32(branch.slot != vacant)
    weight += child.weight
    heaviest = if child.weight > most_weight { branch.slot } else { heaviest }
    most_weight = max(most_weight, child.weight)
    child.parent = @upcoming
    child.branch = 0
  }

  last = @branches[@branches.size - 1]
  edit account = @accounts.slots[@upcoming]
  account.outer_children = (@branches[first].id, last.id)
  account.unfinished_children = unfinished
  account.frees += last.tables - @branches[first - 1].tables
  account.weight = weight
  account.below = heaviest
  @branches.truncate(first)
}

// Puts a task that has just been booked on top of its heaviest child's chain, or else starts one.
fn Ledger.join_chain(edit self, slot: u32) {
  spec before = (old self).surpluses(old @books)

  proved require before.are_valid(), before.can_join(slot)
  claim @has_totals_of(old self), @surpluses(@books).are_valid()

  proof heaviest_is_top(before, slot)
  Account { surplus, below, .. } = @account(slot)
  chain = if @is_booked(below) { @account(below).chain } else { vacant }
  if chain == vacant {
    @accounts.slots[slot].chain = @chains.add(Chain { surplus, top: slot })
    @accounts.slots[slot].below = vacant
    @notes = proof_only(Notes { ..@notes, levels: before.levels.with_level(slot, surplus) })
    proof starting_is_counted(before, @surpluses(@books), slot)
    return
  }

  counted = @chains.slots[chain].surplus
  @accounts.slots[slot].chain = chain
  @accounts.slots[slot].surplus = max(0, surplus - counted)
  @notes =
    proof_only(Notes { ..@notes, levels: before.levels.with_level(slot, max(surplus, counted)) })
  spec topped = @levels()
  proof topping_is_level(before.levels, topped, slot)
  if counted > surplus { _ = @use_surplus(slot, counted - surplus) }
  @chains.slots[chain] = Chain { surplus, top: slot }
  proof joining_is_counted(before, topped, @surpluses(@books), slot)
}

// Takes up to `wanted` bytes of surplus from a task and those below it in its chain. Returns how
// many.
inline fn Ledger.use_surplus(edit self, slot: u32, wanted: Int) -> Int {
  spec before = (old self).levels()
  spec chain = before.chain_of(slot)

  proved require wanted >= 0, before.are_valid(), chain != vacant
  proved require before.level(slot) <= chain_in(@chains.slots, chain).surplus
  claim 0 <= result <= wanted, result == min(wanted, before.level(slot))
  claim @has_totals_of(old self), @levels().are_lowered(before, slot, result)
  claim @chains.slots == drained(old @chains.slots, chain, result), @chains.free == old @chains.free

  var taken = 0, last = slot
  spec var path = List<Int>()
  loop {
    invariant before.is_path(path, slot, last), before.is_emptied(@accounts.slots, slot, last, 0)
    invariant taken == before.level(slot) - before.level(last), 0 <= taken <= wanted
    decreases before.position(last)

    proof levels_of_slot(before, last)
    edit account = @accounts.slots[last]
    share = min(account.surplus, wanted - taken)
    account.surplus -= share
    taken += share
    Account { position, below, .. } = account
    if (taken == wanted) | (@account(below).position >= position) { break }
    proof search_goes_on(before, @accounts.slots, path, slot, last)
    spec path = path + [Int(last)]
    last = below
  }

  spec searched = @accounts.slots

  var emptied = slot
  while emptied != last {
    invariant emptied == last or path.has(emptied)
    invariant before.is_shortened(searched, @accounts.slots, slot, last, emptied)
    decreases before.position(emptied)

    proof path_goes_on(before, path, slot, last, emptied)
    emptied = replace(edit @accounts.slots[emptied].below, last)
  }

  proof search_is_level(before, searched, @accounts.slots, slot, last, taken)
  @notes = proof_only(Notes { ..@notes, levels: before.lowered(slot, taken) })
  @chains.slots[@account(slot).chain].surplus -= taken
  taken
}
