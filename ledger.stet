// Books memory for tasks in the plan's order, and passes finished tasks' bookings up the tree.
//
// A finished branch holds its table. An unfinished one holds its top task's footprint, or the total
// that its children's branches hold if that's more. So whatever is booked can finish without asking
// for more. When it has, just the tables of a sequential run are left, and the next booking fits in
// any ceiling that such a run does. This is the rule of Aupy, Brasseur and Marchal ("Dynamic
// memory-aware task-tree scheduling", 2017).
//
// Offering freed bytes to each ancestor in turn would be quadratic in a deep tree. So the tree is
// cut into *chains*, in which each task continues the chain of its child with the most descendants.
// A path to the root then meets at most log2(n) + 1 chains.
//
// A task's *surplus* is what its chain holds for that task's children, beyond anything that it or a
// booked task higher in the chain will need. Bytes that are freed just under a task can leave the
// chain only by using up surplus at that task or below it, nearest first. The chain keeps the rest.
// Surplus never comes back, so searches skip the tasks that have run out, as in a union-find.
import ./plan { Step }

// Comes after every position.
const nowhere: u32 = 0xffff_ffff

type Account {
  // Until the task is booked, this is all that it stands to inherit, less its footprint and the
  // surplus lower in its chain. Only then can it be negative.
  surplus: Int,
  // A lower position in the chain. No task in between has any surplus.
  below: u32 = nowhere,
  chain: u32 = nowhere,
}

type Chain {
  // The total for its booked tasks.
  surplus: Int = 0,
  // The positions of its top task, and of that task's parent.
  top: u32 = nowhere,
  parent: u32 = nowhere,
}

// Every call has to be given the steps that the ledger was made from.
pub type Ledger {
  pub readonly ceiling: Int,
  pub readonly booked_bytes: Int = 0,
  // The tasks before this position have been booked.
  pub readonly booked_count: Size = 0,
  accounts: List<Account>,
  chains: List<Chain>,
}
  claim @booked_bytes <= @ceiling
  claim every position, account in @accounts { position >= @booked_count or account.surplus >= 0 }
  claim every method { @ceiling == old @ceiling }

pub fn Ledger.new(steps: [Step], ceiling: Int) -> Ledger {
  require ceiling >= 0
  claim result.ceiling == ceiling

  var accounts = steps.map(step => Account { surplus: -step.footprint })
  chains = cut_into_chains(steps, edit accounts)
  Ledger { ceiling, accounts, chains }
}

// Books the next task in the order. Returns false, and changes nothing, if it doesn't fit yet.
pub fn Ledger.book_next(edit self, steps: [Step]) -> Bool {
  require @booked_count < steps.size, steps[@booked_count].parent > @booked_count
  claim result or identical(self, old self)

  position = u32(@booked_count)
  Step { parent, footprint, .. } = steps[position]
  Account { surplus, chain, .. } = @accounts[position]
  missing = max(0, -surplus - @chains[chain].surplus)
  if missing > @ceiling - @booked_bytes { return false }

  @booked_bytes += missing
  @booked_count += 1
  if surplus >= 0 {
    @chains[chain].surplus += surplus
  } else {
    @accounts[position].surplus = 0
    _ = @use_surplus(position, -surplus)
  }

  if parent < steps.size {
    edit heir = @accounts[parent]
    heir.surplus += footprint
    if heir.chain != chain { heir.surplus += @chains[chain].surplus }
  }

  true
}

// Frees a finished task's scratch and its children's tables. Its booked ancestors keep as much of
// that as they'll need.
pub fn Ledger.finish(edit self, steps: [Step], position: u32) {
  step = steps[position]
  var freed = step.footprint - step.output, heir = step.parent
  while freed > 0 and heir < @booked_count {
    freed = @use_surplus(heir, freed)

    // A chain's parent doesn't count on it until the whole chain is booked.
    chain = @chains[@accounts[heir].chain]
    heir = if chain.top < @booked_count { chain.parent } else { nowhere }
  }

  if heir < steps.size { @accounts[heir].surplus -= freed }
  @booked_bytes -= freed
}

// Takes up to `wanted` bytes of surplus from a position and those below it. Returns how many.
fn Ledger.use_surplus(edit self, position: u32, wanted: Int) -> Int {
  require wanted > 0
  claim 0 <= result <= wanted

  var taken = 0, last = position
  while last < @booked_count {
    edit account = @accounts[last]
    share = min(account.surplus, wanted - taken)
    account.surplus -= share
    taken += share
    if taken == wanted { break }
    last = account.below
  }

  var emptied = position
  while emptied != last { emptied = replace(edit @accounts[emptied].below, last) }

  @chains[@accounts[position].chain].surplus -= taken
  taken
}

// Links each account to its child with the most descendants, and returns the chains that result.
fn cut_into_chains(steps: [Step], edit accounts: [Account]) -> List<Chain> {
  var chains = List<Chain>(), task_counts = List.filled(steps.size, u32(1))
  for position, step in steps {
    below = accounts[position].below
    if below == nowhere { chains.push(Chain {}) }
    chain = if below == nowhere { u32(chains.size - 1) } else { accounts[below].chain }
    accounts[position].chain = chain
    chains[chain] = Chain { top: u32(position), parent: step.parent }

    edit parent = accounts.get(step.parent) else continue
    task_counts[step.parent] += task_counts[position]
    if parent.below == nowhere or task_counts[position] > task_counts[parent.below] {
      parent.below = u32(position)
    }
  }

  chains
}
