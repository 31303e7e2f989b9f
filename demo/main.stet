// Scores a made-up family tree by parsimony, which is the least mutation that explains its species'
// DNA (Sankoff's algorithm). It does so under several ceilings, to show what more memory buys. Then
// it corrects one species' DNA, and rescores the tree from a few stored tables.
import cores
import random
import treetasks { Outcome, Plan, Replanner, Run, Task, WorkLeft }

const species_count = 1000
const site_count = 200_000
const threads = 4

// Stands for A, C, G or T.
type Base = u8 where it < 4

// For one site in the DNA, a branch's least cost if its top has A, C, G or T there.
type Costs = [u32; 4]

const costs_bytes = 16
const impossible: u32 = 1 << 30

// Changing between A and G, or between C and T, is half as costly as any other mutation.
const mutation_costs: [Costs; 4] = [[0, 2, 1, 2], [2, 0, 2, 1], [1, 2, 0, 2], [2, 1, 2, 0]]

// Starts with a task for each species, and joins random pairs of branches until one is left.
fn family_tree(species: Size, sites: Size) -> List<Task> {
  table_bytes = sites * costs_bytes
  var tasks = List.filled(species, Task { output: table_bytes, scratch: sites })
  var unjoined = List.filled_by(species, id => id), rng = random.new(1)
  while unjoined.size > 1 {
    ancestor = tasks.size
    for _ in 0..2 {
      child = unjoined.swap_remove(rng.below(unjoined.size))
      tasks[child].parent = ancestor
    }

    tasks.push(Task { output: table_bytes })
    unjoined.push(ancestor)
  }

  tasks
}

locked port Jobs = Run<List<Costs>>

fn compute_root(plan: Plan, ceiling: Int, sites: Size) -> Outcome<List<Costs>> {
  with Jobs = Run<List<Costs>>.new(plan, ceiling, threads) {
    cores.each(
      threads,
      _ => treetasks.work(Jobs, (id, children) => {
        if children.is_empty() { return species_table(made_up_dna(id, sites)) }
        ancestor_table(children)
      }, Clock.monotonic),
    )

    Jobs.take_outcome()
  }
}

// This is a species' scratch, at one byte for each site.
fn made_up_dna(species: Int, sites: Size) -> List<Base> {
  var rng = random.new(species)
  List.filled_by(sites, _ => Base(rng.below(4)))
}

fn species_table(dna: [Base]) -> List<Costs> {
  var table = List.filled(dna.size, [impossible; 4])
  for site, base in dna { table[site][base] = 0 }
  table
}

fn ancestor_table(children: [List<Costs>]) -> List<Costs> {
  var table = List.filled(children[0].size, [u32(0); 4])
  for child in children {
    for site, costs in child {
      for base in 0..4 {
        table[site][base] += cheapest_descent(mutation_costs[base], costs)
      }
    }
  }

  table
}

fn cheapest_descent(mutations: Costs, child: Costs) -> u32 {
  var least = impossible
  for base in 0..4 { least = min(least, mutations[base] + child[base]) }
  least
}

// The root may have any base, at no cost.
fn score(root: [Costs]) -> Int { root.sum(costs => Int(cheapest_descent([0; 4], costs))) }

locked port Store = Shelf

// Stands in for the program's files. It keeps only the tables that were picked.
port type Shelf { picked: Set<Int>, tables: Map<Int, List<Costs>> = Map() }

pub fn Shelf.offer(edit self, id: Int, table: [Costs]) {
  if @picked.has(id) { @tables[id] = table }
}

pub fn Shelf.load(self, id: Int) -> List<Costs> { @tables[id] }

pub fn Shelf.delete(edit self, id: Int) { _ = @tables.swap_remove(id) }

pub fn Shelf.ids(self) -> List<Int> { @tables.keys() }

// The species in `corrected` turn out to have A at every site.
fn rescore(left: WorkLeft, ceiling: Int, sites: Size, corrected: [Int]) -> Outcome<List<Costs>> {
  for id in left.stale { Store.delete(id) }
  with Jobs = Run<List<Costs>>.resume(left, ceiling, threads) {
    cores.each(
      threads,
      _ => treetasks.work(
        Jobs,
        (id, children) => compute_and_store(id, children, sites, corrected),
        Clock.monotonic,
        load: id => Store.load(id),
      ),
    )

    Jobs.take_outcome()
  }
}

fn compute_and_store(
  id: Int,
  children: [List<Costs>],
  sites: Size,
  corrected: [Int],
) -> List<Costs> {
  table = if not children.is_empty() {
    ancestor_table(children)
  } else if corrected.has(id) {
    species_table(List.filled(sites, Base(0)))
  } else {
    species_table(made_up_dna(id, sites))
  }

  Store.offer(id, table)
  table
}

fn show_a_rescoring(plan: Plan) {
  picks = treetasks.pick(plan, budget: 100 * site_count * costs_bytes)
  replanner = Replanner(plan)
  ceiling = 4 * plan.needed_bytes
  with Store = Shelf { picked: Set.of(picks.ids) } {
    _ = rescore(replanner.work_left(stored: [], changed: []), ceiling, site_count, corrected: [])
    Console.print("\nstored   {picks.ids.size} tables, in {picks.bytes.with_commas()} bytes")

    left = replanner.work_left(Store.ids(), changed: [7])
    Console.print("changed  species 7, so the tables of {left.stale} are stale")
    show(rescore(left, ceiling, site_count, corrected: [7]))
  }
}

fn show(outcome: Outcome<List<Costs>>) {
  Console.print("\nscore    {score(outcome.table).with_commas()}")
  Console.print("{outcome.report}")
}

fn main() {
  plan = Plan(family_tree(species_count, site_count))
  for percent in [90, 100, 150, 400] {
    ceiling = plan.needed_bytes * percent / 100
    outcome = compute_root(plan, ceiling, site_count) catch treetasks.CeilingTooLow(refusal) {
      Console.print("refused: {refusal}")
      continue
    }

    show(outcome)
  }

  show_a_rescoring(plan)
}
