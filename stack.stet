// Holds the tables of a thread that follows the plan's order alone. A task's inputs are then always
// the newest tables, so it can read them where they are.
import ./plan { Step }

pub type Stack<Table: Owned> { ids: List<u32> = [], tables: List<Table> = [] }

pub fn Stack.new() -> Stack<Table> { Stack {} }

pub inline fn Stack.size(self) -> Size { @tables.size }

pub inline fn Stack.push(edit self, id: u32, take table: Table) {
  @ids.push(id)
  @tables.push(table)
}

pub fn Stack.pop(edit self) -> (u32, Table)? { (try @ids.pop(), try @tables.pop()) }

// Replaces the tables of a task's children with the one that `compute` makes from them.
pub inline fn Stack.reduce<Table: Owned, E>(
  edit self,
  step: Step,
  compute: fn(Int, [Table]) -> Table fails E,
) fails E {
  first = @size() - step.child_count
  if step.child_count == 2 {
    // This is as likely as not, so it's done without a branch.
    @tables.swap(first, first + Int(@ids[first] > @ids[first + 1]))
  } else if step.child_count > 2 {
    sort_by_id(edit @tables[first..], @ids[first..])
  }

  table = compute(step.id, @tables[first..])
  @ids.truncate(first)
  @tables.truncate(first)
  @push(step.id, table)
}

// Sorts in place, since a copy of tables that are stored inline would break the ceiling.
fn sort_by_id<Table: Owned>(edit tables: [Table], ids: [u32]) {
  if ids.is_sorted() { return }
  var sources = List.filled_by(ids.size, at => u32(at))
  sources.sort_by_int(at => ids[at])
  for start in 0..ids.size {
    var at = start
    loop {
      source = replace(edit sources[at], u32(at))
      if source == start { break }
      tables.swap(at, source)
      at = source
    }
  }
}
