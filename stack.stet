// Holds the tables of a thread that follows the plan's order alone. A task's inputs are then always
// the newest tables, so it can read them where they are.
import ./plan { Step }

pub type Stack<Table: Owned> { indexes: List<u32> = [], tables: List<Table> = [] }

pub fn Stack.new() -> Stack<Table> { Stack {} }

pub inline fn Stack.size(self) -> Size { @tables.size }

pub inline fn Stack.push(edit self, index: u32, take table: Table) {
  @indexes.push(index)
  @tables.push(table)
}

pub fn Stack.pop(edit self) -> (u32, Table)? { (try @indexes.pop(), try @tables.pop()) }

// Replaces the tables of a task's children with the one that `compute` makes from them.
pub inline fn Stack.reduce<Table: Owned, E>(
  edit self,
  step: Step,
  compute: fn(Int, [Table]) -> Table fails E,
) fails E {
  first = @size() - step.child_count
  if step.child_count == 2 {
    // This is as likely as not, so it's done without a branch.
    @tables.swap(first, first + Int(@indexes[first] > @indexes[first + 1]))
  } else if step.child_count > 2 {
    sort_by_index(edit @tables[first..], @indexes[first..])
  }

  table = compute(step.id, @tables[first..])
  @indexes.truncate(first)
  @tables.truncate(first)
  @push(step.id, table)
}

// Sorts in place, since a copy of tables that are stored inline would break the ceiling.
fn sort_by_index<Table: Owned>(edit tables: [Table], indexes: [u32]) {
  if indexes.is_sorted() { return }
  var sources = List.filled_by(indexes.size, at => u32(at))
  sources.sort_by_int(at => indexes[at])
  for start in 0..indexes.size {
    var at = start
    loop {
      source = replace(edit sources[at], u32(at))
      if source == start { break }
      tables.swap(at, source)
      at = source
    }
  }
}
