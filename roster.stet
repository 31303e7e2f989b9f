// Says which of the caller's tasks a plan's tasks stand for, and which of them are loads.
//
// The work that's left is planned as a tree of its own, so that nothing is sized by the whole one.
// A task's id in that plan is its *index*. Indexes ascend with the caller's ids, so ties are
// broken, inputs passed and tables released in the same order by either.

pub type Roster {
  // This is none if nothing is loaded or skipped. Each index is then the caller's id.
  pub readonly entries: Frozen<List<Entry>>? = none,
  pub readonly load_count: Size = 0,
  pub readonly skipped_count: Size = 0,
}
  claim ids_ascend(@listed())

pub data Entry { id: Int, is_load: Bool }

pub spec fn Roster.listed(self) -> List<Entry> {
  if @entries is some(entries) { entries.value } else { [] }
}

// This is -1 for a task that the roster leaves out.
pub spec fn Roster.index(self, id: Int) -> Int {
  if @is_whole() { id } else { @listed().find_where(entry => entry.id == id) else -1 }
}

pub spec fn Roster.id_at(self, index: Int) -> Int {
  if 0 <= index < @listed().size { @listed()[index].id } else { index }
}

pub spec fn Roster.loads_at(self, index: Int) -> Bool {
  0 <= index < @listed().size and @listed()[index].is_load
}

pub spec fn ids_ascend(entries: [Entry]) -> Bool {
  opaque
  every later in 0..entries.size {
    every index in 0..later { entries[index].id < entries[later].id }
  }
}

// Every task is calculated.
pub fn Roster.whole() -> Roster { Roster {} }

// Only these tasks run, of `task_count` in all.
pub fn Roster.new(take entries: List<Entry>, task_count: Size) -> Roster {
  proved require ids_ascend(entries)
  claim not result.is_whole(), result.listed() == entries

  Roster {
    load_count: entries.count(entry => entry.is_load),
    skipped_count: task_count - entries.size,
    entries: Frozen.of(entries),
  }
}

pub inline fn Roster.is_whole(self) -> Bool { @entries is none }

pub inline fn Roster.entry(self, index: Int) -> Entry {
  claim result.id == @id_at(index), result.is_load == @loads_at(index), @index(result.id) == index

  entries = @entries else return Entry { id: index, is_load: false }
  entries.value[index]
}

// Returns none if the roster leaves the task out.
pub inline fn Roster.index_of(self, id: Int) -> Int? {
  claim (result else -1) == @index(id)

  entries = @entries else return id
  search(entries.value, id)
}

fn search(entries: [Entry], id: Int) -> Int? {
  proved require ids_ascend(entries)
  claim result == entries.find_where(entry => entry.id == id)

  index = entries.partition_point(entry => entry.id < id)
  if index < entries.size and entries[index].id == id { index } else { none }
}
