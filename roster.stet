// Says which of the caller's tasks a plan's tasks stand for, and which of them are loads.
//
// The work that's left is planned as a tree of its own, so that nothing is sized by the whole one.
// A task's id in that plan is its *index*. Indexes ascend with the caller's ids, so ties are
// broken, inputs passed and tables released in the same order by either.

pub type Roster {
  // This is none if nothing is loaded or skipped. Each index is then the caller's id.
  entries: Frozen<List<Entry>>? = none,
  pub readonly load_count: Size = 0,
  pub readonly skipped_count: Size = 0,
}

pub data Entry { id: Int, is_load: Bool }

// Every task is calculated.
pub fn Roster.whole() -> Roster { Roster {} }

// Only these tasks run, of `task_count` in all. Their ids have to ascend.
pub fn Roster.new(take entries: List<Entry>, task_count: Size) -> Roster {
  Roster {
    load_count: entries.count(entry => entry.is_load),
    skipped_count: task_count - entries.size,
    entries: Frozen.of(entries),
  }
}

pub inline fn Roster.is_whole(self) -> Bool { @entries is none }

pub inline fn Roster.entry(self, index: Int) -> Entry {
  entries = @entries else return Entry { id: index, is_load: false }
  entries.value[index]
}

// Returns none if the roster leaves the task out.
pub inline fn Roster.index_of(self, id: Int) -> Int? {
  entries = @entries else return id
  search(entries.value, id)
}

fn search(entries: [Entry], id: Int) -> Int? {
  index = entries.partition_point(entry => entry.id < id)
  if index < entries.size and entries[index].id == id { index } else { none }
}
