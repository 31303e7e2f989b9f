// A count that a script's threads share.

pub port type Tally { total: Int = 0, marked: Int? = none }

pub fn Tally.new() -> Tally { Tally {} }

pub fn Tally.add(edit self) { @total += 1 }

pub fn Tally.count(self) -> Int { @total }

// Remembers the count as it is now.
pub fn Tally.mark(edit self) { @marked = @total }

pub fn Tally.count_at_mark(self) -> Int? { @marked }
