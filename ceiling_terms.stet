// The terms in which claims speak of a scheduler's ceiling and its target. None of this runs.
part of scheduler

// The least ceiling that can be set now.
pub spec fn Scheduler.least_ceiling(self) -> Int { max(@report.needed_bytes, @booked_bytes()) }

// It has a new ceiling, which its report counts toward the highest, and no target. Nothing else has
// changed.
pub spec fn Scheduler.differs_by_ceiling(self, before: Scheduler, ceiling: Int) -> Bool {
  identical(self, Scheduler { ..before, ledger: @ledger, report: @report })
    and @ceiling() == ceiling
    and @booking_limit() == ceiling
    and @ledger.books == before.ledger.books
    and @report
      == Report { ..before.report, ceiling: @ceiling(), lowered_from: @report.lowered_from }
    and @report.highest_ceiling() == max(before.report.highest_ceiling(), ceiling)
}

// What a further booking has to fit. It's the ceiling, or a target that stands if that's lower.
pub spec fn Scheduler.booking_limit(self) -> Int { @ledger.booking_limit }

// This target stands, and was set when the scheduler was as in `before`.
pub spec fn Scheduler.has_target(self, before: Scheduler, target: Int) -> Bool {
  @booking_limit() == min(target, before.ceiling())
    and @ledger.count_at_target == before.ledger.booked_count
}

// It has a new target, and nothing else has changed.
pub spec fn Scheduler.differs_by_target(self, before: Scheduler, target: Int) -> Bool {
  identical(self, Scheduler { ..before, ledger: @ledger })
    and @ledger.books == before.ledger.books
    and @has_target(before, target)
}

// Any target still stands.
pub spec fn Scheduler.keeps_target_of(self, before: Scheduler) -> Bool {
  @booking_limit() == before.booking_limit()
    and @ledger.count_at_target == before.ledger.count_at_target
}

// Says that the task was booked when the latest target was set. Despite its public name, `id` is an
// index.
pub spec fn Scheduler.predates_target(self, id: Int) -> Bool {
  @progress.order.position(id) < @ledger.count_at_target
}
