// The terms in which claims speak of a scheduler's ceiling and its target. None of this runs.
part of scheduler

// The least ceiling that can be set now.
pub spec fn Scheduler.least_ceiling(self) -> Int { max(@report.needed_bytes, @booked_bytes()) }

// It has a new ceiling, which its report counts toward the highest, and no target. Nothing else has
// changed.
pub spec fn Scheduler.differs_by_ceiling(self, before: Scheduler, ceiling: Int) -> Bool {
  identical(self, Scheduler { ..before, report: @report, target: none, limit: ceiling })
    and @ceiling() == ceiling
    and @report
      == Report { ..before.report, ceiling: @ceiling(), lowered_from: @report.lowered_from }
    and @report.highest_ceiling() == max(before.report.highest_ceiling(), ceiling)
}

// What a further booking has to fit. It's the ceiling, or a target that stands if that's lower.
pub spec fn Scheduler.booking_limit(self) -> Int { min(@ceiling(), @target?.bytes else @ceiling()) }

// This target stands, and was set when the scheduler was as in `before`.
pub spec fn Scheduler.has_target(self, before: Scheduler, target: Int) -> Bool {
  @booking_limit() == min(target, before.ceiling())
    and @target is some(standing)
    and standing.bytes == target
    and standing.booked_count == before.ledger.booked_count
}

// It has a new target, and nothing else has changed.
pub spec fn Scheduler.differs_by_target(self, before: Scheduler, target: Int) -> Bool {
  identical(self, Scheduler { ..before, target: @target, limit: @limit })
    and @has_target(before, target)
}

// Any target still stands.
pub spec fn Scheduler.keeps_target_of(self, before: Scheduler) -> Bool {
  @booking_limit() == before.booking_limit() and identical(@target, before.target)
}

// A target stands, and the task was booked when it was set. Despite its name, `id` is an index.
pub spec fn Scheduler.predates_target(self, id: Int) -> Bool {
  @target is some(target) and @progress.order.position(id) < target.booked_count
}

// The order fits the target. So do the booked bytes, unless nothing has been booked since.
spec fn Target.is_respected_by(self, ledger: Ledger) -> Bool {
  ledger.plan.needed_bytes <= @bytes
    and (ledger.booked_bytes <= @bytes or ledger.booked_count == @booked_count)
}
