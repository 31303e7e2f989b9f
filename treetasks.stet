// Runs a huge tree of dependent calculations on several threads, under a ceiling on memory.

pub module

import ./plan
import ./report
import ./scheduler
import ./tree

pub type Task = tree.Task
pub type InvalidTree = tree.InvalidTree
pub type Plan = plan.Plan
pub type Scheduler = scheduler.Scheduler
pub type ThreadCount = scheduler.ThreadCount
pub type Next = scheduler.Next
pub type Shortage = scheduler.Shortage
pub type CeilingTooLow = scheduler.CeilingTooLow
pub type NotRunning = scheduler.NotRunning
pub type Report = report.Report
