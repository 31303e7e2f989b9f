// Runs a huge tree of dependent calculations on several threads, under a ceiling on memory.

pub module

import ./plan
import ./tree

pub type Task = tree.Task
pub type InvalidTree = tree.InvalidTree
pub type Plan = plan.Plan
