# Reviews

## 2027-01-08, at 8acfd31
There are two bugs. Neither gives a wrong table or breaks the ceiling. The first question for the
owner, below, is likely to matter more than either.

### Bugs
1. **A run can go on to its end after a limit has stopped one of its threads.**
   - Input: 10,000,000 tasks, where the parent of task n is (n - 1) / 2 and each output is 8 bytes.
     The Run has a ceiling of 10,000 and 2 threads, from `cores.each`. Each calculation adds 1 to a
     shared count, computes for about 1 µs, and returns 1 plus the sum of its inputs. Each `work` is
     inside `tasks.isolated`, with its `StopReport` caught. Thread 1 has `cpu: :total(50ms)`, and
     thread 0 has 60 s.
   - Right answer: at most one more task starts once thread 1 is stopped, and there's no outcome.
     NOTES.md says that "a limit that stops a thread inside `work` ends the run too", and that the
     tasks which may still start are "fewer than there are threads".
   - What it did: in 3 runs of 8, thread 1 was stopped near task 6,500,000, the other 3,500,000 all
     ran, and there was an outcome, with the right root. The other 5 ended as they should.
   - To see it sooner, leave out the 1 µs of computing and give thread 1 just 2 ms. That went wrong
     in 5 runs of 8 on 2 threads, and in 3 of 8 on 4 threads.
2. **The text of a refused change can misstate what the tree needs.**
   - Input: task 0 has the children 1 to 4. Each output is 10 bytes, and each child has 90 of
     scratch. A Scheduler under 400, with 4 threads, starts all four. Call `set_ceiling(250)`, and
     print its failure.
   - Right answer: text which says that 400 bytes are booked for now. The tree needs 130, as the
     same scheduler's report says, and 250 would do once two of the tasks have finished.
   - What it did: "the tree needs 400 bytes, but the ceiling is 250". The tree doesn't need 400, and
     the ceiling is still 400. Whoever reads that in a log would think that neither a later try nor
     a restart could give memory back.

### For the owner to decide
- **A busy Run may never let you lower its ceiling.** This is NOTES.md's first open question, and it
  can defeat the ticket's aim of giving memory back "at any time". I ran a root over 1,000 leaves of
  10 ms on 4 threads, under 4,100,000 bytes. Each output is 8 bytes, and the nth leaf, from 0, has
  1,000,000 - 100n of scratch, so the tree needs 1,000,008. Another thread asked for 2,100,000 every
  millisecond, and after each refusal set the amount that it named, as README.md advises. It was
  refused about 2,300 times, until every task had started. That advice did work in a family tree of
  999 tasks with random sizes, within 25 tries. Just retrying there took until task 995.
- **One kind of old program no longer compiles.** This is the second open question. A pattern that
  lists every field of a `Report` checks at e2d55e2, and now fails with `fields-left`.
- **The machine may get memory back some seconds after a lower ceiling is accepted.** With tables of
  100 MB that are made of 1 MB lists, I went from 410 MB to 110 MB. The process still held 390 MB
  after 6 s, and 100 MB after 8 s. With each table in one list, it took under 0.5 s. README.md says
  that only declared sizes count, but not that a new job may have to wait for its memory.

### What else I tried, and found right
- 100,000 timed schedulers, whole and resumed, against my own account of their starts, waits, peaks
  and times. They had six shapes, shuffled ids, tied, zero and huge sizes, up to the largest Int of
  threads, and new ceilings at and just below each limit.
- 6,000 runs of up to 20,000 quick and slow tasks, whole and resumed, on 1 to 6 real threads, while
  another kept changing the ceiling. I checked the root, the counts and the bytes in use, and that
  no task ran twice.
- Changing the ceiling without a pause through runs of a million tasks. The slowest call took 6 ms
  in a family tree, and 78 ms in a star.
- The ticket's case 5 as a timed Run, at a fiftieth of its times, raised from another thread and
  from another task. Both gave 2.00 busy and 0.60 idle for lack of memory.
- README.md's examples, in an importer that grants only `may use tasks`.

## 2027-01-08, a second review, at 71ce44c
The first review was mostly about changing the ceiling. This one is about real memory, failures,
stored tables and unusual callers. There's one new bug. The code hasn't changed, so the two above
still stand. Memory below is the process's peak resident size, on four cores.

### Bug
1. **With `tasks.isolated` around `work`, a run can take twice its ceiling, and run out of memory.**
   - Input: task 0 has an output of 8 bytes, and four children with 100,000,000 each. There's no
     scratch. A `Run<List<u8>>` has the plan's need, 400,000,008, as its ceiling, and 4 threads from
     `cores.each`. Each calculation allocates only its table, a `List.filled` of ones of the
     declared size. Each `work` is inside `tasks.isolated`, with no limits, as README.md advises for
     surviving a panic. Nothing panics.
   - Right answer: about 400 MB, since the declared sizes are exact, and NOTES.md's rule 2 has every
     table covered by a booking. Without `tasks.isolated`, it takes 401 MB. README.md warns of twice
     the ceiling only for inline tables, and gives a `List` or a `Box` as the cure.
   - What it did: it took 801 or 802 MB in each of 6 runs, while its report said 400,000,008 in use.
     Under `STET_MEMORY=600M`, 9 runs of 20 had no outcome, and the other 11 still took 801 MB. A
     run that's lost logs "there isn't enough memory left to copy its data". Without
     `tasks.isolated`, all 20 finished in 401 MB.
   - A `Box`, a `Frozen` or a list of rows doesn't help, at 757 to 857 MB. A tree of just one task
     of 400 MB takes 801 MB, even on one thread.
   - A binary tree is hit less. With 255 tasks of 10 MB, where the parent of task n is (n - 1) / 2,
     4 threads under 90 MB took 130 MB and 0.44 s. Without `tasks.isolated`, it's 99 MB and 0.07 s.

### For the owner to decide
- **Tables of mixed sizes need up to about 110 MB above the ceiling,** even without
  `tasks.isolated`. I ran that binary shape with 2,047 tasks under its need, with random outputs
  that were declared exactly. With outputs of up to 10 MB, a ceiling of 50 MB took 75 MB on one
  thread, and about 100 MB on four. With up to 50 MB, 251 MB took 320 and 359 MB. The excess doesn't
  keep growing: with 127 larger tasks, 3,612 MB took 3,617. README.md promises only declared sizes,
  but its one figure for Lists is "about 7% over". Should it say how much room to leave?
- **In a wide, flat tree, `pick` may store nothing that helps a resume.** Take a root over 1,000
  leaves, with every output 8 bytes. A budget of 8,000 would hold every leaf, but just the root is
  picked, for 8 bytes. A stopped run, or one changed leaf, then needs the whole tree again. That's
  what the stated rule gives. Should the rest of the budget be used?

### What else I tried, and found right
- 4,000 runs of up to 1,500 quick and slow tasks on real threads, with 1 to 8 calls of `work` and,
  apart from that, 1 to 8 `threads`. Each had a failure, a panic, a deadline or no mishap, and over
  half were isolated. Every thread returned, a calculation's own failure was the one that reached
  the caller, no root was wrong, and each table's cleanup ran exactly once.
- 400 rescorings of 100 trees with shuffled ids, storing tables in files as README.md does. I killed
  the process 1,187 times along the way, after it had deleted its stale tables. Every resumed root
  and every list of picks matched my own model. With the stored files emptied, each run failed.
- A million tasks as a bushy tree, a ladder, a star and a path, with one in 3,001 sleeping for 1 ms.
  With 4 or 256 calls of `work`, each run took under 0.8 s. With 4,000 calls sharing 4 threads,
  which README.md advises against, they were right but took 1 to 18 s.
- Two runs of one plan at once, a run inside each calculation of another, tables that are `none`,
  and tables of floats, text and maps. The importer that did these also passes its own `stet prove`,
  in 31 s.
