# Measurements

These were made on Linux, with four cores. They're behind the advice in [README.md](../README.md).

## Speed
These are for a family tree of 500,000 species, which has 999,999 tasks, under ceilings of 1 to 10
times its need (bench/main.stet, on four cores). A run's time includes making a small table in each
task. The whole process peaks at about 60 MB.

| Work | Bushy tree | Ladder |
|-|-|-|
| Planning | 27 ms | 19 ms |
| A run on 1 thread | 28 ms | 20 ms |
| A run on 4 or 16 threads | 43 ms | 39 ms |
| Driving a scheduler, with up to 64 tasks finishing at random | 50 to 70 ms | 42 to 48 ms |

Supplying the time is cheap. These are medians for the bushy tree. They were measured apart from the
table above, so compare them only with each other.

| Work | Without the time | With `Clock.monotonic` |
|-|-|-|
| A run on 1 thread | 45 ms | 45 ms |
| A run on 4 or 16 threads | 73 to 76 ms | 73 to 75 ms |
| Driving a scheduler, and reading the clock at each finish | 70 to 92 ms | 110 to 130 ms |

So it costs a scheduler about 40 ns a task. A run reads the clock for each task that's shared among
its threads, but not for the tiny ones that a thread does alone.

Changing the ceiling is cheap too. Driving a scheduler and raising it after every finish takes 45 to
60 ms, and a run whose tasks each change it takes 60 to 90 ms (test/changing_ceilings.stet). Setting
a target costs the same.

Planning is slower unless the parents all come before their children in the list, or all after. It
takes up to six times as long for most shapes, and twelve times for a path. test/million_tasks.stet
times seven other shapes, from a path to a star, with their ids in order and shuffled.
test/worst_cases.stet times four that are built to make the bookings slow. Planning those takes up
to 0.25 s, and scheduling them up to 0.2 s, or 1.4 s with every leaf running at once.

These are the costs of reuse, for a million tasks. The ranges are over three runs of the shapes in
slow/million_reused.stet, on a noisy machine where planning those took 35 to 650 ms.

| Work | Time |
|-|-|
| Picking, for 0%, 1% or all of the tables' bytes | 3 to 160 ms |
| Making a `Replanner`, which keeps 8 bytes for each task | 5 to 30 ms |
| Rescoring a balanced tree, with 8,322 tables stored and 380 tiny tasks to run | 0.2 to 0.4 ms |
| `work_left` with every table stored and a million random changes | 0.1 to 1.8 s |

A rescoring reads your two lists, and sorts and plans just the tasks that run. In a deep tree those
may be most of it, since every ancestor of a change is calculated. test/reused_tables.stet times
1,000 rescorings. The demo's takes 67 ms, where its full run takes 606 ms.

## Tiny tasks
While its tasks take less than about 2 µs *on average*, a run leaves them to one thread. The others
join in again once 0.2 ms or so goes by with a longer average. One task of a millisecond is enough
for that, but one of 10 µs isn't.

That's quicker if the tasks are all tiny, and can be slower if they're mixed. In a balanced tree of
200,000 tasks, say that every eleventh takes 12 µs and the rest next to nothing. A run on 4 threads
then keeps one busy and takes 220 ms, which is over twice as long as sharing them would. If those
tasks take 20 µs, they're shared, and the run takes 130 ms.

## Real memory
These are the peaks of processes whose sizes were declared exactly, from slow/room_to_leave.stet.

| Tables | Ceiling | 1 thread | 4 threads | 16 threads |
|-|-|-|-|-|
| Mixed sizes, up to 1 MB | 6 MB | 18 MB | 39 MB | 55 MB |
| Mixed sizes, up to 10 MB | 50 MB | 76 MB | 100 MB | 109 MB |
| Mixed sizes, up to 50 MB | 235 MB | 295 MB | 349 MB | 364 MB |
| Mixed sizes, up to 20 MB, with 50 children each | 929 MB | 1,046 MB | 1,070 MB | 1,123 MB |
| All 100 MB, as one list or in rows of 1 MB | 500 MB | 504 MB | 504 MB | 506 MB |
| All 100 MB, in rows of 66,000 bytes | 500 MB | 536 MB | 538 MB | 543 MB |
| All 100 MB, in rows of 1,030 bytes | 500 MB | 650 MB | 653 MB | 655 MB |

The room that README.md says to leave covered those trees, with their calculations isolated too.
That wastes more on some short rows, and those of 66,000 bytes took 723 MB under 600. Rows of 24
bytes took over twice their size.

A root with 4,100 children of type `[u8; 65536]`, which is stored inline, takes twice its ceiling on
4 threads. Boxed, they take what Lists do.

After a busy run's ceiling was cut from 410 to 110 MB, lists of 100 MB left the process at once, but
rows of 1 MB stayed for 5 s (slow/memory_given_back.stet), and have been seen to stay for up to 8.

## Surviving a panic
With each calculation isolated, a root with four children of 100 MB needs a ceiling of 500 MB, and
its process peaks within 2% of that, whether a table is one list or 100 rows. Beyond the copy,
isolating costs about 0.15 µs a task.

With all of `work` isolated, those four tables take 802 MB under a ceiling of 400 MB, and a run that
does little but fill tables takes up to five times as long.
