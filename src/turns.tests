import sim

with Line = new_line()

data Job { is_alone: Bool, arrives: Minutes, takes: Minutes }
type Minutes = Int where 0 <= it < 8

// The jobs that have begun, and those that are still under way.
type Diary { begun: List<Int> = [], running: List<Int> = [] }

shared port Jobs = Diary { begin, end, diary }

fn Diary.begin(edit self, job: Int) {
  @begun.push(job)
  @running.push(job)
}

fn Diary.end(edit self, job: Int) { @running.retain(other => other != job) }

fn Diary.diary(self) -> Diary { self }

fn work(jobs: [Job], at: Int) {
  Jobs.begin(at)
  running = Jobs.diary().running
  expect running == [at] or running.all(other => not jobs[other].is_alone)
  _ = tasks.sleep(1m * jobs[at].takes)
  Jobs.end(at)
}

test "work that's alone overlaps no other, and nobody is passed over" (drawn: List<Job>)
    with Jobs = Diary {} {
  jobs = drawn.first_items(8)
  simulate(only: [], () => tasks.each_index(jobs.size, at => {
    _ = tasks.sleep(1m * jobs[at].arrives)
    if jobs[at].is_alone {
      alone(() => work(jobs, at))
    } else {
      beside_others(() => work(jobs, at))
    }
  }))

  // Jobs that arrive at the same moment may join the line in any order.
  expect Jobs.diary().begun.map(at => jobs[at].arrives) == jobs.map(job => job.arrives).sorted()
}

test "other work goes on side by side" {
  sim.set_max_delay(0ms)
  started = Clock.monotonic()
  tasks.each_index(5, _ => beside_others(() => { _ = tasks.sleep(1s) }))
  expect Clock.monotonic() - started == 1s
}

test "work that's stopped gives up its turn" {
  sim.allow_panics(1)
  is_alone = each(false, true)
  expect tasks.isolated(() => {
    if is_alone { alone<()>(() => panic("stop")) } else { beside_others<()>(() => panic("stop")) }
  }) fails tasks.StopReport { .. }

  expect alone(() => true)
}
