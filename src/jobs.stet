// Shares out a keyboard's presses among jobs that can each be done in several ways.
//
// Trying the jobs in every sequence would take far too long. This search picks a way for each, the
// most troublesome job first, and only makes sure that some sequence would suit those ways.
import ./keyboard { Keyboard, Letter, uses_of }

// One way to do a job. `after` has the ids of the jobs that have to be done first.
pub data Way { cost: Keyboard, after: List<Size> = [] }

pub data Job { id: Size, ways: List<Way> }

// When a job is done, and the letters that are spent on it.
pub spec data Slot { time: Int, letters: [u8] = [] }

// It has a slot for each id.
pub spec data Schedule { slots: [Slot] }

pub spec fn Schedule.slot(self, id: Int) -> Slot { @slots.get(id) else Slot { time: 0 } }

pub spec fn Way.suits(self, schedule: Schedule, id: Int) -> Bool {
  slot = schedule.slot(id)
  (every letter: Letter { @cost.left(letter) <= uses_of(letter, slot.letters) })
    and every other in @after { schedule.slot(other).time < slot.time }
}

pub spec fn Job.suits(self, schedule: Schedule) -> Bool {
  any way in @ways { way.suits(schedule, @id) }
}

pub spec fn spent_on(jobs: [Job], schedule: Schedule, letter: Letter) -> Int {
  jobs.sum(job => uses_of(letter, schedule.slot(job.id).letters))
}

pub spec fn gets_all_done(schedule: Schedule, jobs: [Job], worn: Keyboard) -> Bool {
  (every job in jobs { job.suits(schedule) })
    and every letter: Letter { spent_on(jobs, schedule, letter) <= worn.left(letter) }
}

// Keeps only the ways that no other is as good as.
pub fn Job.new(id: Size, offered: [Way]) -> Job {
  claim result.id == id
  claim every schedule: Schedule {
    if any way in offered { way.suits(schedule, id) } { result.suits(schedule) }
  }

  var ways = List<Way>()
  for at, way in offered {
    invariant every schedule: Schedule {
      if any seen in offered[..at] { seen.suits(schedule, id) } {
        any kept in ways { kept.suits(schedule, id) }
      }
    }

    if ways.any(other => other.is_as_good_as(way)) { continue }
    ways.retain(other => not way.is_as_good_as(other))
    ways.push(way)
  }

  Job { id, ways }
}

fn Way.is_as_good_as(self, other: Way) -> Bool {
  other.cost.covers(@cost) and @after.all(id => other.after.has(id))
}

// Whether the keyboard lasts for one way of each job, with no jobs waiting on each other.
pub fn can_do_all(jobs: [Job], worn: Keyboard) -> Bool {
  claim every schedule: Schedule {
    if gets_all_done(schedule, jobs, worn) { result }
  }

  var dead_ends = Map<Size, Int>()
  search(jobs, worn, edit dead_ends)
}

// `dead_ends` counts how often each job has had no way that worked. It only affects the speed.
fn search(jobs: [Job], worn: Keyboard, edit dead_ends: Map<Size, Int>) -> Bool {
  claim every schedule: Schedule {
    if gets_all_done(schedule, jobs, worn) { result }
  }

  at = jobs.find_min_by(job => freedom(job, dead_ends.get(job.id) else 0)) else return true
  id = jobs[at].id
  for tried, way in jobs[at].ways {
    invariant every schedule: Schedule {
      if gets_all_done(schedule, jobs, worn) {
        every earlier in jobs[at].ways[..tried] { not earlier.suits(schedule, id) }
      }
    }

    if not worn.covers(way.cost) { continue }

    left = worn.less(way.cost)
    rest = others_given(jobs, at, way, left)
    if search(rest, left, edit dead_ends) { return true }
  }

  dead_ends.increment(id)
  false
}

// Jobs that leave no choice come first. Favoring the dead ends after those makes the slowest rounds
// about five times as fast.
fn freedom(job: Job, dead_ends: Int) -> (Size, F64) {
  (min(job.ways.size, 2), F64(job.ways.size) / (F64(dead_ends) + 1.0))
}

// What's left of the other jobs, once the one at this position is to be done in the chosen way.
fn others_given(jobs: [Job], at: Size, chosen: Way, left: Keyboard) -> List<Job> {
  proved require at < jobs.size
  claim result.size == jobs.size - 1
  claim every schedule: Schedule {
    every letter: Letter {
      spent_on(result, schedule, letter) + uses_of(letter, schedule.slot(jobs[at].id).letters)
        == spent_on(jobs, schedule, letter)
    }
  }

  claim every schedule: Schedule {
    if chosen.suits(schedule, jobs[at].id)
        and (every job in jobs { job.suits(schedule) })
        and every letter: Letter { spent_on(result, schedule, letter) <= left.left(letter) } {
      every job in result { job.suits(schedule) }
    }
  }

  id = jobs[at].id
  jobs[..at].map(job => job.given(id, chosen, left))
    + jobs[at + 1..].map(job => job.given(id, chosen, left))
}

// What's left of this job, once another is to be done in the chosen way.
fn Job.given(self, other: Size, chosen: Way, left: Keyboard) -> Job {
  claim result.id == @id
  claim every schedule: Schedule {
    if @suits(schedule) and chosen.suits(schedule, other) and every letter: Letter {
      uses_of(letter, schedule.slot(@id).letters) <= left.left(letter)
    } {
      result.suits(schedule)
    }
  }

  var ways = List<Way>()
  for way in @ways {
    if not left.covers(way.cost) { continue }

    // Waiting for the other job means waiting for all that it waits for, which can't be this one.
    if not way.after.has(other) {
      ways.push(way)
    } else if not chosen.after.has(@id) {
      ways.push(Way { ..way, after: way.after + chosen.after.filter(id => not way.after.has(id)) })
    }
  }

  Job { id: @id, ways }
}
