// Shares out a keyboard's presses among jobs that can each be done in several ways.
//
// Trying the jobs in every sequence would take far too long. This search picks a way for each, the
// most troublesome job first, and only makes sure that some sequence would suit those ways.
import ./keyboard { Keyboard }

// `after` has the ids of the jobs that have to be done first.
pub data Way { cost: Keyboard, after: List<Size> = [] }

pub data Job { id: Size, ways: List<Way> }

// Keeps only the ways that no other is as good as.
pub fn Job.new(id: Size, offered: [Way]) -> Job {
  var ways = List<Way>()
  for way in offered {
    if ways.any(other => other.is_as_good_as(way)) { continue }
    ways.retain(other => not way.is_as_good_as(other))
    ways.push(way)
  }

  Job { id, ways }
}

fn Way.is_as_good_as(self, other: Way) -> Bool {
  other.cost.covers(@cost) and @after.all(id => other.after.has(id))
}

// Whether the keyboard lasts for one way of each job, with no jobs waiting on each other.
pub fn can_do_all(jobs: [Job], worn: Keyboard) -> Bool {
  var dead_ends = Map<Size, Int>()
  search(jobs, worn, edit dead_ends)
}

// `dead_ends` counts how often each job has had no way that worked. It only affects the speed.
fn search(jobs: [Job], worn: Keyboard, edit dead_ends: Map<Size, Int>) -> Bool {
  at = jobs.find_min_by(job => freedom(job, dead_ends.get(job.id) else 0)) else return true
  id = jobs[at].id
  for way in jobs[at].ways {
    if not worn.covers(way.cost) { continue }

    left = worn.less(way.cost)
    rest = jobs[..at].map(job => job.given(id, way, left))
      + jobs[at + 1..].map(job => job.given(id, way, left))
    if search(rest, left, edit dead_ends) { return true }
  }

  dead_ends.increment(id)
  false
}

// Jobs that leave no choice come first. Favoring the dead ends after those makes the slowest rounds
// about five times as fast.
fn freedom(job: Job, dead_ends: Int) -> (Size, F64) {
  (min(job.ways.size, 2), F64(job.ways.size) / (F64(dead_ends) + 1.0))
}

// What's left of this job, once another is to be done in the chosen way.
fn Job.given(self, other: Size, chosen: Way, left: Keyboard) -> Job {
  var ways = List<Way>()
  for way in @ways {
    if not left.covers(way.cost) { continue }

    // Waiting for the other job means waiting for all that it waits for, which can't be this one.
    if not way.after.has(other) {
      ways.push(way)
    } else if not chosen.after.has(@id) {
      ways.push(Way { ..way, after: way.after + chosen.after.filter(id => not way.after.has(id)) })
    }
  }

  Job { id: @id, ways }
}
