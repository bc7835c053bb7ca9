import random

fn presses(letters: Str) -> Keyboard {
  Keyboard.just_for(letters) else panic("no keyboard has {letters}")
}

fn way(letters: Str, after: [Size] = []) -> Way { Way { cost: presses(letters), after } }

fn numbered(ways: [List<Way>]) -> List<Job> {
  List.filled_by(ways.size, id => Job { id, ways: ways[id] })
}

test "two jobs can't both have a letter's last press" {
  jobs = numbered([[way("a"), way("bc")], [way("ab")]])
  expect can_do_all(jobs, presses(each("aab", "abbc")))
  expect not can_do_all(jobs, presses(each("abc", "aacc")))
}

test "jobs can wait in a line, but not in a ring" {
  jobs = numbered([[way("", [1])], [way("", [2])], [way("", [0]), way("z")]])
  expect can_do_all(jobs, presses("z"))
  expect not can_do_all(jobs, presses("abc"))
}

test "a way is kept unless another needs no more presses and waits for no more" {
  job = Job.new(0, [way("ab"), way("abc"), way("a", [1, 2]), way("a", [1]), way("ac", [1])])
  expect job.ways == [way("ab"), way("a", [1])]
}

// Does the jobs in every sequence, and in every way.
fn can_do_in_turn(waiting: [Job], worn: Keyboard) -> Bool {
  waiting.is_empty() or waiting.any(job => job.ways.any(way => {
    worn.covers(way.cost)
      and not waiting.any(other => way.after.has(other.id))
      and can_do_in_turn(waiting.filter(other => other.id != job.id), worn.less(way.cost))
  }))
}

test "the search agrees with trying every sequence" (seed: u32) {
  var rng = random.new(seed), jobs = List<Job>()
  for id in 0..5 {
    others = List.filled_by(5, at => Size(at)).filter(other => other != id)
    ways = List.filled_by(3, _ => {
      letters = rng.sample("aabbccdd".bytes, rng.below(3)).utf8_lossy()
      way(letters, rng.sample(others, rng.below(3)))
    })

    jobs.push(Job { id, ways })
  }

  worn = presses("aabbcd")
  expect can_do_all(jobs.map(job => Job.new(job.id, job.ways)), worn) == can_do_in_turn(jobs, worn)
}
