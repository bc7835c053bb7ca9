// Why no win is missed. Any keys that win give a schedule for the jobs: each order's slot has the
// search that fetched it, and each department's has the search that first opened it.
part of needs

// The job that this key does, if it does one.
spec fn job_done(now: State, key: Key) -> Int? {
  match key {
    :fetch => now.room.items.find_where(item => now.is_match(item))
    :open => now.room.items.size
      + try now.room.departments.find_where(name => name.bytes.contains(now.search))
    else => none
  }
}

spec fn with_slot(schedule: Schedule, id: Int, slot: Slot) -> Schedule {
  require 0 <= id < schedule.slots.size

  Schedule { slots: schedule.slots.with_item_at(id, slot) }
}

spec fn noted(schedule: Schedule, now: State, key: Key, time: Int, end: Int) -> Schedule {
  id = job_done(now, key) else return schedule
  if not 0 <= id < schedule.slots.size or schedule.slots[id].time != end { return schedule }
  with_slot(schedule, id, Slot { time, letters: now.search })
}

// A job's time is its key's position. One that isn't done has the time `end`, and no letters.
spec fn schedule_of(start: State, keys: [Key], end: Int) -> Schedule {
  key = keys.last()
    else return Schedule { slots: range_list(0, job_count(start)).map(_ => Slot { time: end }) }

  earlier = keys[..keys.size - 1]
  now = start.after_all(earlier) else return Schedule { slots: [] }
  noted(schedule_of(start, earlier, end), now, key, earlier.size, end)
}

spec fn job_count(start: State) -> Int { start.room.items.size + start.room.departments.size }

spec fn spent_in(slots: [Slot], letter: Letter) -> Int {
  slots.sum(slot => uses_of(letter, slot.letters))
}

spec fn can_spell(worn: Keyboard, letters: [u8]) -> Bool {
  every letter: Letter { uses_of(letter, letters) <= worn.left(letter) }
}

// Whether this list could have been open at this time.
spec fn was_open(start: State, schedule: Schedule, listing: Listing, time: Int) -> Bool {
  :department(name) = listing else return true
  listing == start.listing
    or start.room.departments.find_where(other => other == name) is some(at)
      and schedule.slot(start.room.items.size + at).time < time
}

// Whether an order's slot has a search that left it the sole match in this list, by that time.
spec fn was_fetched(start: State, schedule: Schedule, order: Int, listing: Listing) -> Bool {
  slot = schedule.slot(order)
  searched = State { room: start.room, listing, search: slot.letters }
  0 <= order < start.room.items.size
    and searched.is_match(start.room.items[order])
    and was_open(start, schedule, listing, slot.time)
    and every at, item in start.room.items {
      if at != order and searched.is_match(item) {
        item.status is :ordered and schedule.slot(at).time < slot.time
      }
    }
}

spec fn is_filled(start: State, schedule: Schedule, order: Int) -> Bool {
  0 <= order < start.room.items.size
    and (was_fetched(start, schedule, order, :everything)
      or was_fetched(start, schedule, order, :department(start.room.items[order].department)))
}

spec fn is_opened(start: State, schedule: Schedule, department: Int) -> Bool {
  search = schedule.slot(start.room.items.size + department).letters
  State { room: start.room, search }.is_sole_department(department)
}

// What's true of the schedule once `time` keys have led from `start` to `now`.
spec fn is_record(start: State, now: State, schedule: Schedule, time: Int, end: Int) -> Bool {
  schedule.slots.size == job_count(start)
    and now.room.departments == start.room.departments
    and now.room.items.size == start.room.items.size
    and was_open(start, schedule, now.listing, time)
    and (every slot in schedule.slots { slot.time < time or slot.time == end })
    and (every at, item in start.room.items {
      now.room.items[at]
        == if schedule.slots[at].time == end { item } else { Item { ..item, status: :fetched } }
    })
    and (every at, item in start.room.items {
      schedule.slots[at].time == end or item.status is :ordered and is_filled(start, schedule, at)
    })
    and every at in 0..start.room.departments.size {
      schedule.slots[start.room.items.size + at].time == end or is_opened(start, schedule, at)
    }
}

// What's true of it once the game is won.
spec fn is_complete(start: State, schedule: Schedule, worn: Keyboard) -> Bool {
  schedule.slots.size == job_count(start)
    and (every letter: Letter { spent_in(schedule.slots, letter) <= worn.left(letter) })
    and (every slot in schedule.slots { can_spell(worn, slot.letters) })
    and (every at, item in start.room.items {
      if item.status is :ordered { is_filled(start, schedule, at) }
    })
    and every department in 0..start.room.departments.size {
      is_opened(start, schedule, department) or every at, item in start.room.items {
        if item.status is :ordered {
          schedule.slots[at].time < schedule.slots[start.room.items.size + department].time
        }
      }
    }
}

// Whatever else the search matched at the start has been fetched by now, and so has an earlier
// time.
proof fn fetch_is_recorded(start: State, now: State, schedule: Schedule, time: Int, end: Int) {
  require is_record(start, now, schedule, time, end), time < end
  claim if now.after(:fetch) is some(next) {
    is_record(start, next, noted(schedule, now, :fetch, time, end), time + 1, end)
  }
}

proof fn keys_are_recorded(start: State, keys: [Key], end: Int) {
  require keys.size <= end
  claim if start.after_all(keys) is some(now) {
    is_record(start, now, schedule_of(start, keys, end), keys.size, end)
  }

  if keys.last() is some(key) {
    earlier = keys[..keys.size - 1]
    keys_are_recorded(start, earlier, end)
    if start.after_all(earlier) is some(now) {
      schedule = schedule_of(start, earlier, end)
      if key is :fetch { fetch_is_recorded(start, now, schedule, earlier.size, end) }
    }
  }
}

// Each letter in the schedule or the search was pressed, and none is counted twice.
proof fn letters_were_pressed(start: State, keys: [Key], end: Int, letter: Letter) {
  require start.search.is_empty()
  claim if start.after_all(keys) is some(now) {
    spent_in(schedule_of(start, keys, end).slots, letter) + uses_of(letter, now.search)
      <= presses_of(letter, keys)
  }

  if not keys.is_empty() {
    letters_were_pressed(start, keys[..keys.size - 1], end, letter)
  }
}

proof fn a_win_has_a_schedule(start: State, keys: [Key], worn: Keyboard) {
  require start.search.is_empty(), start.is_won_by(keys), worn.lasts_for(keys)

  spec schedule = schedule_of(start, keys, keys.size)
  claim is_complete(start, schedule, worn)

  keys_are_recorded(start, keys, keys.size)
  prove every letter: Letter { spent_in(schedule.slots, letter) <= worn.left(letter) } by {
    letters_were_pressed(start, keys, keys.size, letter)
  }
}
