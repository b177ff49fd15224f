// Gives each job a string, a day at a time. A string is bought longer when a job needs that.
part of lights

spec fn are_free_after(strings: [LightString], day: Int) -> Bool {
  every string in strings {
    every later in 0..day_count { later <= day or string.jobs[later] is none }
  }
}

spec fn are_left_or_free(strings: [LightString], day: Day) -> Bool {
  every string in strings { string.jobs[day] is none or string.stays_on(day) }
}

spec fn in_use(strings: [LightString], lamp: Lamp, day: Day) -> Int {
  strings.count(it => it.lamp == lamp and it.jobs[day] is not none)
}

// Books all five days in turn, starting with no strings.
fn book_days(plan: Plan, favored: Set<Id>) -> List<LightString> {
  var strings = List<LightString>()
  for day in 0..day_count {
    invariant are_free_after(strings, day - 1) and leaves_them_up(strings)
    invariant are_just_long_enough(strings, plan.supplies.light_step)
    invariant every job: Job {
      if is_booked(job, strings) { is_from(job, plan) }
    }

    invariant every lamp: Lamp {
      any busiest in 0..day_count { bought(strings, lamp) <= wanted(plan, lamp, busiest) }
    }

    invariant every id, strand in plan.strands {
      if strand.day < day and strand.material is :lights(lamp) {
        if job_for(plan, id, strand, lamp) returns job { is_booked(job, strings) }
      }
    }

    book_day(edit strings, day, jobs_on(plan, day), favored, plan.supplies.light_step)
  }

  strings
}

// The jobs whose strings can stay up choose first, so that no other job takes those away. `jobs`
// has the longest first, and the `favored` strands keep any string that's already right for them.
fn book_day(
  edit strings: List<LightString>,
  day: Day,
  jobs: [Job],
  favored: Set<Id>,
  step: StockLength,
) {
  proved require every job in jobs { job.day == day }
  proved require are_free_after(strings, day - 1) and leaves_them_up(strings)
  claim are_free_after(strings, day) and leaves_them_up(strings)
  claim every job in jobs { is_booked(job, strings) }
  claim every other: Job {
    if is_booked(other, old strings) { is_booked(other, strings) }
  }

  claim every job: Job {
    if is_booked(job, strings) { jobs.has(job) or is_booked(job, old strings) }
  }

  claim if are_just_long_enough(old strings, step) { are_just_long_enough(strings, step) }

  claim every lamp: Lamp {
    bought(strings, lamp) == max(bought(old strings, lamp), asked(jobs, lamp))
  }

  var waiting = book_in_place(
    edit strings,
    day,
    jobs,
    step,
    (string, job) => favored.has(job.strand) and string.is_already_right_for(job),
  )
  waiting = book_in_place(edit strings, day, waiting, step, (string, job) => string.reaches(job))

  // Any that's still in place has to be made longer, so it goes to the shortest job there.
  waiting = book_in_place(edit strings, day, waiting.reversed(), step, (_, _) => true).reversed()

  for at, job in waiting {
    invariant every any_job in jobs { is_booked(any_job, strings) or waiting[at..].has(any_job) }
    invariant every it in waiting { it.day == day and jobs.has(it) and wastes_none(strings, it) }
    invariant every it: Job {
      if is_booked(it, strings) { jobs.has(it) or is_booked(it, old strings) }
    }

    invariant every lamp: Lamp {
      in_use(strings, lamp, day) + asked(waiting[at..], lamp) == asked(jobs, lamp)
        and bought(strings, lamp) == max(bought(old strings, lamp), in_use(strings, lamp, day))
    }

    book(edit strings, job, step)
  }
}

// Books each job that finds a string in place that suits it, and returns the others.
fn book_in_place(
  edit strings: List<LightString>,
  day: Day,
  jobs: [Job],
  step: StockLength,
  suits: fn(LightString, Job) -> Bool,
) -> List<Job> {
  proved require every job in jobs { job.day == day }
  proved require are_free_after(strings, day)
    and leaves_them_up(strings)
    and are_left_or_free(strings, day)
  claim are_free_after(strings, day) and leaves_them_up(strings) and are_left_or_free(strings, day)
  claim every job in jobs { is_booked(job, strings) or result.has(job) }
  claim every other: Job {
    if is_booked(other, old strings) { is_booked(other, strings) }
  }

  claim every job: Job {
    if is_booked(job, strings) { jobs.has(job) or is_booked(job, old strings) }
  }

  claim if are_just_long_enough(old strings, step) { are_just_long_enough(strings, step) }

  claim every job in result {
    jobs.has(job) and every it in strings {
      not (it.is_free_for(job) and it.could_stay_for(job) and suits(it, job))
    }
  }

  claim every lamp: Lamp {
    bought(strings, lamp) == bought(old strings, lamp)
      and in_use(strings, lamp, day) + asked(result, lamp)
        == in_use(old strings, lamp, day) + asked(jobs, lamp)
  }

  var waiting = List<Job>()
  for job in jobs {
    if strings.any(it => it.is_free_for(job) and it.is_already_up_for(job) and suits(it, job)) {
      book(edit strings, job, step)
    } else {
      waiting.push(job)
    }
  }

  waiting
}

// Gives the job to the best string that's free, or else to a new one.
fn book(edit strings: List<LightString>, job: Job, step: StockLength) {
  claim every other: Job {
    is_booked(other, strings) == (other == job or is_booked(other, old strings))
  }

  claim if are_just_long_enough(old strings, step) { are_just_long_enough(strings, step) }

  // No string is added while one of its kind lies unused.
  claim every lamp: Lamp {
    in_use(strings, lamp, job.day) == in_use(old strings, lamp, job.day) + Int(lamp == job.lamp)
      and bought(strings, lamp) == max(bought(old strings, lamp), in_use(strings, lamp, job.day))
  }

  // These let a day be booked one job at a time, without undoing what the earlier ones kept.
  spec can_stay = any it in old strings { it.jobs[job.day] is none and it.could_stay_for(job) }
  claim if are_free_after(old strings, job.day) { are_free_after(strings, job.day) }
  claim if can_stay and are_left_or_free(old strings, job.day) {
    are_left_or_free(strings, job.day)
  }

  claim every other: Job {
    if other.day <= job.day and wastes_none(old strings, other) { wastes_none(strings, other) }
  }

  claim if are_free_after(old strings, job.day)
      and leaves_them_up(old strings)
      and (can_stay or wastes_none(old strings, job)) {
    leaves_them_up(strings)
  }

  if best_string(strings, job) is some(at) {
    strings[at].take_on(job, step)
  } else {
    strings.push(LightString(job, step))
  }
}

fn best_string(strings: [LightString], job: Job) -> Size? {
  claim if result is some(at) { at < strings.size and strings[at].is_free_for(job) }
  claim (result is none) == not strings.any(it => it.is_free_for(job))

  // One that's in place is always preferred. One that's moved is the shortest that reaches, or the
  // longest if none does.
  claim if result is some(at) and not strings[at].could_stay_for(job) {
    every other in strings {
      if other.is_free_for(job) {
        not other.could_stay_for(job)
          and if other.length >= job.reach {
            job.reach <= strings[at].length <= other.length
          } else {
            strings[at].length >= other.length
          }
      }
    }
  }

  var best: Size? = none
  for at, string in strings {
    if not string.is_free_for(job) { continue }
    if best is some(other) and strings[other].misfit(job) <= string.misfit(job) { continue }
    best = at
  }

  best
}

// How badly a string suits a job. The fields are compared in order, so the first counts most.
data Misfit {
  has_to_be_put_up: Bool,
  needs_a_new_sag: Bool,
  is_too_short: Bool,
  // The nearest in length leaves the long ones for the jobs that need them, or has least added.
  length_gap: Int,
}

Misfit is Ordered

fn LightString.misfit(self, job: Job) -> Misfit {
  Misfit {
    has_to_be_put_up: not @is_already_up_for(job),
    needs_a_new_sag: not @is_already_right_for(job),
    is_too_short: not @reaches(job),
    length_gap: (@length - job.reach).abs(),
  }
}
