// Works out which light strings are needed, and where each one hangs on each day.
//
// A light string isn't cut or joined, and what a job doesn't need of it is wound on the anchors.
// Nothing is bought until all the days are planned, so a string can be made longer for a later job.
// Lengths are in centimeters.
import ./materials { Lamp, StockLength, whole_lengths }
import ./plan { Day, Id, Plan, Sag, Strand, day_count }

part lights/booking, lights/favoring

// A strand of lights that has to be hung. `ends` has the lower anchor number first, and `reach` is
// how long its string has to be: the strand's length, and the allowance at each end.
pub data Job { strand: Id, day: Day, lamp: Lamp, ends: (Id, Id), sag: Sag, reach: Size }

// There's one place for each day, so a string can't be wanted in two places at once.
pub type LightString {
  pub readonly lamp: Lamp,
  pub readonly length: Size,
  pub readonly jobs: [Job?; day_count],
}
  // It's of the right kind for each of its jobs, and long enough.
  claim every day, booked in @jobs {
    if booked is some(job) {
      job.day == day and job.lamp == @lamp and job.reach <= @length
    }
  }

fn LightString.new(job: Job, step: StockLength) -> LightString {
  claim result.jobs[job.day] == job and result.is_just_long_enough(step)

  var jobs: [Job?; day_count] = [none; day_count]
  jobs[job.day] = job
  LightString { lamp: job.lamp, length: whole_lengths(job.reach, step) * step, jobs }
}

fn LightString.is_free_for(self, job: Job) -> Bool { @jobs[job.day] is none and @lamp == job.lamp }

fn LightString.reaches(self, job: Job) -> Bool { @length >= job.reach }

fn LightString.take_on(edit self, job: Job, step: StockLength) {
  proved require @is_free_for(job)
  claim @lamp == old @lamp
  claim every day in 0..day_count {
    @jobs[day] == if day == job.day { some(job) } else { old @jobs[day] }
  }

  claim if (old self).is_just_long_enough(step) { @is_just_long_enough(step) }

  if not @reaches(job) { @length = whole_lengths(job.reach, step) * step }
  @jobs[job.day] = job
}

fn LightString.job_before(self, day: Day) -> Job? {
  if day == 0 { none } else { @jobs[day - 1] }
}

fn LightString.is_already_up_for(self, job: Job) -> Bool {
  @job_before(job.day) is some(before) and before.ends == job.ends
}

fn LightString.is_already_right_for(self, job: Job) -> Bool {
  @job_before(job.day) is some(before)
    and (before.sag, before.ends, before.lamp) == (job.sag, job.ends, job.lamp)
}

spec fn is_booked(job: Job, strings: [LightString]) -> Bool {
  any string in strings { string.jobs[job.day] == job }
}

// It's a whole number of steps, and one fewer wouldn't reach one of its jobs.
spec fn LightString.is_just_long_enough(self, step: StockLength) -> Bool {
  @length % step == 0
    and any day in 0..day_count { @jobs[day] is some(job) and job.reach > @length - step }
}

spec fn are_just_long_enough(strings: [LightString], step: StockLength) -> Bool {
  every string in strings { string.is_just_long_enough(step) }
}

// Whether it hung between the job's anchors on the day before, and is of its kind.
spec fn LightString.could_stay_for(self, job: Job) -> Bool {
  job.day > 0 and @jobs[job.day - 1]?.ends == job.ends and @lamp == job.lamp
}

spec fn LightString.stays_on(self, day: Day) -> Bool {
  day > 0 and @jobs[day] is some(job) and @jobs[day - 1]?.ends == job.ends
}

// Every string that could stay up for this job is staying up, for it or for its neighbor.
spec fn wastes_none(strings: [LightString], job: Job) -> Bool {
  every string in strings { not string.could_stay_for(job) or string.stays_on(job.day) }
}

// No string comes down while another is put up to do what it could have done.
spec fn leaves_them_up(strings: [LightString]) -> Bool {
  every string in strings {
    every day in 0..day_count {
      if string.jobs[day] is some(job) { string.stays_on(day) or wastes_none(strings, job) }
    }
  }
}

spec fn bought(strings: [LightString], lamp: Lamp) -> Int { strings.count(it => it.lamp == lamp) }

spec fn asked(jobs: [Job], lamp: Lamp) -> Int { jobs.count(it => it.lamp == lamp) }

spec fn wanted(plan: Plan, lamp: Lamp, day: Int) -> Int {
  plan.strands.values().count(it => it.day == day and it.material == :lights(lamp))
}

fn job_for(plan: Plan, id: Id, strand: Strand, lamp: Lamp) -> Job {
  // The claims below know a strand only by its job, so the job has to describe it truly.
  claim result.strand == id and result.day == strand.day and result.lamp == lamp
  claim result.sag == strand.sag
  claim result.reach == plan.length(strand) + 2 * plan.supplies.light_allowance
  claim result.ends.0 <= result.ends.1
  claim result.ends == (strand.from, strand.to) or result.ends == (strand.to, strand.from)

  reach = plan.length(strand) + 2 * plan.supplies.light_allowance
  Job { strand: id, day: strand.day, lamp, ends: strand.ends(), sag: strand.sag, reach }
}

pub spec fn is_from(job: Job, plan: Plan) -> Bool {
  plan.strands.get(job.strand) is some(strand)
    and strand.material == :lights(job.lamp)
    and (job.day, job.sag) == (strand.day, strand.sag)
    and job.reach == plan.length(strand) + 2 * plan.supplies.light_allowance
    and job.ends == (min(strand.from, strand.to), max(strand.from, strand.to))
}

// A day's strands of lights, with the longest first.
fn jobs_on(plan: Plan, day: Day) -> List<Job> {
  claim every job in result { job.day == day and is_from(job, plan) }
  claim every lamp: Lamp { asked(result, lamp) == wanted(plan, lamp, day) }
  claim every id, strand in plan.strands {
    if strand.day == day and strand.material is :lights(lamp) {
      result.has(job_for(plan, id, strand, lamp))
    }
  }

  var jobs = List<Job>()
  for id, strand in plan.strands {
    if strand.day == day and strand.material is :lights(lamp) {
      jobs.push(job_for(plan, id, strand, lamp))
    }
  }

  jobs.sorted_by(job => -job.reach)
}

// All the strings that the wedding needs, in the order in which they first go up.
pub fn light_strings(plan: Plan) -> List<LightString> {
  // Every strand of lights has a string to itself on its day, of the right kind and long enough.
  claim every id, strand in plan.strands {
    if strand.material is :lights(lamp) and job_for(plan, id, strand, lamp) returns job {
      any string in result {
        string.jobs[strand.day]?.strand == id and string.lamp == lamp and string.length >= job.reach
      }
    }
  }

  // None is taken down or moved while another goes up to do what it could have done.
  claim leaves_them_up(result)

  // No more of a kind are bought than hang on that kind's busiest day.
  claim every lamp: Lamp {
    any day in 0..day_count { bought(result, lamp) <= wanted(plan, lamp, day) }
  }

  // Each is the fewest whole steps that reach its longest job, and every job is one of the plan's.
  claim are_just_long_enough(result, plan.supplies.light_step)
  claim every job: Job {
    if is_booked(job, result) { is_from(job, plan) }
  }

  // Whether a new sag saves any length shows only once every string's length is known. Where it
  // saves none, the strand that lost its string is favored, and the days are booked again.
  var favored = Set<Id>()
  loop {
    strings = book_days(plan, favored)
    newly_favored = strands_to_favor(strings, favored)
    if newly_favored.is_empty() { return strings }
    for id in newly_favored { favored.add(id) }
  }
}

// The position of the string that hangs as this strand.
pub fn string_for(strings: [LightString], day: Day, strand: Id) -> Size {
  claim result < strings.size and strings[result].jobs[day]?.strand == strand

  strings.find_where(string => string.jobs[day]?.strand == strand)
    else panic("every strand of lights has a string")
}

// The label that's tied to the string at this position, such as "L3".
pub fn string_name(position: Int) -> Text { "L{position + 1}" }
