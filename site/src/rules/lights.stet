// Works out which light strings are needed, and where each one hangs on each day.
//
// A light string isn't cut or joined. It can do any job of its own kind that isn't longer than it
// is, with the rest coiled at one end. Lengths are in centimeters.
import ./materials { Lamp, StockLength, whole_lengths }
import ./plan { Day, Id, Plan, Sag, Strand, day_count }

// A strand of lights that has to be hung. `ends` has the lower anchor number first.
pub data Job { strand: Id, day: Day, lamp: Lamp, ends: (Id, Id), sag: Sag, length: Size }

// There's one place for each day, so a string can't be wanted in two places at once.
pub type LightString {
  pub readonly lamp: Lamp,
  pub readonly length: Size,
  pub readonly jobs: [Job?; day_count],
}
  // It's of the right kind for each of its jobs, and long enough.
  claim every day, booked in @jobs {
    if booked is some(job) {
      job.day == day and job.lamp == @lamp and job.length <= @length
    }
  }

fn LightString.new(job: Job, step: StockLength) -> LightString {
  claim result.jobs[job.day] == job

  var jobs: [Job?; day_count] = [none; day_count]
  jobs[job.day] = job
  LightString { lamp: job.lamp, length: whole_lengths(job.length, step) * step, jobs }
}

fn LightString.can_do(self, job: Job) -> Bool {
  @jobs[job.day] is none and @lamp == job.lamp and @length >= job.length
}

fn LightString.job_before(self, day: Day) -> Job? {
  if day == 0 { none } else { @jobs[day - 1] }
}

fn LightString.is_already_up_for(self, job: Job) -> Bool {
  @job_before(job.day) is some(before) and before.ends == job.ends
}

// What the crew does with a string before a day's ceremony.
pub table Step | label: Str {
  new          | "New"
  stays        | "Stays up"
  resagged     | "Stays up, new sag"
  reused       | "Reused"
  taken_down   | "Take down"
  idle         | "Not up"
}

pub fn LightString.step(self, day: Day) -> Step {
  // It's left up exactly when it hung between the same anchors on the day before.
  claim (result is :stays | :resagged)
    == (day > 0
      and @jobs[day] is some(job)
      and @jobs[day - 1] is some(before)
      and job.ends == before.ends)

  match (@job_before(day), @jobs[day]) {
    (none, none) => :idle
    (some(_), none) => :taken_down
    (some(before), some(job)) if before.ends == job.ends => if before.sag == job.sag {
      :stays
    } else {
      :resagged
    }
    else => if @jobs[..day].all(job => job is none) { :new } else { :reused }
  }
}

spec fn is_booked(job: Job, strings: [LightString]) -> Bool {
  any string in strings { string.jobs[job.day] == job }
}

// Gives the job to a string that can do it, or else to a new one. One that's already in place is
// best, and after that the shortest, which leaves the long ones for the jobs that need them.
fn book(edit strings: List<LightString>, job: Job, step: StockLength) {
  claim is_booked(job, strings)
  claim every other: Job {
    if is_booked(other, old strings) { is_booked(other, strings) }
  }

  // No string is added while one that would do lies unused.
  claim strings.size == old strings.size + if old strings.any(it => it.can_do(job)) { 0 } else { 1 }

  if best_string(strings, job) is some(at) {
    strings[at].jobs[job.day] = job
  } else {
    strings.push(LightString(job, step))
  }
}

fn best_string(strings: [LightString], job: Job) -> Size? {
  claim if result is some(at) { at < strings.size and strings[at].can_do(job) }
  claim (result is none) == not strings.any(it => it.can_do(job))

  var best: Size? = none
  for at, string in strings {
    if not string.can_do(job) { continue }
    if best is some(other) and strings[other].trouble(job) <= string.trouble(job) { continue }
    best = at
  }

  best
}

fn LightString.trouble(self, job: Job) -> (Bool, Bool, Size) {
  is_in_place = @is_already_up_for(job)
  (not is_in_place, not (is_in_place and @job_before(job.day)?.sag == job.sag), @length)
}

// The jobs whose strings can stay up choose first, so that no other job takes those away.
fn book_day(edit strings: List<LightString>, jobs: [Job], step: StockLength) {
  claim every job in jobs { is_booked(job, strings) }
  claim every other: Job {
    if is_booked(other, old strings) { is_booked(other, strings) }
  }

  var waiting = List<Job>()
  for job in jobs {
    if strings.any(it => it.can_do(job) and it.is_already_up_for(job)) {
      book(edit strings, job, step)
    } else {
      waiting.push(job)
    }
  }

  for at, job in waiting {
    invariant every any_job in jobs { is_booked(any_job, strings) or waiting[at..].has(any_job) }

    book(edit strings, job, step)
  }
}

fn job_for(plan: Plan, id: Id, strand: Strand, lamp: Lamp) -> Job {
  ends = (min(strand.from, strand.to), max(strand.from, strand.to))
  Job { strand: id, day: strand.day, lamp, ends, sag: strand.sag, length: plan.length(strand) }
}

// A day's strands of lights, with the longest first.
fn jobs_on(plan: Plan, day: Day) -> List<Job> {
  claim every id, strand in plan.strands {
    if strand.day == day and strand.material is :lights(lamp) {
      result.has(job_for(plan, id, strand, lamp))
    }
  }

  var jobs = List<Job>()
  for id, strand in plan.strands {
    if strand.day == day and strand.material is :lights(lamp) {
      jobs.push(job_for(plan, id, strand, lamp))
    }
  }

  jobs.sorted_by(job => -job.length)
}

// All the strings that the wedding needs, in the order in which they first go up.
pub fn light_strings(plan: Plan) -> List<LightString> {
  // Every strand of lights has a string to itself on its day, of the right kind and long enough.
  claim every id, strand in plan.strands {
    if strand.material is :lights(lamp) and job_for(plan, id, strand, lamp) returns job {
      any string in result {
        string.jobs[strand.day]?.strand == id
          and string.lamp == lamp
          and string.length >= job.length
      }
    }
  }

  var strings = List<LightString>()
  for day in 0..day_count {
    invariant every id, strand in plan.strands {
      if strand.day < day and strand.material is :lights(lamp) {
        if job_for(plan, id, strand, lamp) returns job { is_booked(job, strings) }
      }
    }

    book_day(edit strings, jobs_on(plan, day), plan.supplies.light_step)
  }

  strings
}

// The label that's tied to the string at this position, such as "L3".
pub fn string_name(position: Int) -> Text { "L{position + 1}" }
