// Works out which light strings are needed, and where each one hangs on each day.
//
// A light string isn't cut or joined. It can do any job of its own kind that isn't longer than it
// is, with the rest coiled at one end. Lengths are in centimeters.
import ./materials { Lamp, StockLength, whole_lengths }
import ./plan { Day, Id, Plan, Sag, Strand, day_count }

// A strand of lights that has to be hung. `ends` has the lower anchor number first.
pub data Job { strand: Id, day: Day, lamp: Lamp, ends: (Id, Id), sag: Sag, length: Size }

// There's one place for each day, so a string can't be wanted in two places at once.
pub type LightString {
  pub readonly lamp: Lamp,
  pub readonly length: Size,
  pub readonly jobs: [Job?; day_count],
}
  // It's of the right kind for each of its jobs, and long enough.
  claim every day, booked in @jobs {
    if booked is some(job) {
      job.day == day and job.lamp == @lamp and job.length <= @length
    }
  }

fn LightString.new(job: Job, step: StockLength) -> LightString {
  claim result.jobs[job.day] == job

  var jobs: [Job?; day_count] = [none; day_count]
  jobs[job.day] = job
  LightString { lamp: job.lamp, length: whole_lengths(job.length, step) * step, jobs }
}

fn LightString.can_do(self, job: Job) -> Bool {
  @jobs[job.day] is none and @lamp == job.lamp and @length >= job.length
}

fn LightString.job_before(self, day: Day) -> Job? {
  if day == 0 { none } else { @jobs[day - 1] }
}

fn LightString.is_already_up_for(self, job: Job) -> Bool {
  @job_before(job.day) is some(before) and before.ends == job.ends
}

// What the crew does with a string before a day's ceremony.
pub table Step | label: Str {
  new          | "New"
  stays        | "Stays up"
  resagged     | "Stays up, new sag"
  reused       | "Reused"
  taken_down   | "Take down"
  idle         | "Not up"
}

pub fn LightString.step(self, day: Day) -> Step {
  // It's left up exactly when it hung between the same anchors on the day before.
  claim (result is :stays | :resagged)
    == (day > 0
      and @jobs[day] is some(job)
      and @jobs[day - 1] is some(before)
      and job.ends == before.ends)

  match (@job_before(day), @jobs[day]) {
    (none, none) => :idle
    (some(_), none) => :taken_down
    (some(before), some(job)) if before.ends == job.ends => if before.sag == job.sag {
      :stays
    } else {
      :resagged
    }
    else => if @jobs[..day].all(job => job is none) { :new } else { :reused }
  }
}

// Whether it comes down from one place to go up in another, and isn't fetched from the store.
pub fn LightString.moves_on(self, day: Day) -> Bool {
  @step(day) == :reused and @job_before(day) is not none
}

spec fn is_booked(job: Job, strings: [LightString]) -> Bool {
  any string in strings { string.jobs[job.day] == job }
}

// Whether it hung between the job's anchors on the day before, and is of its kind.
spec fn LightString.could_stay_for(self, job: Job) -> Bool {
  job.day > 0 and @jobs[job.day - 1]?.ends == job.ends and @lamp == job.lamp
}

spec fn LightString.stays_on(self, day: Day) -> Bool {
  day > 0 and @jobs[day] is some(job) and @jobs[day - 1]?.ends == job.ends
}

// Every string that could stay up for this job is staying up, for it or for its neighbor.
spec fn wastes_none(strings: [LightString], job: Job) -> Bool {
  every string in strings { not string.could_stay_for(job) or string.stays_on(job.day) }
}

// No string comes down while another is put up to do what it could have done.
spec fn leaves_them_up(strings: [LightString]) -> Bool {
  every string in strings {
    every day in 0..day_count {
      if string.jobs[day] is some(job) { string.stays_on(day) or wastes_none(strings, job) }
    }
  }
}

spec fn are_free_after(strings: [LightString], day: Int) -> Bool {
  every string in strings {
    every later in 0..day_count { later <= day or string.jobs[later] is none }
  }
}

spec fn are_left_or_free(strings: [LightString], day: Day) -> Bool {
  every string in strings { string.jobs[day] is none or string.stays_on(day) }
}

spec fn bought(strings: [LightString], lamp: Lamp) -> Int { strings.count(it => it.lamp == lamp) }

spec fn wanted(plan: Plan, lamp: Lamp, day: Int) -> Int {
  plan.strands.values().count(it => it.day == day and it.material == :lights(lamp))
}

// Gives the job to a string that can do it, or else to a new one. One that's already in place is
// best, and after that the shortest, which leaves the long ones for the jobs that need them.
fn book(edit strings: List<LightString>, job: Job, step: StockLength) {
  claim is_booked(job, strings)
  claim every other: Job {
    if is_booked(other, old strings) { is_booked(other, strings) }
  }

  // No string is added while one that would do lies unused.
  claim strings.size == old strings.size + if old strings.any(it => it.can_do(job)) { 0 } else { 1 }

  // These let a day be booked one job at a time, without undoing what the earlier ones kept.
  spec can_stay = any it in old strings { it.jobs[job.day] is none and it.could_stay_for(job) }
  claim if are_free_after(old strings, job.day) { are_free_after(strings, job.day) }
  claim if can_stay and are_left_or_free(old strings, job.day) {
    are_left_or_free(strings, job.day)
  }

  claim every other: Job {
    if other.day <= job.day and wastes_none(old strings, other) { wastes_none(strings, other) }
  }

  claim if are_free_after(old strings, job.day)
      and leaves_them_up(old strings)
      and (can_stay or wastes_none(old strings, job)) {
    leaves_them_up(strings)
  }

  if best_string(strings, job) is some(at) {
    strings[at].jobs[job.day] = job
  } else {
    strings.push(LightString(job, step))
  }
}

fn best_string(strings: [LightString], job: Job) -> Size? {
  claim if result is some(at) { at < strings.size and strings[at].can_do(job) }
  claim (result is none) == not strings.any(it => it.can_do(job))

  // One that's in place is always preferred, and one that's moved is the shortest that would do.
  claim if result is some(at) and not strings[at].could_stay_for(job) {
    every other in strings {
      if other.can_do(job) {
        not other.could_stay_for(job) and other.length >= strings[at].length
      }
    }
  }

  var best: Size? = none
  for at, string in strings {
    if not string.can_do(job) { continue }
    if best is some(other) and strings[other].trouble(job) <= string.trouble(job) { continue }
    best = at
  }

  best
}

fn LightString.trouble(self, job: Job) -> (Bool, Bool, Size) {
  is_in_place = @is_already_up_for(job)
  (not is_in_place, not (is_in_place and @job_before(job.day)?.sag == job.sag), @length)
}

// The jobs whose strings can stay up choose first, so that no other job takes those away.
fn book_day(edit strings: List<LightString>, day: Day, jobs: [Job], step: StockLength) {
  proved require every job in jobs { job.day == day }
  proved require are_free_after(strings, day - 1) and leaves_them_up(strings)
  claim are_free_after(strings, day) and leaves_them_up(strings)
  claim every job in jobs { is_booked(job, strings) }
  claim every other: Job {
    if is_booked(other, old strings) { is_booked(other, strings) }
  }

  var waiting = List<Job>()
  for job in jobs {
    invariant are_free_after(strings, day)
      and leaves_them_up(strings)
      and are_left_or_free(strings, day)

    if strings.any(it => it.can_do(job) and it.is_already_up_for(job)) {
      book(edit strings, job, step)
    } else {
      waiting.push(job)
    }
  }

  for at, job in waiting {
    invariant every any_job in jobs { is_booked(any_job, strings) or waiting[at..].has(any_job) }
    invariant every it in waiting { it.day == day and wastes_none(strings, it) }

    book(edit strings, job, step)
  }
}

// The longest job chooses first, so it may have taken a string that was just right for a shorter
// one. Each trade leaves one more string untouched, so they come to an end.
fn spare_the_sags(edit strings: List<LightString>, day: Day) {
  proved require are_free_after(strings, day) and leaves_them_up(strings)
  claim are_free_after(strings, day) and leaves_them_up(strings)
  claim every job: Job {
    if is_booked(job, old strings) { is_booked(job, strings) }
  }

  while next_trade(strings, day) is some((one, other)) {
    (longer, shorter) = (strings[one].jobs[day], strings[other].jobs[day])
    strings[one].jobs[day] = shorter
    strings[other].jobs[day] = longer
  }
}

fn next_trade(strings: [LightString], day: Day) -> (Size, Size)? {
  claim if result is some((one, other)) {
    one < strings.size and other < strings.size and strings[one].should_trade(strings[other], day)
  }

  for one, string in strings {
    if string.step(day) != :resagged { continue }
    if strings.find_where(it => string.should_trade(it, day)) is some(other) { return (one, other) }
  }

  none
}

// Whether the other string is being hung just as this one already is, and could do this one's job.
fn LightString.should_trade(self, other: LightString, day: Day) -> Bool {
  (some(before), some(mine), some(theirs)) =
    (@job_before(day), @jobs[day], other.jobs[day]) else return false
  @step(day) == :resagged
    and other.step(day) != :stays
    and (theirs.lamp, theirs.ends, theirs.sag) == (@lamp, before.ends, before.sag)
    and theirs.length <= mine.length <= other.length
}

fn job_for(plan: Plan, id: Id, strand: Strand, lamp: Lamp) -> Job {
  // The claims below know a strand only by its job, so the job has to describe it truly.
  claim result.strand == id and result.day == strand.day and result.lamp == lamp
  claim result.sag == strand.sag and result.length == plan.length(strand)
  claim result.ends.0 <= result.ends.1
  claim result.ends == (strand.from, strand.to) or result.ends == (strand.to, strand.from)

  ends = (min(strand.from, strand.to), max(strand.from, strand.to))
  Job { strand: id, day: strand.day, lamp, ends, sag: strand.sag, length: plan.length(strand) }
}

// A day's strands of lights, with the longest first.
fn jobs_on(plan: Plan, day: Day) -> List<Job> {
  claim every job in result { job.day == day }
  claim every id, strand in plan.strands {
    if strand.day == day and strand.material is :lights(lamp) {
      result.has(job_for(plan, id, strand, lamp))
    }
  }

  var jobs = List<Job>()
  for id, strand in plan.strands {
    if strand.day == day and strand.material is :lights(lamp) {
      jobs.push(job_for(plan, id, strand, lamp))
    }
  }

  jobs.sorted_by(job => -job.length)
}

// All the strings that the wedding needs, in the order in which they first go up.
pub fn light_strings(plan: Plan) -> List<LightString> {
  // Every strand of lights has a string to itself on its day, of the right kind and long enough.
  claim every id, strand in plan.strands {
    if strand.material is :lights(lamp) and job_for(plan, id, strand, lamp) returns job {
      any string in result {
        string.jobs[strand.day]?.strand == id
          and string.lamp == lamp
          and string.length >= job.length
      }
    }
  }

  // None is taken down or moved while another goes up to do what it could have done.
  claim leaves_them_up(result)

  // No more of a kind are bought than hang on that kind's busiest day.
  claim every lamp: Lamp {
    any day in 0..day_count { bought(result, lamp) <= wanted(plan, lamp, day) }
  }

  var strings = List<LightString>()
  for day in 0..day_count {
    invariant are_free_after(strings, day - 1) and leaves_them_up(strings)
    invariant every id, strand in plan.strands {
      if strand.day < day and strand.material is :lights(lamp) {
        if job_for(plan, id, strand, lamp) returns job { is_booked(job, strings) }
      }
    }

    book_day(edit strings, day, jobs_on(plan, day), plan.supplies.light_step)
    spare_the_sags(edit strings, day)
  }

  strings
}

// The label that's tied to the string at this position, such as "L3".
pub fn string_name(position: Int) -> Text { "L{position + 1}" }
