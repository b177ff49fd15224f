// Works out which light strings are needed, and where each one hangs on each day.
//
// A light string isn't cut or joined, and what a job doesn't need of it is wound on the anchors.
// Nothing is bought until all the days are planned, so a string can be made longer for a later job.
// Lengths are in centimeters.
import ./materials { Lamp, StockLength, whole_lengths }
import ./plan { Day, Id, Plan, Sag, Strand, day_count }

// A strand of lights that has to be hung. `ends` has the lower anchor number first, and `reach` is
// how long its string has to be: the strand's length, and the allowance at each end.
pub data Job { strand: Id, day: Day, lamp: Lamp, ends: (Id, Id), sag: Sag, reach: Size }

// There's one place for each day, so a string can't be wanted in two places at once.
pub type LightString {
  pub readonly lamp: Lamp,
  pub readonly length: Size,
  pub readonly jobs: [Job?; day_count],
}
  // It's of the right kind for each of its jobs, and long enough.
  claim every day, booked in @jobs {
    if booked is some(job) {
      job.day == day and job.lamp == @lamp and job.reach <= @length
    }
  }

fn LightString.new(job: Job, step: StockLength) -> LightString {
  claim result.jobs[job.day] == job and result.is_just_long_enough(step)

  var jobs: [Job?; day_count] = [none; day_count]
  jobs[job.day] = job
  LightString { lamp: job.lamp, length: whole_lengths(job.reach, step) * step, jobs }
}

fn LightString.is_free_for(self, job: Job) -> Bool { @jobs[job.day] is none and @lamp == job.lamp }

fn LightString.reaches(self, job: Job) -> Bool { @length >= job.reach }

fn LightString.take_on(edit self, job: Job, step: StockLength) {
  proved require @is_free_for(job)
  claim @lamp == old @lamp
  claim every day in 0..day_count {
    @jobs[day] == if day == job.day { some(job) } else { old @jobs[day] }
  }

  claim if (old self).is_just_long_enough(step) { @is_just_long_enough(step) }

  if not @reaches(job) { @length = whole_lengths(job.reach, step) * step }
  @jobs[job.day] = job
}

fn LightString.job_before(self, day: Day) -> Job? {
  if day == 0 { none } else { @jobs[day - 1] }
}

fn LightString.is_already_up_for(self, job: Job) -> Bool {
  @job_before(job.day) is some(before) and before.ends == job.ends
}

fn LightString.is_already_right_for(self, job: Job) -> Bool {
  @job_before(job.day) is some(before)
    and (before.sag, before.ends, before.lamp) == (job.sag, job.ends, job.lamp)
}

spec fn is_booked(job: Job, strings: [LightString]) -> Bool {
  any string in strings { string.jobs[job.day] == job }
}

// It's a whole number of steps, and one fewer wouldn't reach one of its jobs.
spec fn LightString.is_just_long_enough(self, step: StockLength) -> Bool {
  @length % step == 0
    and any day in 0..day_count { @jobs[day] is some(job) and job.reach > @length - step }
}

spec fn are_just_long_enough(strings: [LightString], step: StockLength) -> Bool {
  every string in strings { string.is_just_long_enough(step) }
}

// Whether it hung between the job's anchors on the day before, and is of its kind.
spec fn LightString.could_stay_for(self, job: Job) -> Bool {
  job.day > 0 and @jobs[job.day - 1]?.ends == job.ends and @lamp == job.lamp
}

spec fn LightString.stays_on(self, day: Day) -> Bool {
  day > 0 and @jobs[day] is some(job) and @jobs[day - 1]?.ends == job.ends
}

// Every string that could stay up for this job is staying up, for it or for its neighbor.
spec fn wastes_none(strings: [LightString], job: Job) -> Bool {
  every string in strings { not string.could_stay_for(job) or string.stays_on(job.day) }
}

// No string comes down while another is put up to do what it could have done.
spec fn leaves_them_up(strings: [LightString]) -> Bool {
  every string in strings {
    every day in 0..day_count {
      if string.jobs[day] is some(job) { string.stays_on(day) or wastes_none(strings, job) }
    }
  }
}

spec fn are_free_after(strings: [LightString], day: Int) -> Bool {
  every string in strings {
    every later in 0..day_count { later <= day or string.jobs[later] is none }
  }
}

spec fn are_left_or_free(strings: [LightString], day: Day) -> Bool {
  every string in strings { string.jobs[day] is none or string.stays_on(day) }
}

spec fn bought(strings: [LightString], lamp: Lamp) -> Int { strings.count(it => it.lamp == lamp) }

spec fn in_use(strings: [LightString], lamp: Lamp, day: Day) -> Int {
  strings.count(it => it.lamp == lamp and it.jobs[day] is not none)
}

spec fn asked(jobs: [Job], lamp: Lamp) -> Int { jobs.count(it => it.lamp == lamp) }

spec fn wanted(plan: Plan, lamp: Lamp, day: Int) -> Int {
  plan.strands.values().count(it => it.day == day and it.material == :lights(lamp))
}

// Gives the job to the best string that's free, or else to a new one.
fn book(edit strings: List<LightString>, job: Job, step: StockLength) {
  claim every other: Job {
    is_booked(other, strings) == (other == job or is_booked(other, old strings))
  }

  claim if are_just_long_enough(old strings, step) { are_just_long_enough(strings, step) }

  // No string is added while one of its kind lies unused.
  claim every lamp: Lamp {
    in_use(strings, lamp, job.day) == in_use(old strings, lamp, job.day) + Int(lamp == job.lamp)
      and bought(strings, lamp) == max(bought(old strings, lamp), in_use(strings, lamp, job.day))
  }

  // These let a day be booked one job at a time, without undoing what the earlier ones kept.
  spec can_stay = any it in old strings { it.jobs[job.day] is none and it.could_stay_for(job) }
  claim if are_free_after(old strings, job.day) { are_free_after(strings, job.day) }
  claim if can_stay and are_left_or_free(old strings, job.day) {
    are_left_or_free(strings, job.day)
  }

  claim every other: Job {
    if other.day <= job.day and wastes_none(old strings, other) { wastes_none(strings, other) }
  }

  claim if are_free_after(old strings, job.day)
      and leaves_them_up(old strings)
      and (can_stay or wastes_none(old strings, job)) {
    leaves_them_up(strings)
  }

  if best_string(strings, job) is some(at) {
    strings[at].take_on(job, step)
  } else {
    strings.push(LightString(job, step))
  }
}

fn best_string(strings: [LightString], job: Job) -> Size? {
  claim if result is some(at) { at < strings.size and strings[at].is_free_for(job) }
  claim (result is none) == not strings.any(it => it.is_free_for(job))

  // One that's in place is always preferred. One that's moved is the shortest that reaches, or the
  // longest if none does.
  claim if result is some(at) and not strings[at].could_stay_for(job) {
    every other in strings {
      if other.is_free_for(job) {
        not other.could_stay_for(job)
          and if other.length >= job.reach {
            job.reach <= strings[at].length <= other.length
          } else {
            strings[at].length >= other.length
          }
      }
    }
  }

  var best: Size? = none
  for at, string in strings {
    if not string.is_free_for(job) { continue }
    if best is some(other) and strings[other].misfit(job) <= string.misfit(job) { continue }
    best = at
  }

  best
}

// How badly a string suits a job. The fields are compared in order, so the first counts most.
data Misfit {
  has_to_be_put_up: Bool,
  needs_a_new_sag: Bool,
  is_too_short: Bool,
  // The nearest in length leaves the long ones for the jobs that need them, or has least added.
  length_gap: Int,
}

Misfit is Ordered

fn LightString.misfit(self, job: Job) -> Misfit {
  Misfit {
    has_to_be_put_up: not @is_already_up_for(job),
    needs_a_new_sag: not @is_already_right_for(job),
    is_too_short: not @reaches(job),
    length_gap: (@length - job.reach).abs(),
  }
}

// Books all five days in turn, starting with no strings.
fn book_days(plan: Plan, favored: Set<Id>) -> List<LightString> {
  var strings = List<LightString>()
  for day in 0..day_count {
    invariant are_free_after(strings, day - 1) and leaves_them_up(strings)
    invariant are_just_long_enough(strings, plan.supplies.light_step)
    invariant every job: Job {
      if is_booked(job, strings) { is_from(job, plan) }
    }

    invariant every lamp: Lamp {
      any busiest in 0..day_count { bought(strings, lamp) <= wanted(plan, lamp, busiest) }
    }

    invariant every id, strand in plan.strands {
      if strand.day < day and strand.material is :lights(lamp) {
        if job_for(plan, id, strand, lamp) returns job { is_booked(job, strings) }
      }
    }

    book_day(edit strings, day, jobs_on(plan, day), favored, plan.supplies.light_step)
  }

  strings
}

// The jobs whose strings can stay up choose first, so that no other job takes those away. `jobs`
// has the longest first, and the `favored` strands keep any string that's already right for them.
fn book_day(
  edit strings: List<LightString>,
  day: Day,
  jobs: [Job],
  favored: Set<Id>,
  step: StockLength,
) {
  proved require every job in jobs { job.day == day }
  proved require are_free_after(strings, day - 1) and leaves_them_up(strings)
  claim are_free_after(strings, day) and leaves_them_up(strings)
  claim every job in jobs { is_booked(job, strings) }
  claim every other: Job {
    if is_booked(other, old strings) { is_booked(other, strings) }
  }

  claim every job: Job {
    if is_booked(job, strings) { jobs.has(job) or is_booked(job, old strings) }
  }

  claim if are_just_long_enough(old strings, step) { are_just_long_enough(strings, step) }

  claim every lamp: Lamp {
    bought(strings, lamp) == max(bought(old strings, lamp), asked(jobs, lamp))
  }

  var waiting = book_in_place(
    edit strings,
    day,
    jobs,
    step,
    (string, job) => favored.has(job.strand) and string.is_already_right_for(job),
  )
  waiting = book_in_place(edit strings, day, waiting, step, (string, job) => string.reaches(job))

  // Any that's still in place has to be made longer, so it goes to the shortest job there.
  waiting = book_in_place(edit strings, day, waiting.reversed(), step, (_, _) => true).reversed()

  for at, job in waiting {
    invariant every any_job in jobs { is_booked(any_job, strings) or waiting[at..].has(any_job) }
    invariant every it in waiting { it.day == day and jobs.has(it) and wastes_none(strings, it) }
    invariant every it: Job {
      if is_booked(it, strings) { jobs.has(it) or is_booked(it, old strings) }
    }

    invariant every lamp: Lamp {
      in_use(strings, lamp, day) + asked(waiting[at..], lamp) == asked(jobs, lamp)
        and bought(strings, lamp) == max(bought(old strings, lamp), in_use(strings, lamp, day))
    }

    book(edit strings, job, step)
  }
}

// Books each job that finds a string in place that suits it, and returns the others.
fn book_in_place(
  edit strings: List<LightString>,
  day: Day,
  jobs: [Job],
  step: StockLength,
  suits: fn(LightString, Job) -> Bool,
) -> List<Job> {
  proved require every job in jobs { job.day == day }
  proved require are_free_after(strings, day)
    and leaves_them_up(strings)
    and are_left_or_free(strings, day)
  claim are_free_after(strings, day) and leaves_them_up(strings) and are_left_or_free(strings, day)
  claim every job in jobs { is_booked(job, strings) or result.has(job) }
  claim every other: Job {
    if is_booked(other, old strings) { is_booked(other, strings) }
  }

  claim every job: Job {
    if is_booked(job, strings) { jobs.has(job) or is_booked(job, old strings) }
  }

  claim if are_just_long_enough(old strings, step) { are_just_long_enough(strings, step) }

  claim every job in result {
    jobs.has(job) and every it in strings {
      not (it.is_free_for(job) and it.could_stay_for(job) and suits(it, job))
    }
  }

  claim every lamp: Lamp {
    bought(strings, lamp) == bought(old strings, lamp)
      and in_use(strings, lamp, day) + asked(result, lamp)
        == in_use(old strings, lamp, day) + asked(jobs, lamp)
  }

  var waiting = List<Job>()
  for job in jobs {
    if strings.any(it => it.is_free_for(job) and it.is_already_up_for(job) and suits(it, job)) {
      book(edit strings, job, step)
    } else {
      waiting.push(job)
    }
  }

  waiting
}

// A strand is *displaced* if a string already hung just right for it, and was given another sag.
// These are the displaced strands that could have kept their strings, and aren't favored yet.
//
// The two searches overlap, but neither can stand in for the other. A trade misses a strand that
// takes several changes to help. Sharing out again finds those, but where two identical strands
// want one string it names just one of them. A trade names both, and the string then stays with
// the one that was strung first. So trading first decides which string a strand gets.
fn strands_to_favor(strings: [LightString], favored: Set<Id>) -> List<Id> {
  traded =
    later_days.flat_map(day => helped_by_one_trade(strings, day)).filter(id => not favored.has(id))
  if not traded.is_empty() { return traded }
  later_days
    .flat_map(day => helped_by_sharing_again(strings, day))
    .filter(id => not favored.has(id))
}

// Nothing hangs before the first day, so no strand is displaced on it.
const later_days: List<Day> = List.filled_by(day_count - 1, at => Day(at + 1))

// The displaced strands that one trade would help: the deeper strand that took the string could
// have this strand's instead, or one from the store. Each is judged alone, so two may count on one
// string.
fn helped_by_one_trade(strings: [LightString], day: Day) -> List<Id> {
  var helped = List<Id>()
  for string in strings {
    deeper = string.jobs[day] else continue
    if not string.is_already_up_for(deeper) or string.is_already_right_for(deeper) { continue }
    has_spare = strings.any(it => it.is_free_for(deeper) and it.reaches(deeper))
    for other in strings {
      job = other.jobs[day] else continue
      if not string.is_already_right_for(job) or other.is_already_right_for(job) { continue }

      // One that's in place has to stay up, so no spare can stand in for it.
      if other.reaches(deeper) or (has_spare and not other.is_already_up_for(job)) {
        helped.push(job.strand)
      }
    }
  }

  helped
}

// The displaced strands that could keep their strings if the whole day's were shared out again,
// with none made longer. They're judged together, so all of them could keep theirs at once.
fn helped_by_sharing_again(strings: [LightString], day: Day) -> List<Id> {
  // A strand that's left alone already keeps the shortest string that's right for it.
  var free = strings.sorted_by(it => it.length), jobs = List<Job>()
  for string in strings {
    job = string.jobs[day] else continue
    if string.is_already_right_for(job) {
      at = free.find_where(it => it.is_already_right_for(job)) else panic("it has such a string")
      _ = free.remove(at)
    } else {
      jobs.push(job)
    }
  }

  // Each string that can be left alone is set aside, so that no other is counted on twice.
  var helped = Set<Id>()
  jobs.sort_by(job => -job.reach)
  for job in jobs {
    at = free.find_where(it => it.is_already_right_for(job)) else continue
    string = free.remove(at)
    others = jobs.filter(it => it.strand != job.strand and not helped.has(it.strand))
    if could_do(free, others, job.lamp, day) {
      helped.add(job.strand)
    } else {
      free.insert(at, string)
    }
  }

  helped.keys()
}

// Whether the strings of this kind could do its jobs with none made longer, and with all that can
// stay up doing so. `strings` has the shortest first, and `jobs` the longest.
fn could_do(strings: [LightString], jobs: [Job], lamp: Lamp, day: Day) -> Bool {
  var lengths_at = Map<(Id, Id)?, List<Size>>()
  for string in strings {
    if string.lamp == lamp {
      lengths_at.get_or_insert(string.job_before(day)?.ends, []).push(string.length)
    }
  }

  var waiting = List<Job>()
  for job in jobs {
    if job.lamp != lamp { continue }
    edit in_place = lengths_at.get_or_insert(job.ends, [])
    if in_place.find_where(it => it >= job.reach) is some(at) {
      _ = in_place.remove(at)
    } else {
      waiting.push(job)
    }
  }

  spares = lengths_at.values().flat_map(it => it).sorted_by(it => -it)
  for at, job in waiting {
    // One that's still in place would have to stay up for this job, and is too short.
    if lengths_at.get(job.ends)?.size != 0 or spares[at] < job.reach { return false }
  }

  true
}

fn job_for(plan: Plan, id: Id, strand: Strand, lamp: Lamp) -> Job {
  // The claims below know a strand only by its job, so the job has to describe it truly.
  claim result.strand == id and result.day == strand.day and result.lamp == lamp
  claim result.sag == strand.sag
  claim result.reach == plan.length(strand) + 2 * plan.supplies.light_allowance
  claim result.ends.0 <= result.ends.1
  claim result.ends == (strand.from, strand.to) or result.ends == (strand.to, strand.from)

  reach = plan.length(strand) + 2 * plan.supplies.light_allowance
  Job { strand: id, day: strand.day, lamp, ends: strand.ends(), sag: strand.sag, reach }
}

pub spec fn is_from(job: Job, plan: Plan) -> Bool {
  plan.strands.get(job.strand) is some(strand)
    and strand.material == :lights(job.lamp)
    and (job.day, job.sag) == (strand.day, strand.sag)
    and job.reach == plan.length(strand) + 2 * plan.supplies.light_allowance
    and job.ends == (min(strand.from, strand.to), max(strand.from, strand.to))
}

// A day's strands of lights, with the longest first.
fn jobs_on(plan: Plan, day: Day) -> List<Job> {
  claim every job in result { job.day == day and is_from(job, plan) }
  claim every lamp: Lamp { asked(result, lamp) == wanted(plan, lamp, day) }
  claim every id, strand in plan.strands {
    if strand.day == day and strand.material is :lights(lamp) {
      result.has(job_for(plan, id, strand, lamp))
    }
  }

  var jobs = List<Job>()
  for id, strand in plan.strands {
    if strand.day == day and strand.material is :lights(lamp) {
      jobs.push(job_for(plan, id, strand, lamp))
    }
  }

  jobs.sorted_by(job => -job.reach)
}

// All the strings that the wedding needs, in the order in which they first go up.
pub fn light_strings(plan: Plan) -> List<LightString> {
  // Every strand of lights has a string to itself on its day, of the right kind and long enough.
  claim every id, strand in plan.strands {
    if strand.material is :lights(lamp) and job_for(plan, id, strand, lamp) returns job {
      any string in result {
        string.jobs[strand.day]?.strand == id and string.lamp == lamp and string.length >= job.reach
      }
    }
  }

  // None is taken down or moved while another goes up to do what it could have done.
  claim leaves_them_up(result)

  // No more of a kind are bought than hang on that kind's busiest day.
  claim every lamp: Lamp {
    any day in 0..day_count { bought(result, lamp) <= wanted(plan, lamp, day) }
  }

  // Each is the fewest whole steps that reach its longest job, and every job is one of the plan's.
  claim are_just_long_enough(result, plan.supplies.light_step)
  claim every job: Job {
    if is_booked(job, result) { is_from(job, plan) }
  }

  // Whether a new sag saves any length shows only once every string's length is known. Where it
  // saves none, the strand that lost its string is favored, and the days are booked again.
  var favored = Set<Id>()
  loop {
    strings = book_days(plan, favored)
    newly_favored = strands_to_favor(strings, favored)
    if newly_favored.is_empty() { return strings }
    for id in newly_favored { favored.add(id) }
  }
}

// The position of the string that hangs as this strand.
pub fn string_for(strings: [LightString], day: Day, strand: Id) -> Size {
  claim result < strings.size and strings[result].jobs[day]?.strand == strand

  strings.find_where(string => string.jobs[day]?.strand == strand)
    else panic("every strand of lights has a string")
}

// The label that's tied to the string at this position, such as "L3".
pub fn string_name(position: Int) -> Text { "L{position + 1}" }
