// Follows each light string through the five days, once its jobs are settled: where it hangs, and
// what the crew does with it.
import ./hanging { Hung, are_hung, hang_all }
import ./lights { Job, LightString, is_from, light_strings }
import ./plan { Day, Id, Plan, Strand, day_count }
import ./survey { fits_among, is_faultless, is_up, runs_into }

// `unlit` has the string as it hangs on each day that it's left up with no job.
pub type Journey { pub readonly string: LightString, pub readonly unlit: [Hung?; day_count] }
  // It's unlit only when it has no job, just as it hung the day before, and it's still there the
  // day after. So a wait starts at one job, and lasts until the next, between the same anchors.
  claim every day, left in @unlit {
    if left is some(hung) {
      0 < day < day_count - 1
        and @string.jobs[day] is none
        and @strand_on(day - 1) is some(before)
        and hung.strand == Strand { ..before, day }
        and @strand_on(day + 1)?.ends() == before.ends()
    }
  }

// Both of its anchors are there anyway, and that day's checks would find nothing wrong with it.
spec fn is_harmless(plan: Plan, id: Id, strand: Strand) -> Bool {
  (plan.anchors.get(strand.from)?.kind == :hook or is_up(plan, strand.day, strand.from))
    and (plan.anchors.get(strand.to)?.kind == :hook or is_up(plan, strand.day, strand.to))
    and is_faultless(plan, id, strand)
}

spec fn is_clear_of(plan: Plan, strand: Strand, others: [Journey]) -> Bool {
  every other in others {
    if other.unlit[strand.day] is some(hung) { not runs_into(plan, strand, hung.strand) }
  }
}

spec fn could_wait(plan: Plan, job: Job, until: Int, others: [Journey]) -> Bool {
  every day in 0..day_count {
    if job.day < day < until {
      is_harmless(plan, job.strand, strand_for(job, day))
        and is_clear_of(plan, strand_for(job, day), others)
    }
  }
}

// What's checked is a strand of an earlier day, with the same lights, anchors and sag.
spec fn Journey.does_no_harm(self, plan: Plan) -> Bool {
  every day, left in @unlit {
    if left is some(hung) {
      plan.strands.get(hung.id) is some(last)
        and last.day < day
        and hung.strand == Strand { ..last, day, from: last.ends().0, to: last.ends().1 }
        and is_harmless(plan, hung.id, hung.strand)
    }
  }
}

spec fn Journey.is_apart_from(self, other: Journey, plan: Plan) -> Bool {
  every day in 0..day_count {
    if @unlit[day] is some(mine) and other.unlit[day] is some(theirs) {
      not runs_into(plan, mine.strand, theirs.strand)
    }
  }
}

// Either way round will do, by `touching_is_mutual`.
spec fn are_apart(plan: Plan, journeys: [Journey]) -> Bool {
  every later, journey in journeys {
    every earlier in 0..later { journey.is_apart_from(journeys[earlier], plan) }
  }
}

// It has jobs between the same anchors on these two days, and none between them, and could wait.
spec fn is_wait(
  string: LightString,
  first: Day,
  until: Day,
  plan: Plan,
  others: [Journey],
) -> Bool {
  string.jobs[first] is some(job)
    and string.jobs[until]?.ends == job.ends
    and (every day in first + 1..until { string.jobs[day] is none })
    and could_wait(plan, job, until, others)
}

spec fn Journey.waits_when_it_can(self, plan: Plan, others: [Journey]) -> Bool {
  every first in 0..day_count {
    every until in 0..day_count {
      if is_wait(@string, first, until, plan, others) {
        every day in first + 1..until { @unlit[day] is not none }
      }
    }
  }
}

spec fn all_wait_when_they_can(plan: Plan, journeys: [Journey]) -> Bool {
  every journey in journeys { journey.waits_when_it_can(plan, journeys) }
}

// There's one for each of the plan's strings, in their order.
pub fn light_journeys(plan: Plan) -> List<Journey> {
  // The strings that are bought, and the strand that each one gets, are just as they were booked.
  claim result.map(journey => journey.string) == light_strings(plan)

  // No unlit string needs a pole put up for it, is too low for a route, or touches anything.
  claim every journey in result { journey.does_no_harm(plan) }
  claim are_apart(plan, result)

  // None is taken down and put back in the same place without one of those reasons.
  claim all_wait_when_they_can(plan, result)

  designs = List.filled_by(day_count, day => hang_all(plan, day))
  var journeys = List<Journey>()
  for string in light_strings(plan) {
    invariant every it in journeys { it.does_no_harm(plan) }
    invariant all_wait_when_they_can(plan, journeys)
    invariant are_apart(plan, journeys)

    spec earlier = journeys
    journeys.push(follow(string, plan, designs, journeys))
    proof none_is_owed_a_wait(plan, earlier, journeys)
  }

  journeys
}

// One more string can only be one more reason to come down.
proof fn none_is_owed_a_wait(plan: Plan, earlier: [Journey], journeys: [Journey]) {
  require journeys.size == earlier.size + 1
    and every at in 0..earlier.size { identical(journeys[at], earlier[at]) }
  require all_wait_when_they_can(plan, earlier)
    and journeys[earlier.size].waits_when_it_can(plan, earlier)
  claim all_wait_when_they_can(plan, journeys)

  proof more_strings_excuse_more(journeys[earlier.size], plan, earlier, journeys)
  prove every at in 0..earlier.size { journeys[at].waits_when_it_can(plan, journeys) } by {
    more_strings_excuse_more(earlier[at], plan, earlier, journeys)
  }
}

proof fn more_strings_excuse_more(journey: Journey, plan: Plan, fewer: [Journey], more: [Journey]) {
  require fewer.size <= more.size and every at, it in fewer { identical(more[at], it) }
  require journey.waits_when_it_can(plan, fewer)
  claim journey.waits_when_it_can(plan, more)
}

spec fn are_designs(plan: Plan, designs: [List<Hung>]) -> Bool {
  designs.size == day_count and every day in 0..day_count { are_hung(plan, day, designs[day]) }
}

spec fn Journey.has_true_curves(self, plan: Plan) -> Bool {
  every left in @unlit {
    if left is some(hung) { identical(hung.curve, plan.curve(hung.strand)) }
  }
}

spec fn is_left_by(hung: Hung, job: Job, day: Day, plan: Plan) -> Bool {
  hung.id == job.strand
    and hung.strand == strand_for(job, day)
    and identical(hung.curve, plan.curve(hung.strand))
}

// `designs` has each day's own strands, and `earlier` the strings that are already settled.
fn follow(string: LightString, plan: Plan, designs: [List<Hung>], earlier: [Journey]) -> Journey {
  proved require are_designs(plan, designs) and every it in earlier { it.has_true_curves(plan) }
  proved require every booked in string.jobs {
    if booked is some(job) { is_from(job, plan) }
  }

  claim result.string == string and result.has_true_curves(plan)
  claim result.does_no_harm(plan) and result.waits_when_it_can(plan, earlier)
  claim every other in earlier { result.is_apart_from(other, plan) }

  var unlit: [Hung?; day_count] = [none; day_count]
  for day in 0..day_count {
    invariant every at, left in unlit {
      if left is some(hung) {
        any first in 0..day {
          any until in at + 1..day_count {
            first < at
              and is_wait(string, first, until, plan, earlier)
              and string.jobs[first] is some(last)
              and is_left_by(hung, last, at, plan)
          }
        }
      }
    }

    invariant every left in unlit {
      if left is some(hung) {
        is_harmless(plan, hung.id, hung.strand) and is_clear_of(plan, hung.strand, earlier)
      }
    }

    invariant every first in 0..day {
      every until in 0..day_count {
        if is_wait(string, first, until, plan, earlier) {
          every at in first + 1..until { unlit[at] is not none }
        }
      }
    }

    job = string.jobs[day] else continue
    next = next_job(string, day) else continue
    if next.ends != job.ends or not can_wait(job, next.day, plan, designs, earlier) { continue }
    prove is_wait(string, day, next.day, plan, earlier)
    spec before = unlit
    for later in day + 1..next.day {
      invariant every at in 0..day_count {
        if day < at < later {
          unlit[at] is some(hung) and is_left_by(hung, job, at, plan)
        } else {
          identical(unlit[at], before[at])
        }
      }

      unlit[later] = Hung(plan, job.strand, strand_for(job, later))
    }
  }

  Journey { string, unlit }
}

fn next_job(string: LightString, day: Day) -> Job? {
  claim if result is some(job) { day < job.day and string.jobs[job.day] == job }
  claim every later in day + 1..day_count {
    string.jobs[later] is none or (result is some(job) and job.day <= later)
  }

  for later in day + 1..day_count {
    if string.jobs[later] is some(job) { return job }
  }

  none
}

// Checks looks only at a day's own design, so a string that's left up has to pass them all here.
fn can_wait(job: Job, until: Day, plan: Plan, designs: [List<Hung>], earlier: [Journey]) -> Bool {
  proved require are_designs(plan, designs) and every it in earlier { it.has_true_curves(plan) }
  claim result == could_wait(plan, job, until, earlier)

  for day in job.day + 1..until {
    if not (is_there(plan, job.ends.0, day) and is_there(plan, job.ends.1, day)) { return false }
    hung = Hung(plan, job.strand, strand_for(job, day))
    if not fits_among(plan, hung, designs[day]) { return false }
    if earlier.any(it => it.unlit[day] is some(other) and hung.touch_point(other) is not none) {
      return false
    }
  }

  true
}

// No pole is put up just to hold a string that's unlit.
fn is_there(plan: Plan, anchor: Id, day: Day) -> Bool {
  plan.anchor(anchor).kind == :hook or plan.is_in_use(anchor, day)
}

// The strand that a job's string makes on this day, from its lower-numbered anchor.
fn strand_for(job: Job, day: Day) -> Strand {
  Strand { day, from: job.ends.0, to: job.ends.1, material: :lights(job.lamp), sag: job.sag }
}

pub fn unlit_on(journeys: [Journey], day: Day) -> List<Hung> {
  journeys.filter_map(journey => journey.unlit[day])
}

// The strand that it makes on this day, lit or not, if it's up.
pub fn Journey.strand_on(self, day: Day) -> Strand? {
  if @string.jobs[day] is some(job) { strand_for(job, day) } else { @unlit[day]?.strand }
}

fn Journey.strand_before(self, day: Day) -> Strand? {
  if day == 0 { none } else { @strand_on(day - 1) }
}

// What the crew does with a string before a day's ceremony.
pub table Step | label: Str {
  new          | "New"
  stays        | "Stays up"
  resagged     | "Stays up, new sag"
  unlit        | "Stays up, unlit"
  reused       | "Reused"
  taken_down   | "Take down"
  idle         | "Not up"
}

pub fn Journey.step(self, day: Day) -> Step {
  // It's left up exactly when it hung between the same anchors on the day before.
  claim (result is :stays | :resagged | :unlit)
    == (day > 0
      and @strand_on(day) is some(now)
      and @strand_on(day - 1) is some(before)
      and now.ends() == before.ends())

  claim (result == :unlit) == (@strand_on(day) is not none and @string.jobs[day] is none)
  claim if result is :stays | :resagged {
    (result == :stays) == (@strand_on(day)?.sag == @strand_on(day - 1)?.sag)
  }

  // It's put away exactly when it's hanging and isn't wanted.
  claim (result == :taken_down)
    == (day > 0 and @strand_on(day - 1) is not none and @strand_on(day) is none)

  if @unlit[day] is not none { return :unlit }
  match (@strand_before(day), @strand_on(day)) {
    (none, none) => :idle
    (some(_), none) => :taken_down
    (some(before), some(now)) if before.ends() == now.ends() => if before.sag == now.sag {
      :stays
    } else {
      :resagged
    }
    else => if @string.jobs[..day].all(job => job is none) { :new } else { :reused }
  }
}

// Whether it comes down from one place to go up in another, and isn't fetched from the store.
pub fn Journey.moves_on(self, day: Day) -> Bool {
  claim result
    == (day > 0
      and @strand_on(day - 1) is some(before)
      and @strand_on(day) is some(now)
      and now.ends() != before.ends())

  @step(day) == :reused and @strand_before(day) is not none
}

// Each is still up between the same anchors, or else it's due to come down, and never both.
pub proof fn no_string_is_forgotten(journey: Journey, day: Day) {
  claim if day > 0 and journey.strand_on(day - 1) is some(before) {
    Int(journey.strand_on(day)?.ends() == before.ends())
        + Int(journey.step(day) == :taken_down)
        + Int(journey.moves_on(day))
      == 1
  }
}
