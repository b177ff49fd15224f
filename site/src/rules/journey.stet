// Follows each light string through the five days, once its jobs are settled: where it hangs, and
// what the crew does with it.
import ./hanging { Hung, hang, hang_all }
import ./lights { Job, LightString, light_strings }
import ./plan { Day, Id, Plan, Strand, day_count }
import ./survey { fits_among }

// `unlit` has the string as it hangs on each day that it's left up with no job.
pub type Journey { pub readonly string: LightString, pub readonly unlit: [Hung?; day_count] }

// There's one for each of the plan's strings, in their order.
pub fn light_journeys(plan: Plan) -> List<Journey> {
  designs = List.filled_by(day_count, day => hang_all(plan, day))
  var journeys = List<Journey>()
  for string in light_strings(plan) { journeys.push(follow(string, plan, designs, journeys)) }
  journeys
}

// `designs` has each day's own strands, and `earlier` the strings that are already settled.
fn follow(string: LightString, plan: Plan, designs: [List<Hung>], earlier: [Journey]) -> Journey {
  var unlit: [Hung?; day_count] = [none; day_count]
  for day in 0..day_count {
    job = string.jobs[day] else continue
    next = next_job(string, day) else continue
    if next.ends != job.ends or not can_wait(job, next.day, plan, designs, earlier) { continue }
    for later in day + 1..next.day {
      unlit[later] = hang(plan, job.strand, strand_for(job, later))
    }
  }

  Journey { string, unlit }
}

fn next_job(string: LightString, day: Day) -> Job? {
  for later in day + 1..day_count {
    if string.jobs[later] is some(job) { return job }
  }

  none
}

// Checks looks only at a day's own design, so a string that's left up has to pass them all here.
fn can_wait(job: Job, until: Day, plan: Plan, designs: [List<Hung>], earlier: [Journey]) -> Bool {
  for day in job.day + 1..until {
    if not (is_there(plan, job.ends.0, day) and is_there(plan, job.ends.1, day)) { return false }
    hung = hang(plan, job.strand, strand_for(job, day))
    if not fits_among(plan, hung, designs[day]) { return false }
    if earlier.any(it => it.unlit[day] is some(other) and hung.touch_point(other) is not none) {
      return false
    }
  }

  true
}

// No pole is put up just to hold a string that's unlit.
fn is_there(plan: Plan, anchor: Id, day: Day) -> Bool {
  plan.anchor(anchor).kind == :hook or plan.is_in_use(anchor, day)
}

// The strand that a job's string makes on this day, from its lower-numbered anchor.
fn strand_for(job: Job, day: Day) -> Strand {
  Strand { day, from: job.ends.0, to: job.ends.1, material: :lights(job.lamp), sag: job.sag }
}

pub fn unlit_on(journeys: [Journey], day: Day) -> List<Hung> {
  journeys.filter_map(journey => journey.unlit[day])
}

// How it hangs on this day, if it's up.
pub fn Journey.hanging(self, day: Day) -> Strand? {
  if @string.jobs[day] is some(job) { strand_for(job, day) } else { @unlit[day]?.strand }
}

fn Journey.hanging_before(self, day: Day) -> Strand? {
  if day == 0 { none } else { @hanging(day - 1) }
}

// What the crew does with a string before a day's ceremony.
pub table Step | label: Str {
  new          | "New"
  stays        | "Stays up"
  resagged     | "Stays up, new sag"
  unlit        | "Stays up, unlit"
  reused       | "Reused"
  taken_down   | "Take down"
  idle         | "Not up"
}

pub fn Journey.step(self, day: Day) -> Step {
  // It's left up exactly when it hung between the same anchors on the day before.
  claim (result is :stays | :resagged | :unlit)
    == (day > 0
      and @hanging(day) is some(now)
      and @hanging(day - 1) is some(before)
      and now.ends() == before.ends())

  // It's put away exactly when it's hanging and isn't wanted.
  claim (result == :taken_down)
    == (day > 0 and @hanging(day - 1) is not none and @hanging(day) is none)

  if @unlit[day] is not none { return :unlit }
  match (@hanging_before(day), @hanging(day)) {
    (none, none) => :idle
    (some(_), none) => :taken_down
    (some(before), some(now)) if before.ends() == now.ends() => if before.sag == now.sag {
      :stays
    } else {
      :resagged
    }
    else => if @string.jobs[..day].all(job => job is none) { :new } else { :reused }
  }
}

// Whether it comes down from one place to go up in another, and isn't fetched from the store.
pub fn Journey.moves_on(self, day: Day) -> Bool {
  claim result
    == (day > 0
      and @hanging(day - 1) is some(before)
      and @hanging(day) is some(now)
      and now.ends() != before.ends())

  @step(day) == :reused and @hanging_before(day) is not none
}
