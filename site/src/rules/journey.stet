// Follows each light string through the five days, once its jobs are settled: where it hangs, and
// what the crew does with it.
import ./lights { Job, LightString, light_strings }
import ./plan { Day, Plan, Strand }

pub type Journey { pub readonly string: LightString }

// There's one for each of the plan's strings, in their order.
pub fn light_journeys(plan: Plan) -> List<Journey> {
  light_strings(plan).map(string => Journey { string })
}

// The strand that a job's string makes on this day, from its lower-numbered anchor.
fn strand_for(job: Job, day: Day) -> Strand {
  Strand { day, from: job.ends.0, to: job.ends.1, material: :lights(job.lamp), sag: job.sag }
}

// How it hangs on this day, if it's up.
pub fn Journey.hanging(self, day: Day) -> Strand? { strand_for(try @string.jobs[day], day) }

fn Journey.hanging_before(self, day: Day) -> Strand? {
  if day == 0 { none } else { @hanging(day - 1) }
}

// What the crew does with a string before a day's ceremony.
pub table Step | label: Str {
  new          | "New"
  stays        | "Stays up"
  resagged     | "Stays up, new sag"
  reused       | "Reused"
  taken_down   | "Take down"
  idle         | "Not up"
}

pub fn Journey.step(self, day: Day) -> Step {
  // It's left up exactly when it hung between the same anchors on the day before.
  claim (result is :stays | :resagged)
    == (day > 0
      and @hanging(day) is some(now)
      and @hanging(day - 1) is some(before)
      and now.ends() == before.ends())

  // It's put away exactly when it's hanging and isn't wanted.
  claim (result == :taken_down)
    == (day > 0 and @hanging(day - 1) is not none and @hanging(day) is none)

  match (@hanging_before(day), @hanging(day)) {
    (none, none) => :idle
    (some(_), none) => :taken_down
    (some(before), some(now)) if before.ends() == now.ends() => if before.sag == now.sag {
      :stays
    } else {
      :resagged
    }
    else => if @string.jobs[..day].all(job => job is none) { :new } else { :reused }
  }
}

// Whether it comes down from one place to go up in another, and isn't fetched from the store.
pub fn Journey.moves_on(self, day: Day) -> Bool {
  claim result
    == (day > 0
      and @hanging(day - 1) is some(before)
      and @hanging(day) is some(now)
      and now.ends() != before.ends())

  @step(day) == :reused and @hanging_before(day) is not none
}
