// Shares out a strand's spare, which is what's supplied less its length. The spare is wound on the
// anchors, and doesn't hang. Lengths are in centimeters.
import ./bundles { bundle_for }
import ./lights { LightString, light_strings }
import ./materials { Flower }
import ./plan { Day, Id, Plan, Strand }

pub data Spare { key anchor: Id, length: Size }

// The lower-numbered anchor's is first.
pub type Spares = [Spare; 2]

// Just the strand's length is left to hang, and each end has enough to tie with. That length is
// rounded up, so the crew may have to take up a little more to get the sag that was checked.
spec fn ties(spares: Spares, plan: Plan, strand: Strand, supplied: Int, allowance: Int) -> Bool {
  spares[0].anchor == min(strand.from, strand.to)
    and spares[1].anchor == max(strand.from, strand.to)
    and plan.length(strand) + spares[0].length + spares[1].length == supplied
    and spares[0].length >= allowance
    and spares[1].length >= allowance
}

pub fn garland_spares(plan: Plan, flower: Flower, strand: Strand) -> Spares {
  spec terms = plan.supplies.terms(flower)
  spec count = bundle_for(plan, flower, plan.length(strand)).count
  claim ties(result, plan, strand, count * terms.stock_length, terms.allowance)

  // It's halved, and the lower-numbered anchor has any odd centimeter.
  claim 0 <= result[0].length - result[1].length <= 1

  length = plan.length(strand)
  bundle = bundle_for(plan, flower, length)
  spare = bundle.count * bundle.stock_length - length
  (lower, higher) = strand.ends()
  [Spare { anchor: lower, length: spare - spare / 2 }, Spare { anchor: higher, length: spare / 2 }]
}

pub fn light_spares(plan: Plan, string: LightString, day: Day) -> Spares {
  claim result[0].length == plan.supplies.light_allowance

  job = string.jobs[day] else panic("a string that isn't up has no spare")
  allowance = plan.supplies.light_allowance

  // The job's reach has an allowance for each end, and the rest of the string goes to the second.
  surplus = string.length - job.reach
  [
    Spare { anchor: job.ends.0, length: allowance },
    Spare { anchor: job.ends.1, length: allowance + surplus },
  ]
}

pub proof fn every_string_ties(plan: Plan, day: Day) {
  claim every string in light_strings(plan) {
    if string.jobs[day] is some(job) {
      plan.strands.get(job.strand) is some(strand)
        and ties(
          light_spares(plan, string, day),
          plan,
          strand,
          string.length,
          plan.supplies.light_allowance,
        )
    }
  }
}
