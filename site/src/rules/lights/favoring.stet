// Looks over the booked days for sags that were changed for nothing.
//
// A strand is "displaced" if a string already hung just right for it, and was given another sag. If
// it's "favored" when the days are booked again, it keeps that string.
part of lights

// The displaced strands that could have kept their strings, and aren't favored yet.
//
// The two searches overlap, but neither can stand in for the other. A trade misses a strand that
// takes several changes to help. Sharing out again finds those, but where two identical strands
// want one string it names just one of them. A trade names both, and the string then stays with
// the one that was strung first. So trading first decides which string a strand gets.
fn strands_to_favor(strings: [LightString], favored: Set<Id>) -> List<Id> {
  traded =
    later_days.flat_map(day => helped_by_one_trade(strings, day)).filter(id => not favored.has(id))
  if not traded.is_empty() { return traded }
  later_days
    .flat_map(day => helped_by_sharing_again(strings, day))
    .filter(id => not favored.has(id))
}

// Nothing hangs before the first day, so no strand is displaced on it.
const later_days: List<Day> = List.filled_by(day_count - 1, at => Day(at + 1))

// The displaced strands that one trade would help: the deeper strand that took the string could
// have this strand's instead, or one from the store. Each is judged alone, so two may count on one
// string.
fn helped_by_one_trade(strings: [LightString], day: Day) -> List<Id> {
  var helped = List<Id>()
  for string in strings {
    deeper = string.jobs[day] else continue
    if not string.is_already_up_for(deeper) or string.is_already_right_for(deeper) { continue }
    has_one_in_store = strings.any(it => it.is_free_for(deeper) and it.reaches(deeper))
    for other in strings {
      job = other.jobs[day] else continue
      if not string.is_already_right_for(job) or other.is_already_right_for(job) { continue }

      // One that's in place has to stay up, so none from the store can stand in for it.
      if other.reaches(deeper) or (has_one_in_store and not other.is_already_up_for(job)) {
        helped.push(job.strand)
      }
    }
  }

  helped
}

// The displaced strands that could keep their strings if the whole day's were shared out again,
// with none made longer. They're judged together, so all of them could keep theirs at once.
fn helped_by_sharing_again(strings: [LightString], day: Day) -> List<Id> {
  // A strand that's left alone already keeps the shortest string that's right for it.
  var free = strings.sorted_by(it => it.length), jobs = List<Job>()
  for string in strings {
    job = string.jobs[day] else continue
    if string.is_already_right_for(job) {
      at = free.find_where(it => it.is_already_right_for(job)) else panic("it has such a string")
      _ = free.remove(at)
    } else {
      jobs.push(job)
    }
  }

  // Each string that can be left alone is set aside, so that no other is counted on twice.
  var helped = Set<Id>()
  jobs.sort_by(job => -job.reach)
  for job in jobs {
    at = free.find_where(it => it.is_already_right_for(job)) else continue
    string = free.remove(at)
    others = jobs.filter(it => it.strand != job.strand and not helped.has(it.strand))
    if could_do(free, others, job.lamp, day) {
      helped.add(job.strand)
    } else {
      free.insert(at, string)
    }
  }

  helped.keys()
}

// Whether the strings of this kind could do its jobs with none made longer, and with all that can
// stay up doing so. `strings` has the shortest first, and `jobs` the longest.
fn could_do(strings: [LightString], jobs: [Job], lamp: Lamp, day: Day) -> Bool {
  var lengths_at = Map<(Id, Id)?, List<Size>>()
  for string in strings {
    if string.lamp == lamp {
      lengths_at.get_or_insert(string.job_before(day)?.ends, []).push(string.length)
    }
  }

  var waiting = List<Job>()
  for job in jobs {
    if job.lamp != lamp { continue }
    edit in_place = lengths_at.get_or_insert(job.ends, [])
    if in_place.find_where(it => it >= job.reach) is some(at) {
      _ = in_place.remove(at)
    } else {
      waiting.push(job)
    }
  }

  left_over = lengths_at.values().flat_map(it => it).sorted_by(it => -it)
  for at, job in waiting {
    // One that's still in place would have to stay up for this job, and is too short.
    if lengths_at.get(job.ends)?.size != 0 or left_over[at] < job.reach { return false }
  }

  true
}
