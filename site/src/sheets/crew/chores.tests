import test_tabs
import ../../rules/changeover { changeover_for }
import ../../rules/fixtures {
  Sketch, day_1, day_2, fairy_lights, hang, horse_route, marigold, spot,
}
import ../../rules/journey { light_journeys }
import ../../rules/lights { light_strings }
import ../../rules/plan { Strand, day_count }
import ../../rules/yard { Anchor }
import ../../sample { gateway }
import ../../words { meters }
import ./reading { open_sheet, shown_chores }

with test_tabs

test "a pole that's no longer needed comes down, but a hook stays" {
  var plan = gateway()
  plan.clear_day(day_1)
  hook = plan.add_anchor(Anchor { kind: :hook, spot: spot(0, 700), height: 500 })
  for pole in [1, 3] { hang(edit plan, hook, pole, 50) }
  hang(edit plan, 1, 2, 50, day: day_2)
  tab = open_sheet(plan, day_2)
  expect shown_chores(tab)
    == ["Take down the orange marigold: H4–P1, H4–P3.", "Take down these poles: P3."]
}

test "a fresh garland that's in the next day's route is taken down, and so is a string that moves" {
  // The marigolds are too low for the horse, which only comes on the second day.
  var plan = gateway()
  plan.remove_route(1)
  _ = plan.add_route(day_2, horse_route(1000))
  hang(edit plan, 1, 3, 40, day: day_2, material: fairy_lights)
  hang(edit plan, 2, 3, 40, day: day_2, material: :garland(:rose))
  tab = open_sheet(plan, day_2)
  expect shown_chores(tab)
    == ["Take down the orange marigold: P1–P2.", "Take down these lights, to hang elsewhere: L1."]
}

// Whether a chore that starts with these words lists this name.
fn is_listed(chores: [Text], start: Str, name: Str) -> Bool {
  chores.any(it => it.starts_with(start) and (it.contains(" {name},") or it.ends_with(" {name}.")))
}

fn is_beside(one: Strand, other: Strand) -> Bool {
  one.material == other.material and other.is_tied_to(one.from) and other.is_tied_to(one.to)
}

fn count_like(strands: [Strand], one: Strand) -> Int {
  strands.count(it => is_beside(it, one) and it.sag == one.sag)
}

// Identical garlands pair off, first with first.
fn is_hung_again(yesterday: [Strand], at: Int, today: [Strand]) -> Bool {
  count_like(yesterday[..at], yesterday[at]) < count_like(today, yesterday[at])
}

// What a chore should call one of a day's garlands.
fn name_among(strands: [Strand], at: Int) -> Text {
  it = strands[at]
  ends = "P{it.from}–P{it.to}"
  (sag, number) = ("sag {meters(it.sag)}", "no.\u{a0}{count_like(strands[..at], it) + 1}")
  has_other_sags = strands.count(other => is_beside(other, it)) > count_like(strands, it)
  match (has_other_sags, count_like(strands, it) > 1) {
    (false, false) => ends
    (true, false) => "{ends} ({sag})"
    (false, true) => "{ends} ({number})"
    (true, true) => "{ends} ({sag}, {number})"
  }
}

// The checks look only at the day's own design, so nothing else may be left hanging.
test "each of yesterday's strands is taken down, unless it has a place in today's design" (
  sketch: Sketch,
) {
  set_time_limit(120s)

  // One strand in three is kept for the second day, tied the other way round.
  var plan = sketch.plan()
  yesterday = plan.strands.values().filter(it => it.day == day_1)
  for at, it in yesterday {
    if at % 3 == 2 {
      hang(edit plan, it.to, it.from, it.sag, day: day_2, material: it.material)
    }
  }

  tab = open_sheet(plan, day_2)
  chores = shown_chores(tab)
  today = plan.strands.values().filter(it => it.day == day_2)
  for at, strand in yesterday {
    :garland(flower) = strand.material else continue
    (label, name) = (flower.label.lower_ascii(), name_among(yesterday, at).replace("\u{a0}", " "))
    is_wanted = is_hung_again(yesterday, at, today)
    is_fresh = flower is not :rose | :jasmine
    expect is_listed(chores, "Take down the {label}:", name) == not is_wanted
    expect is_listed(chores, "Leave up the {label}:", name) == (is_wanted and is_fresh)
    expect is_listed(chores, "Take down and remake the stale {label}:", name)
      == (is_wanted and not is_fresh)
  }

  for position, string in light_strings(plan) {
    comes_down = string.jobs[day_1] is some(job) and string.jobs[day_2]?.ends != job.ends
    expect is_listed(chores, "Take down these lights", "L{position + 1}") == comes_down
  }
}

// With few spans and sags, much stays up, moves or comes back from the store.
type Span = Int where 0 <= it <= 2
data Swag { day: Day, span: Span, is_deep: Bool, is_lit: Bool }
type Swags = List<Swag> where 4 <= it.size <= 16

fn listing(start: Str, names: [Text]) -> List<Text> {
  if names.is_empty() { [] } else { ["{start}: {names.join(", ")}."] }
}

test "on every day, the crew takes down just what's hanging and has no place" (swags: Swags) {
  var plan = gateway()
  plan.clear_day(day_1)
  for it in swags {
    (from, to) = [(1, 2), (1, 3), (2, 3)][it.span]
    hang(
      edit plan,
      from,
      to,
      if it.is_deep { 200 } else { 50 },
      day: it.day,
      material: if it.is_lit { fairy_lights } else { marigold },
    )
  }

  journeys = light_journeys(plan)
  for day in 0..day_count {
    var stored = List<Text>(), moved = List<Text>()
    for position, journey in journeys {
      before = (if day > 0 { journey.strand_on(day - 1) } else { none }) else continue
      if journey.strand_on(day) is none {
        stored.push("L{position + 1}")
      } else if journey.strand_on(day)?.ends() != before.ends() {
        moved.push("L{position + 1}")
      }
    }

    expect lights_to_take_down(journeys, day)
      == listing("Take down these lights", stored)
        + listing("Take down these lights, to hang elsewhere", moved)

    yesterday = plan.strands.values().filter(it => it.day == day - 1)
    today = plan.strands.values().filter(it => it.day == day)
    var names = List<Text>()
    for at, it in yesterday {
      if it.material == marigold and not is_hung_again(yesterday, at, today) {
        names.push(name_among(yesterday, at))
      }
    }

    expect old_garlands(plan, changeover_for(plan, :orange_marigold, day), :taken_down)
      == listing("Take down the orange marigold", names)

    poles = [1, 2, 3].filter(
      pole => yesterday.any(it => it.from == pole or it.to == pole)
        and today.all(it => it.from != pole and it.to != pole)
    )
    expect poles_to_take_down(plan, day)
      == listing("Take down these poles", poles.map(it => "P{it}"))
  }
}
