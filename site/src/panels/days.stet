// The row of the five days, each with a small plan of its strands and whether it needs attention.
import widgets/tabs
import ../rules/plan { Day, day_count }
import ../scene/strands { Beads }
import ../scene/camera { Dot, path_through }
import ../state/studio
import ../words { day_name }

const days: List<Day> = List.filled_by(day_count, day => Day(day))

pub view DayTabs() {
  <tabs.Tabs
    id="days"
    class="days"
    aria-label="Days"
    items={days}
    selected={studio.day}
    on.select={studio.show_day(value)}
  >
    view label(day) {
      <Thumbnail day={day}/>
      <span class="words">
        <small>"Day {day + 1}"</small>
        <strong>{day_name(studio.plan, day)}</strong>
        <Verdict day={day}/>
      </span>
    }
  </tabs.Tabs>
}

view Verdict(day: Day) {
  match studio.surveys[day].verdict() {
    :to_fix(count) => <span class="verdict bad">"{count} to fix"</span>
    :bare => <span class="verdict">"Bare"</span>
    :no_route => <span class="verdict">"No route"</span>
    :all_clear => <span class="verdict good">"All clear"</span>
  }
}

view Thumbnail(day: Day) {
  live yard = studio.plan.yard
  live scale = 60.0 / F64(max(@yard.width, @yard.depth))

  <svg
    class="thumbnail scene"
    class.after-dark={studio.plan.ceremonies[day].is_after_dark}
    viewBox="-4 -4 {F64(@yard.width) * @scale + 8.0} {F64(@yard.depth) * @scale + 8.0}"
    aria-hidden="true"
  >
    for hung in studio.surveys[day].strands {
      ends =
        [hung.curve.from, hung.curve.to].map(end => Dot { x: end.x * @scale, y: end.y * @scale })
      <Beads path={path_through(ends)} material={hung.strand.material} scale={0.13}/>
    }
  </svg>
}
