// A rehearsal, in which a route's traveler walks it. They wait at anything that's in the way, and
// go on as soon as it has been cleared.
import ../rules/plan { Id }
import ../rules/rehearsal { first_halt }
import ./studio

const centimeters_a_second = 260.0

pub table Progress | label: Str {
  walking          | "On the way…"
  halted           | "Held up, until the way is cleared."
  arrived          | "Through, with nothing in the way."
}

pub var route_id: Id? = none
var walked = 0.0

live route = if @route_id is some(id) and studio.plan.routes_on(studio.day).has(id) {
  studio.plan.route(id)
} else {
  none
}

live halt = if @route_id is some(id) {
  first_halt(studio.plan, id, studio.today.problems)
} else {
  none
}

live limit = @halt else @route?.length() else 0.0

pub live distance = min(@walked, @limit)

pub live progress: Progress = if @walked < @limit {
  :walking
} else if @halt is none {
  :arrived
} else {
  :halted
}

pub fn start(id: Id) { (@route_id, @walked) = (id, 0.0) }

pub fn stop() { @route_id = none }

task walk {
  run while @progress == :walking

  var last_frame = await Window.next_frame()
  loop {
    now = await Window.next_frame()

    // A hidden tab gets no frames, so the gap between two is limited.
    @walked = min(@walked + centimeters_a_second * min(now - last_frame, 100.0) / 1000.0, @limit)
    last_frame = now
  }
}

task stop_when_the_route_goes {
  run while @route_id is not none and @route is none

  stop()
}
