// Marks each of a day's problems at the place where it is.
import ../rules/headroom { Clearance }
import ../rules/plan { Plan }
import ../rules/survey { Problem }
import ../words { meters }
import ./camera { Camera, Dot }

pub view Warnings(camera: Camera, plan: Plan, problems: [Problem]) {
  <g class="warnings" aria-hidden="true">
    for index, problem in problems key index {
      match problem {
        :too_low(clearance) => <Gauge camera={camera} clearance={clearance}/>
        :on_ground(_, at) => <Flag at={camera.dot(at)} text="On the ground"/>
        :touching(_, _, at) | :against_pole(_, _, at) => <Flag at={camera.dot(at)} text="Touching"/>
        :pole_in_route(pole, _) => <Flag
          at={camera.dot(plan.anchor(pole).spot.point())}
          text="In the way"
        />
      }
    }
  </g>
}

// A measuring rod, from the ground up to the headroom that the route needs.
view Gauge(camera: Camera, clearance: Clearance) {
  live lowest = clearance.crossing.lowest
  live rod = camera.path([@lowest.on_ground(), @lowest])

  <path class="rod" d={@rod}/>
  <path class="rod-marks" d={@rod}/>
  <path class="missing" d={camera.path([@lowest, @lowest.at_height(F64(clearance.needed))])}/>
  <Flag
    at={camera.dot(@lowest)}
    label_at={camera.dot(@lowest.on_ground())}
    text="{meters(clearance.needed - clearance.height)} too low"
  />
}

view Flag(at: Dot, text: Str, label_at: Dot? = none) {
  live width = F64(text.char_count()) * 6.6 + 16.0

  <g transform={at.translation()}><circle class="marker" r="13"/></g>
  <g class="flag" transform={(label_at else at).translation()}>
    <g class="marker">
      <rect x={-@width / 2.0} y="15" width={@width} height="21" rx="10.5"/>
      <text y="29.5">{text}</text>
    </g>
  </g>
}
