// The people on a route. Each group is drawn in centimeters, facing right, with its feet at the
// origin, and is then scaled to be as tall as the route's headroom.
import ../rules/plan { Id }
import ../rules/rehearsal { position_after }
import ../rules/route { Route }
import ../state/parade
import ./camera { Camera }

// Until there's a rehearsal, they stand this far along.
const waiting_place = 170.0

pub view Travelers(camera: Camera, id: Id, route: Route) {
  live is_rehearsing = parade.route_id == id
  live distance = if @is_rehearsing {
    parade.distance
  } else {
    min(waiting_place, route.length() / 2.0)
  }

  live behind = camera.dot(position_after(route, @distance - 10.0))
  live ahead = camera.dot(position_after(route, @distance + 10.0))
  live size = max(camera.rise_scale(), camera.scale * 0.6) * F64(route.headroom)
    / F64(route.traveler.usual_headroom)

  <g class="travelers" transform={camera.dot(position_after(route, @distance)).translation()}>
    <g
      class.walking={@is_rehearsing and parade.progress == :walking}
      transform="scale({if @ahead.x < @behind.x { -@size } else { @size }} {@size})"
    >
      <ellipse class="shadow" rx="105" ry="16"/>
      match route.traveler {
        :horse => <Horse/>
        :canopy => <Canopy/>
        :guests => <Guests/>
      }
    </g>
  </g>
}

view Horse() {
  <path class="leg far" d="M-50-105L-58-55L-48-3"/>
  <path class="leg far late" d="M42-105L48-55L42-3"/>
  <path class="tail" d="M-84-140Q-122-135-114-58Q-96-84-88-116Z"/>
  <path class="leg late" d="M-66-110L-78-56L-72-3"/>
  <path class="leg" d="M58-110L62-55L62-3"/>
  <path
    class="coat"
    d="M-88-125Q-88-156-48-154Q0-146 34-158Q52-200 84-212L88-230L98-211Q112-202 134-166Q136-152 120-153L92-174Q86-140 76-118Q66-86 30-88H-44Q-88-86-88-125Z"
  />
  <path class="tail" d="M30-158Q46-208 86-214Q58-190 48-156Z"/>
  <path class="cloth" d="M-62-155Q-10-146 36-159L40-80Q-10-68-62-80Z"/>
  <path class="tack" d="M38-140L78-128M94-205L100-174M120-180L108-164L18-188"/>
  <path class="plume" d="M92-214Q78-246 98-256Q110-238 92-214Z"/>
  <circle cx="106" cy="-192" r="3"/>

  // The groom, under his parasol.
  <path class="staff" d="M-52-150V-345"/>
  <path class="cloth" d="M-114-306Q-108-340-52-346Q4-340 10-306Z"/>
  <path class="fringe" d="M-112-299H10"/>
  <path class="trousers" d="M-10-156L14-130L10-98H22"/>
  <path class="sherwani" d="M-28-146L-26-214Q-10-228 6-214L10-160L20-138Z"/>
  <path class="sleeve" d="M-10-208L-2-184L18-188"/>
  <circle class="skin" cx="-9" cy="-236" r="14"/>
  <path class="turban" d="M-26-238Q-30-264-8-264Q12-262 7-242ZM-24-242L-40-196L-28-200Z"/>
}

view Canopy() {
  <path class="staff" d="M-84-60V-262M84-60V-262"/>
  <Person x={-98} color="#e9a23b"/>
  <Person x={98} color="#e9a23b"/>
  <Person x={0} color="#c2183f" has_skirt={true}/>
  <path class="cloth" d="M-92-268Q0-250 92-268V-252Q0-232-92-252Z"/>
  <path class="fringe" d="M-88-245Q0-226 92-245"/>
}

view Guests() {
  <Person x={-58} color="#7a4fb5" has_skirt={true}/>
  <Person x={0} color="#f4e6c4"/>
  <Person x={56} color="#e8578d" has_skirt={true}/>
}

view Person(x: Int, color: Literal, has_skirt: Bool = false) {
  <g transform="translate({x} 0)">
    if has_skirt {
      <path
        class="dress"
        fill={color}
        d="M-34 0L-13-95L-17-128Q-22-168 0-168Q18-166 16-128L13-95L34 0Z"
      />
      <circle class="skin" cx="3" cy="-148" r="11"/>
    } else {
      <path class="leg trousers" d="M-7-70V-4"/>
      <path class="leg trousers late" d="M7-70V-4"/>
      <path class="dress" fill={color} d="M-21-55L-18-136Q0-148 18-136L21-55Z"/>
      <circle class="skin" cy="-156" r="13"/>
      <path class="turban" d="M-15-158Q-18-180 0-181Q18-180 15-160Z"/>
    }
  </g>
}
