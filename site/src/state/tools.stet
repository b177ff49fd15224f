// The tool that's in hand, and what a click does with it. A tool carries on from the selection: the
// String tool ties from the selected anchor, and the Route tool adds to the selected route.
import widgets/toasts
import ../rules/materials { Material }
import ../rules/plan { Id, Strand }
import ../rules/route { Route, Traveler }
import ../rules/yard { Anchor, AnchorKind, Height, Spot }
import ../scene/camera { Dot }
import ../scene/placing { anchor_at, spot_at }
import ./studio { Item }
import ./viewpoint

pub table Tool | label: Str | anchor_kind: AnchorKind? {
  select       | "Select"   | none
  pole         | "Pole"     | :pole
  hook         | "Hook"     | :hook
  string       | "String"   | none
  route        | "Route"    | none
}

pub var tool = Tool.select
pub var material = Material.garland(:orange_marigold)
pub var anchor_height: Height = 500
pub var traveler = Traveler.horse

pub live tied_end: Id? = if @tool == :string and studio.selection is some(:anchor(id)) {
  id
} else {
  none
}

pub live open_route: Id? = if @tool == :route and studio.selection is some(:route(id)) {
  id
} else {
  none
}

pub fn pick(picked: Tool) {
  @tool = picked
  if picked != :select and @tied_end is none { studio.select(none) }
}

pub fn pick_material(picked: Material) { @material = picked }

pub fn pick_height(picked: Height) { @anchor_height = picked }

pub fn pick_traveler(picked: Traveler) {
  @traveler = picked
  studio.select(none)
}

// Ends the chain of strands or the route that's under way, or else puts the tool down.
pub fn finish() {
  if @tied_end is none and @open_route is none { @tool = :select }
  studio.select(none)
}

// `item` is whatever was under the pointer.
pub fn click(item: Item?, dot: Dot) {
  if item is some(:anchor(id)) and @tool != :route { return choose_anchor(id) }
  match @tool {
    :select | :string => studio.select(item)
    :pole | :hook => if anchor_for(dot) is some(anchor) { add_anchor(anchor) } else { missed() }
    :route => if spot_at(viewpoint.camera, studio.plan.yard, dot) is some(spot) {
      add_stop(spot)
    } else {
      missed()
    }
  }
}

fn missed() { toasts.show("That's outside the courtyard.") }

// The anchor that a click here would add.
pub fn anchor_for(dot: Dot) -> Anchor? {
  anchor_at(viewpoint.camera, studio.plan.yard, dot, try @tool.anchor_kind, @anchor_height)
}

pub fn choose_anchor(id: Id) {
  if @tied_end == id { return studio.select(none) }
  if @tied_end is some(from) {
    sag = studio.plan.pleasing_sag(studio.day, from, id)
    strand = Strand { day: studio.day, from, to: id, material: @material, sag }
    _ = studio.change(plan => plan.add_strand(strand))
  }

  studio.select(:anchor(id))
}

// A double click doesn't leave two anchors in the same place.
fn add_anchor(anchor: Anchor) {
  twin = studio.plan.anchors.keys().first_where(id => studio.plan.anchor(id) == anchor)
  studio.select(:anchor(twin else studio.change(plan => plan.add_anchor(anchor))))
}

fn add_stop(spot: Spot) {
  id = @open_route else return add_route(Route(@traveler, spot, spot))
  route = studio.plan.route(id) else return
  studio.change(plan => plan.set_route(id, route.extended_to(spot)))
}

fn add_route(route: Route) {
  day = studio.day
  studio.select(:route(studio.change(plan => plan.add_route(day, route))))
}

// For someone who'd rather type a position than point at it.
pub fn add_in_the_middle() {
  yard = studio.plan.yard
  middle = yard.nearest_spot(yard.width / 2, yard.depth / 2)
  if @tool.anchor_kind is some(kind) {
    add_anchor(yard.settle(Anchor { kind, spot: middle, height: @anchor_height }))
  } else {
    add_route(Route(@traveler, Spot { ..middle, y: 0 }, middle))
  }
}
