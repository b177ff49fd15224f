// The plan for a whole wedding. The anchors are the courtyard's, and each day has its own strands
// and routes. Lengths are in centimeters.
import json { Json }
import ./catenary { Curve }
import ./materials { Material, Supplies }
import ./route { Route }
import ./yard { Anchor, Yard }

pub const day_count = 5
pub const least_sag = 5
pub const most_sag = 600

// The first day is 0, and the days follow one another without a gap.
pub type Day = Int where 0 <= it < day_count
pub type Id = Int where 1 <= it <= 1_000_000
pub type Sag = Int where least_sag <= it <= most_sag

pub data Ceremony { name: Text, is_after_dark: Bool = false }

pub data Strand { day: Day, from: Id, to: Id, material: Material, sag: Sag }

pub fn Strand.is_tied_to(self, anchor: Id) -> Bool { @from == anchor or @to == anchor }

// The lower-numbered anchor is first, whichever way round it was strung.
pub fn Strand.ends(self) -> (Id, Id) { (min(@from, @to), max(@from, @to)) }

pub data Procession { day: Day, route: Route }

pub type Plan {
  pub ceremonies: [Ceremony; day_count],
  pub supplies: Supplies,
  pub readonly yard: Yard,
  pub readonly anchors: Map<Id, Anchor>,
  pub readonly strands: Map<Id, Strand>,
  pub processions: Map<Id, Procession>,
}
  // Every strand hangs between two different anchors that exist.
  claim every _, strand in @strands {
    strand.from != strand.to and @anchors.has(strand.from) and @anchors.has(strand.to)
  }
  // Every pole is inside the courtyard, and every hook is on a wall.
  claim every _, anchor in @anchors { @yard.supports(anchor) }

pub Plan is Json

pub fn Plan.new(yard: Yard) -> Plan {
  Plan {
    ceremonies: [
      Ceremony { name: "Haldi" },
      Ceremony { name: "Mehndi" },
      Ceremony { name: "Sangeet", is_after_dark: true },
      Ceremony { name: "Baraat" },
      Ceremony { name: "Reception", is_after_dark: true },
    ],
    supplies: Supplies {},
    yard,
    anchors: Map(),
    strands: Map(),
    processions: Map(),
  }
}

// People read the anchors' numbers, so the lowest one that's free is used.
fn free_id<T>(taken: Map<Id, T>) -> Id {
  claim not taken.has(result)

  var id: Id = 1
  while taken.has(id) { id += 1 }
  id
}

pub fn Plan.anchor(self, id: Id) -> Anchor { @anchors.get(id) else panic("no anchor has this id") }

// The short name by which the crew knows an anchor, such as "P3".
pub fn Plan.anchor_name(self, id: Id) -> Text { "{@anchor(id).kind.letter}{id}" }

pub fn Plan.add_anchor(edit self, anchor: Anchor) -> Id {
  id = free_id(@anchors)
  @anchors[id] = @yard.settle(anchor)
  id
}

pub fn Plan.set_anchor(edit self, id: Id, anchor: Anchor) {
  if @anchors.has(id) { @anchors[id] = @yard.settle(anchor) }
}

// Its strands come down with it, on every day.
pub fn Plan.remove_anchor(edit self, id: Id) {
  claim every other, strand in old @strands { @strands.has(other) == not strand.is_tied_to(id) }

  @strands.retain((_, strand) => not strand.is_tied_to(id))
  @anchors.retain((other, _) => other != id)
}

fn Plan.can_hang(self, strand: Strand) -> Bool {
  strand.from != strand.to and @anchors.has(strand.from) and @anchors.has(strand.to)
}

// Returns none unless the strand has two different anchors to hang from.
pub fn Plan.add_strand(edit self, strand: Strand) -> Id? {
  if not @can_hang(strand) { return none }
  id = free_id(@strands)
  @strands[id] = strand
  id
}

pub fn Plan.set_sag(edit self, id: Id, sag: Sag) {
  if @strands.get(id) is some(strand) { @strands[id] = Strand { ..strand, sag } }
}

pub fn Plan.set_material(edit self, id: Id, material: Material) {
  if @strands.get(id) is some(strand) { @strands[id] = Strand { ..strand, material } }
}

pub fn Plan.remove_strand(edit self, id: Id) { @strands.retain((other, _) => other != id) }

pub fn Plan.curve(self, strand: Strand) -> Curve {
  claim identical(result.from, @anchor(strand.from).tip())
    and identical(result.to, @anchor(strand.to).tip())

  Curve(@anchor(strand.from).tip(), @anchor(strand.to).tip(), F64(strand.sag))
}

// The length along the curve, rounded up to a whole centimeter.
pub fn Plan.length(self, strand: Strand) -> Size {
  claim F64(result) == @curve(strand).length.ceil()

  @curve(strand).length.ceil().to_int(0, 1_000_000) else panic("no strand is this long")
}

// A sag that looks right for the span, and hangs below any strand that's already there.
pub fn Plan.pleasing_sag(self, day: Day, from: Id, to: Id) -> Sag {
  span = @anchor(from).tip().distance_to(@anchor(to).tip())
  var sag = (span / 50.0).to_int_clamped(4, 24) * 5
  for _, other in @strands {
    if other.day == day and other.is_tied_to(from) and other.is_tied_to(to) {
      sag = max(sag, other.sag + max(30, (span / 100.0).to_int_clamped(0, 60) * 5))
    }
  }

  min(sag, most_sag)
}

// A pole that holds nothing on a day isn't put up that day.
pub fn Plan.is_in_use(self, anchor: Id, day: Day) -> Bool {
  @strands.any((_, strand) => strand.day == day and strand.is_tied_to(anchor))
}

pub fn Plan.add_route(edit self, day: Day, route: Route) -> Id {
  id = free_id(@processions)
  @processions[id] = Procession { day, route }
  id
}

pub fn Plan.route(self, id: Id) -> Route? { @processions.get(id)?.route }

pub fn Plan.routes_on(self, day: Day) -> List<Id> {
  @processions.keys().filter(id => @processions.get(id)?.day == day)
}

// One that goes nowhere counts too.
pub fn Plan.has_any_route(self, day: Day) -> Bool { @processions.any((_, it) => it.day == day) }

pub fn Plan.remove_route(edit self, id: Id) { @processions.retain((other, _) => other != id) }

pub fn Plan.set_route(edit self, id: Id, route: Route) {
  if edit @processions.get(id) is some(procession) { procession.route = route }
}

pub fn Plan.clear_day(edit self, day: Day) {
  // All of the day goes, and none of any other day.
  claim every id, strand in old @strands { @strands.has(id) == (strand.day != day) }
  claim every id, procession in old @processions { @processions.has(id) == (procession.day != day) }

  @strands.retain((_, strand) => strand.day != day)
  @processions.retain((_, procession) => procession.day != day)
}

// The order of a day's strands counts, since it decides which garland gets which lengths. Their ids
// don't, since nobody sees those.
pub fn Plan.is_changed_by_copy(self, source: Day, target: Day) -> Bool {
  strands = @strands.values()
  copies = strands.filter(it => it.day == source).map(it => Strand { ..it, day: target })
  copies != strands.filter(it => it.day == target)
    or (@has_any_route(source) and not @has_any_route(target))
}

// Replaces one day's strands with another's. It takes the other's routes only if it has none.
pub fn Plan.copy_day(edit self, source: Day, target: Day) {
  // No route of any day is removed or changed, and a day that has one gains none.
  claim every id, procession in old @processions { @processions.get(id) == procession }
  claim if old @processions.any((_, it) => it.day == target) {
    identical(@processions, old @processions)
  }

  strands = @strands.values().filter(strand => strand.day == source)
  @strands.retain((_, strand) => strand.day != target)
  for strand in strands { _ = @add_strand(Strand { ..strand, day: target }) }

  if @has_any_route(target) { return }
  processions = @processions.values().filter(procession => procession.day == source)
  for procession in processions { _ = @add_route(target, procession.route) }
}

// Stretches the whole layout with the walls, so that hooks stay on them and nothing is left
// outside.
pub fn Plan.resize(edit self, yard: Yard) {
  before = @yard
  @yard = yard
  for _, edit anchor in @anchors {
    anchor = yard.settle(Anchor { ..anchor, spot: before.matching_spot(anchor.spot, yard) })
  }

  for _, edit procession in @processions {
    stops = procession.route.stops.map(stop => before.matching_spot(stop, yard))
    procession.route = Route { ..procession.route, stops }
  }
}
