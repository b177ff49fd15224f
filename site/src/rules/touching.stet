// Finds where two strands touch. Lengths are in centimeters.
import ./catenary { Curve }
import ./space { Point }

// Strands that share an anchor are bound to meet at it, so this much of each is let off there.
pub const tie_length = 100.0

// Strands that miss each other by less than this may count as touching.
pub const tolerance = 1.0

// A part of a strand, by its distances from the first end.
data Piece { start: F64, end: F64 }

fn Piece.middle(self) -> F64 { (@start + @end) / 2.0 }

fn Piece.half_length(self) -> F64 { (@end - @start) / 2.0 }

fn Piece.halves(self) -> [Piece; 2] {
  [Piece { ..self, end: @middle() }, Piece { ..self, start: @middle() }]
}

// A place where the strands' threads come within `reach` of each other, if there's one.
pub fn touch_point(one: Curve, other: Curve, reach: F64) -> Point? {
  // The search is slowest for strands that run side by side, as most in a ceiling of them do.
  margin = reach + tolerance
  if is_off_to_one_side(other, one, margin) or is_off_to_one_side(one, other, margin) {
    return none
  }

  search_free_parts(one, other, reach)
}

// Whether a near miss counts can depend on which part is halved first. That's the longer one, and
// if they're as long as each other, both are tried.
fn search_free_parts(one: Curve, other: Curve, reach: F64) -> Point? {
  (piece, other_piece) = (free_part(one, other), free_part(other, one))
  if piece.half_length() > other_piece.half_length() {
    return search(one, piece, other, other_piece, reach)
  }

  if piece.half_length() < other_piece.half_length() {
    return search(other, other_piece, one, piece, reach)
  }

  search(one, piece, other, other_piece, reach) else search(other, other_piece, one, piece, reach)
}

// Seen from above, each strand is a straight line, so its two ends settle this.
fn is_off_to_one_side(curve: Curve, of: Curve, margin: F64) -> Bool {
  aside = Point { x: of.from.y - of.to.y, y: of.to.x - of.from.x }
  (first, last) = (curve.from.minus(of.from).dot(aside), curve.to.minus(of.from).dot(aside))
  limit = margin * aside.dot(aside).sqrt()
  min(first, last) > limit or max(first, last) < -limit
}

// All but the ties that it shares. A short strand keeps at least its middle half.
fn free_part(curve: Curve, other: Curve) -> Piece {
  // No more than a meter is let off at either end, and nothing at an end that isn't shared.
  claim if 0.0 <= curve.length <= 1e6 {
    result.start <= 100.0 and result.end >= curve.length - 100.0
  }

  claim curve.from == other.from or curve.from == other.to or result.start == 0.0
  claim if 0.0 <= curve.length <= 1e6 {
    curve.to == other.from or curve.to == other.to or result.end == curve.length
  }

  tie = min(tie_length, curve.length / 4.0)
  Piece {
    start: if has_end(other, curve.from) { tie } else { 0.0 },
    end: curve.length - if has_end(other, curve.to) { tie } else { 0.0 },
  }
}

fn has_end(curve: Curve, end: Point) -> Bool { curve.from == end or curve.to == end }

// No part of a piece is further from its middle than half its length. That rules out pieces whose
// middles are far apart, and the rest are halved until they're short enough to tell.
fn search(one: Curve, piece: Piece, other: Curve, other_piece: Piece, reach: F64) -> Point? {
  (here, there) = (one.point_along(piece.middle()), other.point_along(other_piece.middle()))
  gap = here.distance_to(there) - reach
  doubt = piece.half_length() + other_piece.half_length()
  if gap > doubt { return none }
  if gap <= 0.0 or doubt <= tolerance { return here.toward(there, 0.5) }

  if piece.half_length() < other_piece.half_length() {
    return search(other, other_piece, one, piece, reach)
  }

  [first, second] = piece.halves()
  search(one, first, other, other_piece, reach) else search(one, second, other, other_piece, reach)
}
