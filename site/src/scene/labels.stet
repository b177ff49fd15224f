// Lays out the anchors' names on a picture, so that none covers another. Anchors that are too close
// to label apart share a label. Sizes are in the picture's units, and suit a bold font of 17.
import ./camera { Dot }

const line_height = 22.0
const letter_width = 12.0
const word_space = 9.0
const least_size = 40.0

// It's written `at` one place, which on a shared label may be some way from its anchor.
pub data Name { key text: Text, anchor: Dot, at: Dot }

// `corner` is the top left one.
pub data Label { corner: Dot, width: F64, height: F64, names: List<Name> }

fn Label.overlaps(self, other: Label) -> Bool {
  @corner.x < other.corner.x + other.width
    and other.corner.x < @corner.x + @width
    and @corner.y < other.corner.y + other.height
    and other.corner.y < @corner.y + @height
}

// A strand would then seem to run from one of this label's anchors, and not from its own.
fn Label.hides_an_anchor_of(self, other: Label) -> Bool {
  other.names.any(
    it => 0.0 <= it.anchor.x - @corner.x <= @width and 0.0 <= it.anchor.y - @corner.y <= @height
  )
}

fn Label.clashes_with(self, other: Label) -> Bool {
  @overlaps(other) or @hides_an_anchor_of(other) or other.hides_an_anchor_of(self)
}

pub fn labels_for(anchors: [(Text, Dot)]) -> List<Label> {
  claim every later, label in result {
    every earlier in 0..later { not result[earlier].clashes_with(label) }
  }

  var labels = List<Label>()
  for (text, anchor) in anchors {
    invariant every later, it in labels {
      every earlier in 0..later { not labels[earlier].clashes_with(it) }
    }

    // A shared label is larger, so it may reach others in its turn.
    var label = label_of([Name { text, anchor, at: anchor }])
    while labels.find_where(it => it.clashes_with(label)) is some(at) {
      label = label_of(labels.remove(at).names + label.names)
    }

    labels.push(label)
  }

  labels
}

// The names are written in a grid, which is this large with its margins.
data Grid { columns: Int, rows: Int, column_width: F64, width: F64, height: F64 }

// The most compact one. A low one is preferred, since a problem's flag hangs just under its place.
fn grid_for(names: [Name]) -> Grid {
  letters = names.map(it => it.text.size).max() else panic("a label has a name")
  column_width = F64(letters) * letter_width + word_space
  grids = List.filled_by(names.size, index => {
    (columns, rows) = (index + 1, names.size.ceil_div(index + 1))
    width = max(F64(columns) * column_width, least_size)
    Grid { columns, rows, column_width, width, height: F64(rows - 1) * line_height + least_size }
  })

  grids.min_by(it => (it.width > camera.width, it.width + 3.0 * it.height))
    else panic("a label has a name")
}

// The middle of some places along one side of the picture, and how far they're spread.
fn extent(places: [F64]) -> (F64, F64) {
  (some(least), some(most)) = (places.min(), places.max()) else panic("a label has a name")
  ((least + most) / 2.0, most - least)
}

fn label_of(take names: List<Name>) -> Label {
  (x, across) = extent(names.map(it => it.anchor.x))
  (y, down) = extent(names.map(it => it.anchor.y))
  Grid { columns, rows, column_width, width, height } = grid_for(names)

  // It's kept inside the picture, unless it's too tall, and then it runs over the bottom.
  corner = Dot {
    x: max(0.0, min(x - width / 2.0, camera.width - width)),
    y: max(0.0, min(y - height / 2.0, camera.height - height)),
  }

  // The names run the way that their anchors do, so that each is near its own.
  runs_east = across > down
  names.sort_by(it => if runs_east { it.anchor.x } else { it.anchor.y })
  for index, edit name in names {
    (column, row) = if runs_east {
      (index / rows, index % rows)
    } else {
      (index % columns, index / columns)
    }

    name.at = Dot {
      x: corner.x + width / 2.0 + offset(column, columns) * column_width,
      y: corner.y + height / 2.0 + offset(row, rows) * line_height,
    }
  }

  Label { corner, width, height, names }
}

// How many places this one is from the middle of them all.
fn offset(index: Int, count: Int) -> F64 { F64(index) - F64(count - 1) / 2.0 }
