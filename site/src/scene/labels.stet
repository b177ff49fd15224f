// Lays out the anchors' names on a picture, so that none covers another. Anchors that are too close
// to label apart share a label. Sizes are in the picture's units, and suit a bold font of 17.
import ./camera { Dot }

const letter_width = 12.0
const line_height = 22.0
const least_size = 40.0

// This is left between two names, and round the anchors, which a label covers.
const margin = 9.0

pub data Name { key text: Text, at: Dot }

// `corner` is the top left one, and each name is where it's written.
pub data Label { corner: Dot, width: F64, height: F64, names: List<Name> }

data Group { anchors: List<Name>, label: Label }

fn Label.overlaps(self, other: Label) -> Bool {
  @corner.x < other.corner.x + other.width
    and other.corner.x < @corner.x + @width
    and @corner.y < other.corner.y + other.height
    and other.corner.y < @corner.y + @height
}

// Each name comes at its anchor's place.
pub fn labels_for(anchors: [Name]) -> List<Label> {
  claim every later, label in result {
    every earlier in 0..later { not result[earlier].overlaps(label) }
  }

  var placed = List<Group>()
  for anchor in anchors {
    invariant every later, it in placed {
      every earlier in 0..later { not placed[earlier].label.overlaps(it.label) }
    }

    // A shared label is larger, so it may reach others in its turn.
    var group = group_of([anchor])
    while placed.find_where(it => it.label.overlaps(group.label)) is some(at) {
      group = group_of(placed.remove(at).anchors + group.anchors)
    }

    placed.push(group)
  }

  placed.map(group => group.label)
}

// The middle of some places along one side of the picture, and the room that covers them all.
fn extent(places: [F64]) -> (F64, F64) {
  (some(least), some(most)) = (places.min(), places.max()) else panic("a label has an anchor")
  ((least + most) / 2.0, most - least + 2.0 * margin)
}

// The names are written in a grid, which is this large with its margins.
data Grid { columns: Int, rows: Int, column_width: F64, width: F64, height: F64 }

// The most compact grid for these names that's at least this large. A low one is preferred, since a
// problem's flag hangs just under its place.
fn grid_for(anchors: [Name], across: F64, down: F64) -> Grid {
  letters = anchors.map(it => it.text.size).max() else panic("a label has an anchor")
  column_width = F64(letters) * letter_width + margin
  grids = List.filled_by(anchors.size, index => {
    (columns, rows) = (index + 1, anchors.size.ceil_div(index + 1))
    width = max(across, max(F64(columns) * column_width, least_size))
    height = max(down, F64(rows - 1) * line_height + least_size)
    Grid { columns, rows, column_width, width, height }
  })

  grids.min_by(it => (it.width > camera.width, it.width + 3.0 * it.height))
    else panic("a label has an anchor")
}

fn group_of(anchors: [Name]) -> Group {
  (x, across) = extent(anchors.map(it => it.at.x))
  (y, down) = extent(anchors.map(it => it.at.y))
  Grid { columns, rows, column_width, width, height } = grid_for(anchors, across, down)

  // It's kept inside the picture, unless it's too tall, and then it runs over the bottom.
  corner = Dot {
    x: max(0.0, min(x - width / 2.0, camera.width - width)),
    y: max(0.0, min(y - height / 2.0, camera.height - height)),
  }

  // The names run the way that their anchors do, so that each is near its own.
  runs_east = across > down
  var names = anchors.sorted_by(it => if runs_east { it.at.x } else { it.at.y })
  for index, edit name in names {
    (column, row) = if runs_east {
      (index / rows, index % rows)
    } else {
      (index % columns, index / columns)
    }

    name.at = Dot {
      x: corner.x + width / 2.0 + offset(column, columns) * column_width,
      y: corner.y + height / 2.0 + offset(row, rows) * line_height,
    }
  }

  Group { anchors, label: Label { corner, width, height, names } }
}

// How many places this one is from the middle of them all.
fn offset(index: Int, count: Int) -> F64 { F64(index) - F64(count - 1) / 2.0 }
