// Garlands and light strings. Each is one path, stroked several times: a dash of no length with
// round ends makes a bead, so a row of them makes flowers or bulbs.
import ../rules/materials { Material }

// One stroke of the path. Sizes are in centimeters, and larger than life so that they can be seen.
// A `gap` of 0 makes an unbroken line.
data Stroke {
  color: Literal,
  size: F64,
  gap: F64 = 0.0,
  shift: F64 = 0.0,
  lift: F64 = 0.0,
  is_glow: Bool = false,
}

fn flowers(shade: Literal, petal: Literal, shine: Literal, size: F64) -> List<Stroke> {
  gap = size * 0.82
  [
    Stroke { color: shade, size: size * 1.1, gap, lift: -1.5 },
    Stroke { color: petal, size: size * 0.86, gap },
    Stroke { color: shine, size: size * 0.36, gap, lift: size * 0.15 },
  ]
}

fn bulbs(colors: [Literal], size: F64, spacing: F64) -> List<Stroke> {
  var strokes: List<Stroke> = [Stroke { color: "var(--wire)", size: 2.5 }]
  for index, color in colors {
    bulb = Stroke {
      color,
      size,
      gap: spacing * F64(colors.size),
      shift: spacing * F64(index),
      lift: -size / 3.0,
    }

    strokes.push(Stroke { ..bulb, size: size * 3.6, is_glow: true })
    strokes.push(Stroke { ..bulb, size: size * 2.0, is_glow: true })
    strokes.push(Stroke { ..bulb, size: size + 3.0, color: "var(--bulb-rim)" })
    strokes.push(bulb)
  }

  strokes
}

table strokes_of(material: Material) -> List<Stroke> {
  :garland(:orange_marigold) => flowers("#a83c00", "#ff8208", "#ffb347", 21.0)
  :garland(:yellow_marigold) => flowers("#a87400", "#ffc814", "#ffe98a", 21.0)
  :garland(:rose)            => flowers("#690a24", "#d81e4a", "#ff7391", 19.0)
  :garland(:jasmine)         => flowers("#8d9a78", "#fffdf2", "#ffffff", 15.0)
  :garland(:mango_leaf)      => flowers("#17451f", "#3c9440", "#8fd16a", 18.0)
  :lights(:fairy)            => bulbs(["#fff3c4"], 7.0, 20.0)
  :lights(:festoon)          => bulbs(["#ffdf8e"], 14.0, 55.0)
  :lights(:colored)          => bulbs(["#ff6fa5", "#5fe3d0", "#ffd84d"], 12.0, 42.0)
}

// `scale` is how many of the picture's units make a centimeter.
pub view Beads(path: Str, material: Material, scale: F64) {
  for index, stroke in strokes_of(material) key index {
    <path
      class="beads"
      class.glow={stroke.is_glow}
      d={path}
      transform="translate(0 {-stroke.lift * scale})"
      stroke={stroke.color}
      stroke-width={stroke.size * scale}
      stroke-dasharray={if stroke.gap == 0.0 { "none" } else { "0 {stroke.gap * scale}" }}
      stroke-dashoffset={stroke.shift * scale}
    />
  }
}

// A little swag that stands for a material in a list or on a button.
pub view Swatch(material: Material) {
  <svg class="swatch" viewBox="0 0 40 20" aria-hidden="true">
    <Beads path="M5 5Q20 22 36 5" material={material} scale={0.36}/>
  </svg>
}
