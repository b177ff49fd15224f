import ./fixtures { day_1, hang, six_poles, ten_meters_of_lights }
import ./materials { Allowance, Terms }
import ./plan { Sag }

fn shown(spares: Spares) -> Text { spares.map(it => "{it.length} at {it.anchor}").join(", ") }

fn marigold_spares(from: Id, to: Id, sag: Sag, allowance: Allowance) -> Text {
  var plan = six_poles()
  plan.supplies.flowers[:orange_marigold] = Terms {
    ..plan.supplies.terms(:orange_marigold),
    allowance,
  }

  hang(edit plan, from, to, sag)
  shown(garland_spares(plan, :orange_marigold, plan.strands.values()[0]))
}

test marigold_spares {
  1, 2, 150, 0  => "71 at 1, 71 at 2"
  1, 2, 150, 71 => "71 at 1, 71 at 2"
  1, 2, 150, 72 => "146 at 1, 146 at 2"
  1, 3, 50, 0   => "17 at 1, 16 at 3"
  3, 1, 50, 0   => "17 at 1, 16 at 3"
}

fn fairy_spares(allowance: Allowance) -> Text {
  var plan = ten_meters_of_lights()
  plan.supplies.light_allowance = allowance
  shown(light_spares(plan, light_strings(plan)[0], day_1))
}

test fairy_spares {
  0  => "0 at 1, 0 at 2"
  25 => "25 at 1, 475 at 2"
}
