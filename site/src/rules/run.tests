import ./cable { Tension, span }

type Weight = Int where 1 <= it <= 12

// This model knows nothing of energy. It rebuilds the loaded cable around the basket at each
// moment, and moves the basket by Newton's law along the slope that it finds there.
fn stop_by_forces(run: Run) -> F64 {
  pull = 400.0 / F64(26 - run.cable.tension)
  loads = run.cable.loads.map(load => (F64(load.at), F64(load.weight)))
  height = F64(2 * run.push * run.push) / F64(run.weight + 6)
  var at = 0.0, speed = (2.0 * 981.0 * height).sqrt()
  while speed > 0.0 and at < 4000.0 {
    var shear = (6.0 + F64(run.weight)) * (0.5 - at / 4000.0)
    for (spot, weight) in loads {
      shear += weight * ((if at < spot { 1.0 } else { 0.0 }) - spot / 4000.0)
    }

    speed += 981.0 * (0.125 + shear / pull - 0.55) * 0.0005
    at += speed * 0.0005
  }

  min(at, 4000.0)
}

test "a basket stops where Newton's law says" (
  tension: Tension,
  weight: Weight,
  earlier: Weight,
  push: Push,
) {
  run = Run { cable: Cable { tension, loads: [Load { at: 3200, weight: earlier }] }, weight, push }
  expect (F64(run.stop(span)) - stop_by_forces(run)).abs() < 2.0
}

test "a basket that's left hanging draws the next one further" {
  alone = Run { cable: Cable { tension: 6 }, weight: 4, push: 40 }
  second = Run { ..alone, cable: alone.cable.carrying(Load { at: 3000, weight: 8 }) }

  // These solve 320 + (0.125 - 0.55) x + x (1 - x / 4000) / 4 = 0, and the same with 0.1 x added.
  expect alone.stop(span) == 1261
  expect second.stop(span) == 1741
}

test "a barrier cuts a run short" {
  run = Run { cable: Cable { tension: 6 }, weight: 4, push: 40 }
  expect run.stop(900) == 900
  expect run.stop(0) == 0
}

test "the gentlest push is enough where the cable is steep" {
  cable = Cable { tension: 1, loads: [Load { at: 3200, weight: 3 }] }
  expect Run { cable, weight: 8, push: 1 }.stop(span) > 400
}
