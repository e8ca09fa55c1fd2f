import ../rules/cable { Load, slackest }
import ../rules/level { Villager }
import ../rules/market { most_kilos }
import ../rules/village { puzzles }

type Offset = Int where -200 <= it <= 200

test "a basket is in reach just when its tag is drawn in the ring" (
  villager: Villager,
  across: Offset,
  down: Offset,
) {
  platform = Platform { villager, at: 2000, depth: 700 }
  (at, depth) = (2000 + across, 700 + down)
  (dx, dy) = (x(at) - x(platform.at), y(depth) + tag_drop - ring_y(platform))

  // The allowance is for floating point, and is far less than a centimeter makes.
  is_inside = (dx * dx + dy * dy).sqrt() <= length(villager.reach) + 0.000001
  expect is_inside == (platform.judge(at, depth) == :in_reach)
}

test "no puzzle or market can sag a basket out of the picture" {
  for puzzle in puzzles {
    shelved = puzzle.level.items().filter(item => puzzle.level.place_of(item) is none)
    expect puzzle.level.total_weight() + shelved.sum(item => puzzle.level.kilos_of(item))
      <= most_kilos
  }

  for at in 0..=span {
    line = Cable { tension: slackest, loads: [Load { at, weight: most_kilos }] }
    expect y(line.depth(at)) + 47.0 <= height
  }
}

test "a deck is clear of a basket at the very bottom of its ring" (villager: Villager) {
  platform = Platform { villager, at: 2000, depth: 700 }
  expect y(700 + villager.reach) + 47.0 <= deck_y(platform)
}
