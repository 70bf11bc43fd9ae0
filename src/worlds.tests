// Draws menus, a block and a profile for the model.
import random
import ./model { Menu, Rule, Setting, World }

// Two bytes of numbers, with one condition for any menus.
pub fn narrow(seed: u64) -> World {
  var rng = random.new(seed), settings = List<Setting>(), next_bit = 3
  count = 3 + rng.below(6)
  for _ in 0..count {
    width = [1, 1, 1, 2, 2, 3, 4][rng.below(7)]
    is_shared = rng.below(4) == 0 or next_bit + width > 15
    first_bit = if is_shared { 3 + rng.below(min(next_bit - 2, 13 - width)) } else { next_bit }
    next_bit = max(next_bit, first_bit + width)
    is_limited = width > 1 and rng.below(3) == 0
    low = if is_limited { rng.below(2) } else { 0 }
    high = (1 << width) - 1 - if is_limited { rng.below(2) } else { 0 }
    step = if is_limited { 1 + rng.below(2) } else { 1 }
    settings.push(Setting {
      first_bit,
      width,
      kind: :number(low, high, step),
      is_locked: rng.below(16) == 0,
      menus: if settings.size > 1 and rng.below(3) == 0 { [settings.size] } else { [] },
    })
  }

  // Most rules look at earlier questions, so that long chains are common and cycles are possible.
  var requests = List<(Int, i128)>()
  for index in 0..count {
    reach = if rng.below(6) == 0 { count } else { index }
    if reach > 0 and rng.below(5) > 0 {
      settings[index].rule = narrow_rule(edit rng, settings[..reach], 2)
    }

    values = settings[index].values()
    if rng.below(3) == 0 or index == count - 1 {
      requests.push((index, values[rng.below(values.size)]))
    }
  }

  rng.shuffle(edit requests)
  menus = List.filled(count, Menu { rule: narrow_rule(edit rng, settings[..2], 1) })
  var world = World { size: 2, start: rng.below(1 << 16), settings, menus, requests }

  // Most questions start out hidden.
  for index in 0..count {
    rule = world.settings[index].rule else continue
    if world.is_true(rule, world.start) and rng.below(3) > 0 {
      world.settings[index].rule = :negate(rule)
    }
  }

  world
}

fn narrow_rule(edit rng: random.Rng, settings: [Setting], depth: Int) -> Rule {
  match if depth == 0 { 9 } else { rng.below(9) } {
    0 => :negate(narrow_rule(edit rng, settings, depth - 1))
    1 | 2 =>
      :both(narrow_rule(edit rng, settings, depth - 1), narrow_rule(edit rng, settings, depth - 1))
    3 | 4 => :either(
      narrow_rule(edit rng, settings, depth - 1),
      narrow_rule(edit rng, settings, depth - 1),
    )
    else => {
      index = rng.below(settings.size)
      symbol = ["==", "!=", "==", "<", "<=", ">", ">="][
        rng.below(if settings[index].width > 1 { 7 } else { 2 })
      ]
      :compare(index, symbol, rng.below(1 << settings[index].width))
    }
  }
}
