// Compares the whole command with the model, on random menus.
import server/scenarios { read_file_bytes, run_command, write_file }
import ../main { command, with_inputs, with_machine }
import ../model { World }
import ../worlds { Family }

fn with_world(world: World, scene: fn()) {
  with_inputs(world.menu_text(), world.bytes_of(world.start), world.profile_text(), scene)
}

// Runs the scene for each world in turn on one machine, which is quicker than starting many.
fn with_each_world(drawn: [World], scene: fn(World)) {
  with_machine([], () => {
    for world in drawn {
      write_file("menus", world.menu_text())
      write_file("block", world.bytes_of(world.start))
      write_file("profile", world.profile_text())
      scene(world)
    }
  })
}

test "the command writes a block just when the model has a plan, and keeps the rules" (seed: u64)
    with scenarios {
  world = each(Family.all).draw(seed)
  with_world(world, () => {
    write_file("out", "old")
    outcome = run_command(command)
    saved = read_file_bytes("out") else panic("the output is gone")
    if world.least_cost(world.editable()) is some((extra, total)) {
      expect outcome.exit_code == 0 and saved.size == world.size
      expect outcome.stdout.contains("edits     {total - extra} requested and {extra} extra,")
      var end = i128(0), may_change = i128(0)
      for offset, byte in saved { end |= i128(byte) << (8 * offset) }
      for setting in world.settings { may_change |= setting.mask() }
      for setting in world.settings {
        if world.is_locked(setting) { may_change &= ~setting.mask() }
      }

      expect world.holds_answers(end) and world.are_in_effect(end)
      expect (end ^ world.start) & ~may_change == 0
    } else {
      expect outcome.exit_code == 1 and outcome.stdout == "" and saved == "old".bytes
    }
  })
}

test "any block that the command writes has the right checksum, and keeps the rules" (seed: u64)
    with scenarios {
  world = if each(false, true) { worlds.tangled(seed) } else { worlds.summed(seed) }
  options = each("", " --put-back")
  with_world(world, () => {
    exit_code = run_command("{command}{options}").exit_code
    endings = world.endings()
    good_ends = endings.filter(block => world.survives_sealing(block))
    if read_file_bytes("out") is some(saved) {
      expect exit_code == 0 and good_ends.any(block => saved == world.bytes_of(world.sealed(block)))
    } else if exit_code == 1 {
      expect good_ends.is_empty()
    } else if endings.is_empty() {
      expect exit_code == 3 and world.requests.any(((index, _)) => world.rests_on_the_sum(index))
    } else {
      expect exit_code == 3 and good_ends.size < endings.size
    }
  })
}

test "exit code 1 means that no edits, at any question, would work once the checksum is stored"
    with scenarios {
  set_time_limit(120s)
  is_tangled = each(false, true)
  drawn = List.filled_by(1000, seed => {
    if is_tangled { worlds.tangled(u64(seed)) } else { worlds.summed(u64(seed)) }
  })

  var refusal_count = 0
  with_each_world(drawn, world => {
    if run_command(command).exit_code != 1 { return }
    expect not world.is_possible()
    refusal_count += 1
  })

  expect refusal_count > 50
}

test "giving up names --max-extra whenever the model's shortest plan is past it" with scenarios {
  set_time_limit(120s)
  family = each(Family.all)
  var plan_count = 0
  with_each_world(List.filled_by(300, seed => family.draw(u64(seed))), world => {
    (extra_edits, _) = world.least_cost(world.editable()) else return
    if extra_edits == 0 { return }
    plan_count += 1
    limit = "--max-extra {extra_edits - 1}"
    for states in [0, 1, 3, 10, 1000] {
      refusal = run_command("{command} {limit} --max-states {states}")
      expect refusal.exit_code == 3 and refusal.stderr.contains(limit)
    }
  })

  expect plan_count > 30
}
