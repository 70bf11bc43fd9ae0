// Hands the model's worlds to the program's own code, and that code's edits back to the model. The
// model itself mustn't call that code, so these helpers are here.
import ./candidates { Cutoff }
import ./menu_file
import ./menus { Answer, Menus }
import ./model { World }
import ./planner { Plan }
import ./profile
import ./search { Budget }

// A world, as the program reads it from its three files.
pub data Inputs { menus: Menus, start: List<u8>, requests: List<Answer> }

pub fn Inputs.of(world: World) -> Inputs {
  menus = menu_file.parse(world.menu_text())
  requests = profile.parse(world.profile_text(), menus)
  Inputs { menus, start: world.bytes_of(world.start), requests }
}

pub fn Inputs.plan(self, limits: Budget, cutoff: Cutoff = Cutoff {}) -> Plan {
  planner.plan(@menus, @start, @requests, limits, cutoff)
}

pub fn for_model(answers: [Answer]) -> List<(Int, i128)> {
  answers.map(answer => (Int(answer.question), i128(answer.value)))
}
