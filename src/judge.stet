// Judges whether answers are impossible whatever the checksum holds. Where no plan was found, this
// module alone decides whether the checksum turns exit code 1 into 3.
//
// The search takes no account of the checksum, though storing it might give an answer or put one in
// effect. So only what's *firm* counts against a profile. An answer is firm unless it's on the
// checksum's bits, and a need is firm unless it reads them, directly or through others.
import bitset { BitSet }
import ./candidates { Cutoff }
import ./compile
import ./menus { Answer, Menus }
import ./prerequisites
import ./search { Budget }
import ./sharing { Sharing }

pub type Judge {
  menus: read Menus,
  firm_menus: Menus,  // the same, with only the needs that are firm
  sharing: read Sharing,
  block: [u8],
  profile: Map<Size, Answer>,  // by question
  cutoff: Cutoff,
}

pub fn Judge.new(
  menus: Menus,
  sharing: Sharing,
  block: [u8],
  requests: [Answer],
  cutoff: Cutoff,
) -> Judge {
  profile = Map.of(requests, request => (request.question, request))
  Judge { menus, firm_menus: with_firm_needs(menus), sharing, block, profile, cutoff }
}

// Given that the search has no plan for these requests, whether storing the checksum might make one
// work. It can't if they and their needs are all firm, or if the firm ones are impossible alone.
pub fn Judge.may_be_down_to_the_sum(self, requests: [Answer], edit budget: Budget) -> Bool {
  is_all_firm = requests.all(request => @is_firm(request) and @has_only_firm_needs(request))
  not is_all_firm and not @is_impossible(requests, edit budget)
}

fn Judge.is_firm(self, request: Answer) -> Bool {
  not @menus.is_under_the_sum(@menus.questions[request.question].field)
}

fn Judge.has_only_firm_needs(self, request: Answer) -> Bool {
  @menus.questions[request.question].needs == @firm_menus.questions[request.question].needs
}

fn with_firm_needs(take menus: Menus) -> Menus {
  var dropped = BitSet.new()
  for need, gate in menus.need_gates {
    reads_the_sum = menus.gates[gate].named.any(index => {
      named = menus.questions[index]
      menus.is_under_the_sum(named.field) or named.needs.any(earlier => dropped.has(earlier))
    })

    if reads_the_sum { dropped.add(need) }
  }

  for edit question in menus.questions { question.needs.retain(need => not dropped.has(need)) }
  menus
}

// Whether the budget is enough to show that what's firm in this part of the profile is impossible.
pub fn Judge.is_impossible(self, part: [Answer], edit budget: Budget) -> Bool {
  @is_impossible_in(@firm_menus, part, edit budget)
}

// Whether these impossible requests might be possible if they didn't have to be in effect.
pub fn Judge.may_be_down_to_needs(self, part: [Answer], edit budget: Budget) -> Bool {
  if part.all(request => @firm_menus.questions[request.question].needs.is_empty()) { return false }
  var lenient = copy @firm_menus
  for edit question in lenient.questions { question.needs.clear() }
  not @is_impossible_in(lenient, part, edit budget)
}

// Only the requested questions on the part's bits matter, with their prerequisites, and a cut-off
// on any other mustn't put the outcome in doubt.
fn Judge.is_impossible_in(self, menus: Menus, part: [Answer], edit budget: Budget) -> Bool {
  requests = part.filter(request => @is_firm(request))
  sharers = requests
    .flat_map(request => @sharing.questions_on(menus.questions[request.question].field))
    .filter_map(index => @profile.get(index))
  editable = prerequisites.editable_questions(menus, @sharing, sharers)
  puzzle = compile.compile(menus, @sharing, @block, requests, editable, @cutoff, sharers)
  search.solve(puzzle, :greedy, edit budget) is :impossible
}

// Returns the request, along with the profile's answers to its prerequisites.
pub fn Judge.with_prerequisites(self, request: Answer) -> List<Answer> {
  nearby = prerequisites.editable_questions(@firm_menus, @sharing, [request])
  var group = nearby.filter_map(index => @profile.get(index))
  group.push_unique(request)  // A locked one can't be edited, but may need something.
  group
}
