// setup-bytes MENUS BLOCK PROFILE -o OUT
//
// Reads the three inputs, plans the edits, makes them, stores the checksum, saves the new block and
// lists what changed.
import cli
import io
import system
import ./diagnosis { Conflict, Doubt }
import ./editor
import ./lines { Mistake }
import ./listing { Listing, Run }
import ./menu_file
import ./menus { Menus }
import ./planner
import ./profile
import ./put_back
import ./rules
import ./seal { Clash }
import ./search { Budget }
import ./wording

// The only thing that's ever written is a block that keeps the rules, for the inputs that were
// read.
claim before io.save(_, bytes, _) {
  last menu_file.parse returned menus
    and last profile.parse returned requests
    and last read_block returned start
    and rules.is_safe_result(menus, start, requests, bytes)
}

// It's the editor's block with its checksum stored, and that's right.
claim before io.save(_, bytes, _) {
  last menu_file.parse returned menus
    and last editor.apply returned block
    and bytes == rules.with_sum(menus, block)
    and rules.has_right_sum(menus, bytes)
}

// It goes to OUT, which is none of the inputs.
claim before io.save(path, _, _) {
  last cli.read<Options> returned options
    and path == options.out.path()
    and every input in [options.menus, options.block, options.profile] {
      io.is_same_file(input.path(), path) returned false
    }
}

// The menus, the profile and the block come from the files that were named for them.
claim before io.save(_, _, _) {
  last cli.read<Options> returned options
    and last menu_file.parse(menu_text) returned _
    and last profile.parse(profile_text, _) returned _
    and last read_block returned start
    and io.read_text(options.menus.path()) returned menu_text
    and io.read_text(options.profile.path()) returned profile_text
    and io.read(options.block.path()) returned start
}

// The listing is true of the block that's saved.
claim before io.save(_, bytes, _) {
  last menu_file.parse returned menus
    and last profile.parse returned requests
    and last read_block returned start
    and last Run.listing returned listed
    and rules.is_true_listing(menus, start, requests, listed, bytes)
}

// Its edits are the planner's, in their order. Only `--put-back` adds any, and then it lists each
// setting that's left over.
claim before io.save(_, bytes, _) {
  last cli.read<Options> returned options
    and last menu_file.parse returned menus
    and last profile.parse returned requests
    and last read_block returned start
    and last planner.plan returned plan
    and last Run.listing returned listed
    and rules.planned_answers(listed.edits) == plan.edits
    and if options.put_back {
      edits = listed.edits.map(row => row.answer)
      rules.lists_what_is_left(menus, start, requests, edits, listed.left, bytes)
    } else {
      listed.edits.map(row => row.answer) == plan.edits
    }
}

// That listing is what's printed, and only once the block has been saved.
claim before io.write_stdout(bytes) {
  io.save returned _
    and last menu_file.parse returned menus
    and last Run.listing returned listed
    and last Listing.text(listed, _) returned text
    and bytes == text.bytes
    and wording.spells_out(menus, listed, bytes)
}

// No setting goes out of effect without a warning in what's printed.
claim before io.write_stdout(text) {
  last menu_file.parse returned menus
    and last read_block returned start
    and last io.save(_, end, _) returned _
    and every index, question in menus.questions {
      if rules.goes_out_of_effect(menus, index, start, end) {
        text.contains(wording.warning_line(wording.no_longer_in_effect(question)))
      }
    }
}

claim never uses files except [files.read, io.save]
claim never uses Stdout except [cli.read, cli.report, io.write_stdout]

// Applies a profile of setup answers to a firmware settings block.
data Options {
  menus: cli.File,             // the menu definitions
  block: cli.File,             // the settings block to start from
  profile: cli.File,           // the answers that you want
  out: cli.File,               // where to write the new block
  max_extra: Size = 100,       // the most extra edits to allow
  max_states: Size = 200_000,  // the most combinations of settings to try
  put_back: Bool,              // restore settings that were only changed on the way
}

Options is cli.Cli {
  menus as "MENUS", block as "BLOCK", profile as "PROFILE", out as "-o --out OUT"
}

table Exit     | code: u8 {
  impossible   | 1
  bad_input    | 2
  gave_up      | 3
  write_failed | 4
}

data Failure { exit: Exit, message: Text }

fn main() -> u8 {
  // A refusal leaves OUT alone.
  claim if 1 <= result <= 3 { io.save never called }

  // A run has one set of arguments, and at most one block and one listing.
  claim cli.read<Options>.calls.size == 1 and Run.listing.calls.size <= 1
  claim io.save.calls.size <= 1 and io.write_stdout.calls.size <= 1

  // The codes are README.md's, and are written out so that a slip in the table would be caught.
  claim if cli.read<Options> returned _ {
    result <= 4
      and (result == 0) == (io.save returned _ and io.write_stdout returned _)
      and (result == 1) == planner.plan failed :impossible(_)
      and (result == 3) == (planner.plan failed :gave_up(_) or seal.finish failed _)
      and (result == 2) == planner.plan never called
  }

  options = cli.read<Options>("setup-bytes") catch e { return cli.report(e) }
  run(options) catch failure {
    return io.report(failure.exit.code, "setup-bytes: {system.unquoted_line(failure.message)}")
  }

  0
}

fn run(options: Options) fails Failure {
  check_output(options) catch io.Error(e) { fail bad_input("{e}") }

  menus = menu_file.parse(read_text(options.menus)) catch Mistake(e) {
    fail located(options.menus, e)
  }

  requests = profile.parse(read_text(options.profile), menus) catch Mistake(e) {
    fail located(options.profile, e)
  }

  start = read_block(options.block, menus.block_size)

  limits = Budget { extra_edits: options.max_extra, states: options.max_states }
  plan = planner.plan(menus, start, requests, limits) catch refusal {
    fail match refusal {
      :impossible(conflict) => impossible(explain_conflict(conflict, menus, start))
      :gave_up(doubt) => gave_up(explain_doubt(doubt, menus, limits))
    }
  }

  puts_back = options.put_back
  moves = if puts_back {
    put_back.restore(menus, start, requests, plan.edits)
  } else {
    put_back.unrestored(plan.edits)
  }

  edited = editor.apply(menus, start, requests, moves.map(move => move.answer)) catch violation {
    panic("the plan breaks a rule: {violation}")
  }

  end = seal.finish(menus, start, requests, edited) catch clash {
    fail gave_up(explain_clash(clash, menus))
  }

  made = Run { menus, start, end, requests, moves, is_shortest: plan.is_shortest, puts_back }
  text = made.listing().text(menus)
  io.save(options.out.path(), end) catch e { fail Failure { exit: :write_failed, message: "{e}" } }
  io.write_stdout(text) catch e {
    fail Failure { exit: :write_failed, message: "the block was written, but not the listing: {e}" }
  }
}

fn check_output(options: Options) {
  out = options.out.path()
  for input in [options.menus, options.block, options.profile] {
    if io.is_same_file(input.path(), out) {
      fail bad_input("the output would replace {input.text()}, which is an input")
    }
  }

  if io.is_same_file("/dev/stdout", out) and not io.is_same_file("/dev/null", out) {
    fail bad_input("the listing goes to standard output, so the block has to go elsewhere")
  }
}

fn impossible(take message: Text) -> Failure { Failure { exit: :impossible, message } }
fn bad_input(take message: Text) -> Failure { Failure { exit: :bad_input, message } }
fn gave_up(reason: Str) -> Failure { Failure { exit: :gave_up, message: "gave up: {reason}" } }

fn located(file: cli.File, mistake: Mistake) -> Failure {
  bad_input("{file.text()}:{mistake.line_number}: {mistake.message}")
}

fn read_text(file: cli.File) -> Text {
  io.read_text(file.path()) catch e { fail bad_input("{e}") }
}

fn read_block(file: cli.File, size: Size) -> List<u8> {
  block = io.read(file.path(), max_bytes: size) catch e {
    if e.reason is not :too_large { fail bad_input("{e}") }
    fail bad_input("{file.text()} is longer than the menus' size of {size}")
  }

  if block.size != size {
    fail bad_input("{file.text()} is shorter than the menus' size of {size}")
  }

  block
}

fn explain_conflict(conflict: Conflict, menus: Menus, block: [u8]) -> Text {
  match conflict {
    :locked(request, lock) =>
      "{menus.answer_text(request)} would change {menus.questions[lock].name}, which is locked"
    :clash(first, second) => "{menus.answer_text(first)} and {menus.answer_text(second)} give the same bits different values"
    :unreachable([request]) => {
      shown_when = menus.closed_gates_text(menus.questions[request.question], block)
      "{menus.answer_text(request)} can't be entered, as no edits reveal it (shown when: {shown_when})"
    }
    :unreachable(requests) => {
      answers = requests.map(request => menus.answer_text(request)).join(", ")
      "no order of edits leaves all of these in place: {answers}"
    }
    :ineffective([request]) => {
      needs = menus.needs_text(menus.questions[request.question])
      "no order of edits leaves {menus.answer_text(request)} in place and in effect (needs: {needs})"
    }
    :ineffective(requests) => {
      answers = requests.map(request => menus.answer_text(request)).join(", ")
      "no order of edits leaves all of these in place and in effect: {answers}"
    }
  }
}

fn explain_doubt(doubt: Doubt, menus: Menus, limits: Budget) -> Text {
  match doubt {
    :checksum =>
      "no plan works without the checksum, but storing {sum_name(menus)} might make one work"
    :limit(:extra_edits) => "no plan was found within --max-extra {limits.extra_edits}"
    :limit(:states) => "the search didn't finish within --max-states {limits.states}"
    :limit(:states_and_extra_edits) => "the search didn't finish within --max-states {limits.states}, and --max-extra {limits.extra_edits} may be too low"
    :limit(:values) => "a number that shares its bits has too many values to try them all"
  }
}

fn explain_clash(clash: Clash, menus: Menus) -> Text {
  harm = match clash {
    :changes_locked(index) => "change {menus.questions[index].name}, which is locked"
    :unmet(index) => "change the answer that was requested for {menus.questions[index].name}"
    :not_in_effect(index) => "take {menus.questions[index].name} out of effect"
  }

  "with the plan that was found, storing {sum_name(menus)} would {harm}"
}

fn sum_name(menus: Menus) -> Text {
  menus.checksum?.name else panic("only a declared checksum can be in the way")
}
