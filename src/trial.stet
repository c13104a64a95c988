// Tries a plan's moves in memory, and gives up those that Go's checks refuse.
import ./golang { File, Invalid, Package }
import ./plan { Choices, Move, Plan }
import ./survey { Survey }

// All the files of a package that passes type checking.
pub type Checked { pub readonly files: List<File> }

pub data Outcome { plan: Plan, checked: Checked }

fn attempt(package: Package, moves: [Move]) -> Checked {
  claim if succeeds { Package.check(files: result.files) returned _ }
  claim if succeeds {
    last Package.rewrite(moves: made) returned files and made == moves and files == result.files
  }

  files = package.rewrite(moves)
  package.check(files)
  Checked { files }
}

fn refusal(package: Package, moves: [Move]) -> Text? {
  _ = attempt(package, moves) catch Invalid(invalid) { return invalid.message }
  none
}

// The suspects, along with the moves accepted so far, have been refused for the reason `why`. This
// halves them until it finds each one that's at fault, and accepts the others.
fn sift(
  package: Package,
  suspects: [Move],
  why: Str,
  edit accepted: List<Move>,
  edit refusals: Map<Size, Text>,
) {
  require not suspects.is_empty()

  if suspects is [move] {
    refusals[move.switch_id] = why
    return
  }

  left = suspects[..suspects.size / 2]
  right = suspects[left.size..]
  if refusal(package, accepted + left) is some(why_left) {
    sift(package, left, why_left, edit accepted, edit refusals)
    if refusal(package, accepted + right) is some(why_right) {
      sift(package, right, why_right, edit accepted, edit refusals)
    } else {
      accepted.extend(right)
    }
  } else {
    accepted.extend(left)
    sift(package, right, why, edit accepted, edit refusals)
  }
}

// A taken name is the last reason to stay, so this tries each such switch under its usual name.
fn refusals_before_names(package: Package, survey: Survey, choices: Choices) -> Map<Size, Text> {
  var refusals = Map<Size, Text>()
  if choices.names.is_empty() { return refusals }

  stays = plan.decide(survey, choices).stays
  for move in plan.decide(survey, Choices { ..choices, names: [] }).moves {
    if stays.get(move.switch_id) is some(:name_taken(_)) and refusal(package, [move]) is some(why) {
      refusals[move.switch_id] = why
    }
  }

  refusals
}

pub fn settle(package: Package, survey: Survey, choices: Choices) -> Outcome {
  claim if succeeds { Package.check(files: result.checked.files) returned _ }
  claim if succeeds { plan.is_sound(result.plan, survey, choices) }

  // The plan is one that `decide` made, so nothing stays without a reason.
  claim if succeeds {
    last plan.decide(facts, chosen, _) returned made
      and facts == survey
      and chosen == choices
      and identical(made, result.plan)
  }

  // The files are those that Go made from exactly the moves in the plan.
  claim if succeeds {
    last Package.rewrite(moves: made) returned files
      and made == result.plan.moves
      and files == result.checked.files
  }

  // Once a switch is refused, one inside it may be free to move, so this plans again.
  var refusals = refusals_before_names(package, survey, choices)
  loop {
    proposed = plan.decide(survey, choices, refusals)
    checked = attempt(package, proposed.moves) catch Invalid(invalid) {
      if proposed.moves.is_empty() { fail invalid }
      var accepted = List<Move>()
      sift(package, proposed.moves, invalid.message, edit accepted, edit refusals)
      continue
    }

    return Outcome { plan: proposed, checked }
  }
}
