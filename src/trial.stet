// Tries a plan's moves in memory, and gives up those that Go's checks refuse.
import ./golang { File, Invalid, Package }
import ./plan { Choices, Move, Plan }
import ./survey { Survey }

// All the files of a package that passes type checking.
pub type Checked { pub readonly files: List<File> }

pub data Outcome { plan: Plan, checked: Checked }

fn attempt(package: Package, moves: [Move]) -> Checked {
  claim if succeeds { Package.check(files: result.files) returned _ }

  files = package.rewrite(moves)
  package.check(files)
  Checked { files }
}

pub fn unchanged(package: Package) -> Checked {
  claim if succeeds { Package.check(files: result.files) returned _ }

  attempt(package, [])
}

// Accepts as many of the candidates as it can, and records why each of the others was refused.
fn sift(
  package: Package,
  candidates: [Move],
  edit accepted: List<Move>,
  edit refusals: Map<Size, Text>,
) {
  _ = attempt(package, accepted + candidates) catch Invalid(invalid) {
    if candidates is [move] {
      refusals[move.switch_id] = invalid.message
    } else {
      half = candidates.size / 2
      sift(package, candidates[..half], edit accepted, edit refusals)
      sift(package, candidates[half..], edit accepted, edit refusals)
    }

    return
  }

  accepted.extend(candidates)
}

pub fn settle(package: Package, survey: Survey, choices: Choices) -> Outcome {
  claim if succeeds {
    Package.check(files: result.checked.files) returned _
      and every move in result.plan.moves { plan.is_safe(move, survey, choices) }
  }

  // Once a switch is refused, one inside it may be free to move, so this plans again.
  var refusals = Map<Size, Text>()
  loop {
    proposed = plan.decide(survey, choices, refusals)
    checked = attempt(package, proposed.moves) catch Invalid(invalid) {
      if proposed.moves.is_empty() { fail invalid }
      var accepted = List<Move>()
      sift(package, proposed.moves, edit accepted, edit refusals)
      continue
    }

    return Outcome { plan: proposed, checked }
  }
}
