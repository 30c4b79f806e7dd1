// Tries a mystery with different casts, before anyone is invited.
import ./deal { Seat }
import ./gaps
import ./mystery { Mystery, Role }
import ./wording

pub data Rehearsal { works_with_full_cast: Bool, report: Text }

pub fn rehearse(mystery: Mystery) -> Rehearsal {
  problems = problems_with(mystery, mystery.roles)
  var report = "{mystery.title}\n{outcome("With every role", problems)}"
  if problems.is_empty() {
    optional = mystery.roles.filter(role => not role.essential)
    for absent in optional {
      others = mystery.roles.filter(role => role.id != absent.id)
      report.add(outcome("Without {absent.name}", problems_with(mystery, others)))
    }

    if optional.size > 1 {
      essential = mystery.roles.filter(role => role.essential)
      report.add(outcome("With only the essential roles", problems_with(mystery, essential)))
    }
  }

  Rehearsal { works_with_full_cast: problems.is_empty(), report }
}

fn problems_with(mystery: Mystery, cast: [Role]) -> List<Text> {
  seats = cast.map(role => Seat { guest: role.name, role: role.id })
  dealt = deal.deal(mystery, seats, Set())
  gaps.explain(mystery, seats, dealt, deal.pooled(Set(), dealt))
}

fn outcome(cast: Str, problems: [Text]) -> Text {
  "{cast}: {if problems.is_empty() { "solvable" } else { "not solvable" }}\n{wording.bullets(problems)}"
}
