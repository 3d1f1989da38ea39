// The surplus that a cycle passes to the next.
import ./credits { Credit }
import ./eligibility { Candidate }
import ./terms { Cap, Rules }
import ./units { Hours }

// Returns the next cycle's credits from the unspent hours of this cycle's `own` courses. `room` is
// what this cycle left under each cap, since hours that it couldn't have counted aren't a surplus.
pub fn surplus(
  rules: Rules,
  next_rules: Rules,
  own: [Candidate],
  unspent: [Hours],
  take room: List<Cap>,
) -> List<Credit> {
  claim result.sum(credit => credit.hours) <= rules.carryover
  claim result.sum(credit => credit.hours) <= next_rules.elective
  claim every credit in result { credit.subject is none and credit.basis is :carried }
  claim every credit in result {
    any candidate in own { candidate.course == credit.course }
  }

  // Carried hours meet no minimum, so the next cycle has no use for more than its elective hours.
  var allowed: Hours = min(rules.carryover, next_rules.elective), carried = List<Credit>()
  for candidate in own {
    var hours: Hours = min(unspent[candidate.course], allowed)
    if candidate.cap is some(cap) {
      hours = min(hours, room[cap].hours)
      room[cap].hours -= hours
    }

    if hours == 0 { continue }
    allowed -= hours
    carried.push(Credit { course: candidate.course, subject: none, hours, basis: :carried })
  }

  carried
}
