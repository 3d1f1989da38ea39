// What one cycle demands, and which courses it accepts.
import ./units { Hours, Name }

pub type Days = Int where it >= 0

// A cycle's terms. Each field means what it does in a Credential.
pub data Terms {
  hours: Hours,
  minimums: Map<Name, Hours>,
  caps: Map<Name, Hours>,
  carryover: Hours,
  grace_days: Days,
  subjects: List<Name>?,
  formats: List<Name>?,
}
