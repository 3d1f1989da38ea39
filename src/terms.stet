// What one cycle demands, and which courses it accepts.
import ./naming { Name }
import ./units { Hours }

pub type Days = Int where it >= 0

// A cycle's terms. The first seven mean what they do in a Credential.
pub data Terms {
  hours: Hours,
  minimums: Map<Name, Hours>,
  caps: Map<Name, Hours>,
  carryover: Hours,
  grace_days: Days,
  subjects: List<Name>?,
  formats: List<Name>?,

  // These count too. They've had a minimum or a cap since the list was given, and have none now.
  former_subjects: List<Name> = [],
  former_formats: List<Name> = [],
}

// Returns all the subjects that count, or none if any does. Some may be there twice.
pub fn Terms.accepted_subjects(self) -> List<Name>? {
  (try @subjects) + @minimums.keys() + @former_subjects
}

// The same, of formats.
pub fn Terms.accepted_formats(self) -> List<Name>? {
  (try @formats) + @caps.keys() + @former_formats
}

// The terms that a change or an exception gives. A list that's given as none lets all count.
internal data Amendment {
  hours: Hours?,
  minimums: Map<Name, Hours>?,
  caps: Map<Name, Hours>?,
  carryover: Hours?,
  grace_days: Days?,
  subjects: List<Name>??,
  formats: List<Name>??,
}

internal fn Terms.amended(self, amendment: Amendment) -> Terms {
  minimums = amendment.minimums else @minimums
  caps = amendment.caps else @caps
  Terms {
    hours: amendment.hours else @hours,
    minimums,
    caps,
    carryover: amendment.carryover else @carryover,
    grace_days: amendment.grace_days else @grace_days,
    subjects: amendment.subjects else @subjects,
    formats: amendment.formats else @formats,
    former_subjects: if @subjects is none or amendment.subjects is not none {
      []
    } else {
      naming.without(@former_subjects + @minimums.keys(), minimums.keys())
    },
    former_formats: if @formats is none or amendment.formats is not none {
      []
    } else {
      naming.without(@former_formats + @caps.keys(), caps.keys())
    },
  }
}
