// What an adult can choose.

// Each audience includes the ones above it, since clergy are members, and members get the booklet.
pub table Audience | label: Str {
  clergy           | "Clergy only"
  members          | "All members"
  booklet          | "Booklet too"
}

pub table Audience.allows(self, reader: Audience) -> Bool {
  _        | :clergy  => true
  :members | :members => true
  :booklet | _        => true
  _        | _        => false
}

// The widest audience for each thing. The defaults are for an adult who hasn't chosen.
pub data Choices {
  name: Audience = :clergy,
  address: Audience = :clergy,
  phone: Audience = :clergy,
  children: Audience = :clergy,
}
