// The crews on site. Everyone but a mechanic needs a mechanic with them in a shaft.

pub table Trade | label: Str         | firm: Str {
  mechanic      | "Mechanic"         | "Northline Elevator"
  apprentice    | "Apprentice"       | "Northline Elevator"
  electrician   | "Electrician"      | "Brightwire Electric"
  welder        | "Welder"           | "Anvil & Arc"
  drywaller     | "Drywaller"        | "Plumb Line Interiors"
  fitter        | "Sprinkler fitter" | "Redpipe Fire"
}

// How many people one mechanic can accompany at once.
pub const escort_limit = 2
