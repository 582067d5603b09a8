// The list of roles that a round offers for its characters, such as a healer and a mage.
import calls
import unicode
import ./names
import ./rows { RoleList, RoleName }

// Trims the roles, drops those that read the same as another, and sorts them, so that their order
// says nothing about the sketches. Returns none if that leaves too few.
pub fn tidy(typed: [RoleName]) -> RoleList? {
  // A role that was listed twice would count twice toward a magnet.
  claim if result is some(listed) { listed.all_distinct(role => names.key(role)) }

  var seen = Set<Text>(), roles = List<RoleName>()
  for role in typed {
    invariant roles.all_distinct(kept => names.key(kept))
    invariant every kept in roles { seen.has(names.key(kept)) }

    name = RoleName.of(Text(unicode.trim(role))) else continue
    if seen.add(names.key(name)) { roles.push(name) }
  }

  roles.sort_by(role => names.key(role))
  RoleList.of(roles)
}

expect tidy(["mage", " Healer ", "Thief", "MAGE"]) == RoleList.of(["Healer", "mage", "Thief"])
expect tidy(["Healer", "healer "]) is none
expect tidy(["King's guard", "King’s guard", "Mage"]) == RoleList.of(["King's guard", "Mage"])

pub fn check_offered(roles: RoleList, role: RoleName) {
  if not roles.has(role) {
    fail calls.invalid("“{role}” isn't one of this round's roles.", field: "role")
  }
}
