// What a caller is, and which holds are theirs.
import ./holds { Hold }

pub type Role = manager | pump | driver

pub fn role_of(name: Str) -> Role {
  if name == "admin" { :manager } else if name.starts_with("pump-") { :pump } else { :driver }
}

expect role_of("admin") == :manager
expect role_of(each("pump-a", "pump-")) == :pump
expect role_of(each("ann", "Admin", "admin-2", "pump", "Pump-a")) == :driver

// The role decides which field is compared, since a driver's record may have a pump's name.
pub fn may_address(caller: Str, hold: Hold) -> Bool {
  match role_of(caller) {
    :manager => true
    :pump => hold.pump == caller
    :driver => hold.driver == caller
  }
}

// R14 in the spec's own words, for the claims.
pub spec fn is_theirs(caller: Str, hold: Hold) -> Bool {
  caller == "admin"
    or (caller.starts_with("pump-") and hold.pump == caller)
    or (not caller.starts_with("pump-") and hold.driver == caller)
}
