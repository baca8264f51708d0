// Who may call what (R14). A handler's first parameter is one of the checks here, and any other
// caller gets `forbidden` before anything that they sent is read.
import server/http { Later, SignedIn }
import server/verbs { NoDatabase }
import ./refusal { Refusal }
import ./roles { role_of }

// A caller who may change the data.
pub trait Writer {
  allows(name: Str) -> Bool
  signed_in(self) -> SignedIn<Text>
}

pub check Manager { caller: SignedIn<Text> }

pub Manager is Writer {
  fn allows(name: Str) -> Bool { role_of(name) == :manager }
  fn signed_in(self) -> SignedIn<Text> { @caller }
}

pub Manager is verbs.Caller<Text> {
  checks = ["not a pump", "not a driver"]
  fn admit(take by: SignedIn<Text>, _given: (), edit _tx: NoDatabase) -> Manager {
    if not Manager.allows(by.id) { fail Refusal.forbidden.as_error() }
    Manager { caller: by }
  }
}

pub check Pump { caller: SignedIn<Text> }

pub Pump is Writer {
  fn allows(name: Str) -> Bool { role_of(name) == :pump }
  fn signed_in(self) -> SignedIn<Text> { @caller }
}

pub Pump is verbs.Caller<Text> {
  checks = ["not the manager", "not a driver"]
  fn admit(take by: SignedIn<Text>, _given: (), edit _tx: NoDatabase) -> Pump {
    if not Pump.allows(by.id) { fail Refusal.forbidden.as_error() }
    Pump { caller: by }
  }
}

pub check ManagerOrPump { caller: SignedIn<Text> }

pub ManagerOrPump is Writer {
  fn allows(name: Str) -> Bool { role_of(name) != :driver }
  fn signed_in(self) -> SignedIn<Text> { @caller }
}

pub ManagerOrPump is verbs.Caller<Text> {
  checks = ["not a driver"]
  fn admit(take by: SignedIn<Text>, _given: (), edit _tx: NoDatabase) -> ManagerOrPump {
    if not ManagerOrPump.allows(by.id) { fail Refusal.forbidden.as_error() }
    ManagerOrPump { caller: by }
  }
}

// The manager, or the driver whom the path names.
pub check ManagerOrThatDriver {}

pub data DriverInPath { name: Later<Text> }

pub ManagerOrThatDriver is verbs.Caller<Text> {
  checks = ["not a pump", "not another driver"]
  fn admit(
    take by: SignedIn<Text>,
    path: DriverInPath,
    edit _tx: NoDatabase,
  ) -> ManagerOrThatDriver {
    claim succeeds
      == (by.id == "admin"
        or (not by.id.starts_with("pump-") and path.name.read() returns name and name == by.id))

    is_allowed = match role_of(by.id) {
      :manager => true
      :pump => false
      // A name that can't be decoded isn't their own.
      :driver => (path.name.read() == by.id) catch _ { false }
    }

    if not is_allowed { fail Refusal.forbidden.as_error() }
    ManagerOrThatDriver {}
  }
}
