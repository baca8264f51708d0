// Who may call what (R14). A handler's first parameter is one of the checks here, and any other
// caller gets `forbidden` before anything that they sent is read.
import server/http { Later, SignedIn }
import server/verbs { NoDatabase }
import ./refusal { Refusal }
import ./roles { role_of }

pub check Manager { pub readonly caller: SignedIn<Text> }

pub Manager is verbs.Caller<Text> {
  checks = ["not a pump", "not a driver"]
  fn admit(take by: SignedIn<Text>, _given: (), edit _tx: NoDatabase) -> Manager {
    if role_of(by.id) != :manager { fail Refusal.forbidden.as_error() }
    Manager { caller: by }
  }
}

pub check Pump { pub readonly caller: SignedIn<Text> }

pub Pump is verbs.Caller<Text> {
  checks = ["not the manager", "not a driver"]
  fn admit(take by: SignedIn<Text>, _given: (), edit _tx: NoDatabase) -> Pump {
    if role_of(by.id) != :pump { fail Refusal.forbidden.as_error() }
    Pump { caller: by }
  }
}

pub check ManagerOrPump { pub readonly caller: SignedIn<Text> }

pub ManagerOrPump is verbs.Caller<Text> {
  checks = ["not a driver"]
  fn admit(take by: SignedIn<Text>, _given: (), edit _tx: NoDatabase) -> ManagerOrPump {
    if role_of(by.id) == :driver { fail Refusal.forbidden.as_error() }
    ManagerOrPump { caller: by }
  }
}

// The manager, or the driver whom the path names.
pub check ManagerOrThatDriver {}

pub data DriverInPath { name: Later<Text> }

pub ManagerOrThatDriver is verbs.Caller<Text> {
  checks = ["not a pump", "not another driver"]
  fn admit(
    take by: SignedIn<Text>,
    path: DriverInPath,
    edit _tx: NoDatabase,
  ) -> ManagerOrThatDriver {
    is_allowed = match role_of(by.id) {
      :manager => true
      :pump => false
      // A name that can't be decoded isn't their own.
      :driver => (path.name.read() == by.id) catch _ { false }
    }

    if not is_allowed { fail Refusal.forbidden.as_error() }
    ManagerOrThatDriver {}
  }
}
