// The clock that the scripts share. It counts processor time, which other work on the machine
// changes less than it does real time.
import unix { Process }

pub fn microseconds() -> Int {
  :ok(user, system, _) = Process.resource_usage() else panic("the process's time can't be read")
  user + system
}

pub fn milliseconds() -> Int { microseconds() / 1_000 }
