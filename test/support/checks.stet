// How the scripts in test/ check an answer, and the memory that they've taken.
import io

const status = "/proc/self/status"

pub fn check(holds: Bool, what: Str) {
  if not holds { panic("expected that {what}") }
}

// A process's peak never falls, so a script has to do its work in order of the memory that's
// allowed for it.
pub fn check_peak(work: Str, mebibytes: Int) {
  (_, rest) = io.read(status).cut_bytes("VmHWM:")
  peak = (rest?.words().first()?.to_int() else panic("no peak in {status}")) / 1024
  if peak >= mebibytes { panic("{work} took the process to {peak} MiB") }
}

// If this system doesn't report a peak, it marks the script as skipped and returns true.
pub fn skip_unless_peak_is_known() -> Bool {
  if io.exists(status) { return false }
  skip_file = Env.get("SKIP_FILE") else panic("there's no {status}")
  io.save("{skip_file}", "this system doesn't report a process's memory")
  true
}
