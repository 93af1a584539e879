// The worker's end of the requests: when it looks for them, and how long it keeps commands out.
import io
import ./requests { Request }

const check_interval = 1s
const lock_retry_interval = 50ms
const pause_after_trouble = 1m

// The worker is `locked_out` if a command kept it from its last check.
type Access = unlocked | locked_out | locked(io.Lock)

pub type Inbox {
  folder: Path,
  pub readonly next_check: MonotonicTime = MonotonicTime.distant_past(),
  access: Access = :unlocked,
}

pub fn Inbox.new(folder: Path) -> Inbox { Inbox { folder } }

// Whether a command may be making requests that the worker hasn't seen.
pub fn Inbox.is_locked_out(self) -> Bool { @access is :locked_out }

// Returns the names of the waiting requests, if it's time to look. If there are any, commands are
// kept out until `finish`, or else until the run ends.
pub fn Inbox.check(edit self) -> Set<Text> {
  now = Clock.monotonic()
  if now < @next_check { return Set() }
  @next_check = now + check_interval

  lock = @try_lock(now) else return Set()
  names = requests.waiting(@folder) catch e {
    @put_off(e)
    return Set()
  }

  if not names.is_empty() { @access = :locked(lock) }
  names
}

fn Inbox.try_lock(edit self, now: MonotonicTime) -> io.Lock? {
  @access = :unlocked
  requests.lock(@folder, wait: 0s) catch e {
    if e.reason is :busy {
      @access = :locked_out
      @next_check = now + lock_retry_interval
    } else {
      @put_off(e)
    }

    none
  }
}

pub fn Inbox.read(edit self, name: Str) -> Request? {
  requests.read(@folder, name) catch e {
    @put_off(e)
    none
  }
}

// Lets commands in again, and removes these requests.
pub fn Inbox.finish(edit self, handled: Set<Text>) {
  if @access is :locked(_) { @access = :unlocked }
  for name in handled {
    requests.remove(@folder, name) catch e { return @put_off(e) }
  }
}

// Trouble with the requests mustn't stop the other parcels, so it's only logged.
fn Inbox.put_off(edit self, trouble: io.Error) {
  if trouble.reason is :canceled { return }
  Log.line("can't handle release requests: {trouble}")
  @next_check = Clock.monotonic() + pause_after_trouble
}
