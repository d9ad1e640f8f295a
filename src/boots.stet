// Tells one start of the machine from the next. A restart ends a run's keeping, since the servers
// that its setups left are gone.
import io
import ./runs { Run }

// The kernel draws this id as it starts, so no change of the clock affects it.
pub fn current() -> Text { io.read_text("/proc/sys/kernel/random/boot_id").trim() }

pub fn has_restarted_since_kept(run: Run) -> Bool {
  claim if succeeds {
    if run.keeping is :kept(boot) {
      last current returned now and result == (now != boot)
    } else {
      not result
    }
  }

  run.keeping is :kept(boot) and boot != current()
}
