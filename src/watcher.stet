// When to reload. Each check compares the files with the version that's in use. settings.on_reload
// compares them with its own last check, so it can miss a swap that's undone during a reload.
import cores
import net
import tasks
import ./data_folder { Version }
import ./directory
import ./live { Live }

const check_interval = 5s
const checks_before_warning = 5
const time_before_warning = 20s

// How often files that look the same are read, to find a hidden edit or to retry a failed load.
const reread_interval = 1m

// Reloads after an edit or a SIGHUP, until it's canceled.
pub fn keep_fresh(folder: Path) {
  var hangups = 0, current = Live.version(), unsettled_checks = 0
  var reread_at = Clock.monotonic() + reread_interval
  loop {
    is_asked = wait_for_hangup(edit hangups)
    previous = current
    recent: Version? = if Clock.monotonic() < reread_at { previous } else { none }
    current = warn_if_slow(() => live.version_of(folder, recent)) catch cores.Interrupted(_) {
      return
    }

    if tasks.is_canceled() { return }

    unsettled_checks = if current.is_settled_since(previous) { 0 } else { unsettled_checks + 1 }
    if unsettled_checks == checks_before_warning {
      Log.line("reload: a file keeps changing, and is only read once it settles, or on SIGHUP")
    }

    was_reread = recent is none or not current.has_same_files(previous)
    if was_reread {
      reread_at = Clock.monotonic() + if unsettled_checks == 0 { reread_interval } else { 0s }
    }

    is_due = was_reread and unsettled_checks == 0 and not current.has_same_files(Live.version())
    if is_asked or is_due {
      reload(folder, earlier: if is_asked { none } else { previous }) catch e {
        if tasks.is_canceled() { return }
        Log.line("reload: failed, so the last good value is kept: {e}")
        reread_at = Clock.monotonic() + reread_interval
        continue
      }

      // If the load met a later swap than the check did, that mustn't excuse the next edit too.
      current = Live.version()
    }
  }
}

// Otherwise a disk that hangs would hold back edits with nothing logged.
fn warn_if_slow<R: Owned, E>(work: fn() -> R fails E) -> R fails E {
  tasks.cancel_when(work, () => {
    if tasks.sleep(time_before_warning) is not :woke { return }
    Log.line("reload: still reading the data files after {time_before_warning}. Has the disk hung?")
    _ = tasks.sleep(forever)
  })
}

// Returns false if no SIGHUP has come by the time of the next check.
fn wait_for_hangup(edit seen: Int) -> Bool {
  :again(total) = tasks.limit_waits(check_interval, () => Reload.wait(seen)) else return false
  seen = total
  true
}

fn reload(folder: Path, earlier: Version?) {
  before = Live.version().listing.stats
  Live.set(warn_if_slow(() => live.load(folder, earlier)))
  Log.line("reload: done")
  for index, file in directory.DataFile.all {
    if before[index] is some(was)
        and Live.version().listing.stats[index] is some(now)
        and now.size < was.size / 2 {
      path = file.path(folder)
      Log.line(
        "reload: WARNING: {path} had {was.size} bytes and now has {now.size}. Was it truncated?"
      )
    }
  }
}
