// When to reload. Each check compares the files with the version that's in use. settings.on_reload
// compares them with its own last check, so it can miss a swap that's undone during a reload.
import cores
import net
import tasks
import ./data_files { DataFile }
import ./data_folder { Checksums, Version }
import ./live { Live }

// This is also the five-second wait that README.md promises, since an edit is loaded once two
// checks in a row have found the same files.
const check_interval = 5s

// How often files that look the same are read, to find a hidden edit or to retry a failed load.
const reread_interval = 1m

const checks_before_warning = 5
const time_before_warning = 20s

// What's carried from one check to the next.
type Watch { last_seen: Version, reread_at: MonotonicTime }

// One look at the files.
type Check { earlier: Version, found: Version, was_reread_due: Bool, ended_at: MonotonicTime }

type ReloadOutcome = not_tried | loaded | failed

// Reloads after an edit or a SIGHUP, until it's canceled.
pub fn keep_fresh(folder: Path) {
  var watch = Watch { last_seen: Live.version(), reread_at: Clock.monotonic() + reread_interval }
  var hangups = 0, unsettled_checks = 0
  while not tasks.is_canceled() {
    is_asked = wait_for_hangup(edit hangups)
    check = watch.check_files(folder) else return
    warn_if_never_settled(check, edit unsettled_checks)
    outcome = if is_asked {
      reload(folder, wait: :skipped)
    } else if check.calls_for_reload(in_use: Live.version()) {
      reload(folder, wait: :began_with(check.earlier))
    } else {
      ReloadOutcome.not_tried
    }

    watch = watch.after(check, outcome)
  }
}

// Returns false if no SIGHUP has come by the time of the next check.
fn wait_for_hangup(edit seen: Int) -> Bool {
  :again(total) = tasks.limit_waits(check_interval, () => Reload.wait(seen)) else return false
  seen = total
  true
}

// Returns none if it's canceled.
fn Watch.check_files(self, folder: Path) -> Check? {
  was_reread_due = Clock.monotonic() >= @reread_at
  checksums: Checksums = if was_reread_due { :read_afresh } else { :reuse_from(@last_seen) }
  found = warn_if_slow(() => live.version_of(folder, checksums)) catch cores.Interrupted(_) {
    return none
  }

  if tasks.is_canceled() { return none }
  Check { earlier: @last_seen, found, was_reread_due, ended_at: Clock.monotonic() }
}

// Only a check that has read the files counts, or a load that failed would be tried at every check.
fn Check.calls_for_reload(self, in_use: Version) -> Bool {
  @has_read_files() and @is_settled() and not @found.has_same_files(in_use)
}

fn Check.has_read_files(self) -> Bool { @was_reread_due or not @found.has_same_files(@earlier) }

fn Check.is_settled(self) -> Bool { @found.is_settled_since(@earlier) }

fn Watch.after(self, check: Check, outcome: ReloadOutcome) -> Watch {
  // If the load met a later swap than the check did, that mustn't excuse the next edit too.
  last_seen = if outcome is :loaded { Live.version() } else { check.found }
  Watch { last_seen, reread_at: @next_reread(check, outcome) }
}

fn Watch.next_reread(self, check: Check, outcome: ReloadOutcome) -> MonotonicTime {
  if outcome is :failed { return Clock.monotonic() + reread_interval }

  // This is due at once. An edit's wait ends at the very next check, which has to read the files to
  // be sure that they've stayed the same.
  if not check.is_settled() { return check.ended_at }

  if check.has_read_files() { check.ended_at + reread_interval } else { @reread_at }
}

fn reload(folder: Path, wait: live.Wait) -> ReloadOutcome {
  replaced = Live.version()
  latest = warn_if_slow(() => live.load(folder, wait)) catch e {
    if not tasks.is_canceled() {
      Log.line("reload: failed, so the last good value is kept: {e}")
    }

    return :failed
  }

  Live.set(latest)
  Log.line("reload: done")
  warn_of_shrunken_files(folder, replaced, Live.version())
  :loaded
}

fn warn_if_never_settled(check: Check, edit unsettled_checks: Int) {
  unsettled_checks = if check.is_settled() { 0 } else { unsettled_checks + 1 }
  if unsettled_checks == checks_before_warning {
    Log.line("reload: a file keeps changing, and is only read once it settles, or on SIGHUP")
  }
}

// Otherwise a disk that hangs would hold back edits with nothing logged.
fn warn_if_slow<R: Owned, E>(work: fn() -> R fails E) -> R fails E {
  tasks.cancel_when(work, () => {
    if tasks.sleep(time_before_warning) is not :woke { return }
    Log.line("reload: still reading the data files after {time_before_warning}. Has the disk hung?")
    _ = tasks.sleep(forever)
  })
}

fn warn_of_shrunken_files(folder: Path, replaced: Version, loaded: Version) {
  for file in DataFile.all {
    if replaced.size_of(file) is some(was) and loaded.size_of(file) is some(now) and now < was / 2 {
      path = file.path(folder)
      Log.line("reload: WARNING: {path} had {was} bytes and now has {now}. Was it truncated?")
    }
  }
}
