// Runs that share a folder take turns, so none sees a record that's still being written.
part of storage

// A turn is a lock on the folder, which readers share. By itself, that would keep a writer out for
// as long as readers overlapped. So a run holds a gate while it waits, and a writer that has the
// gate only waits for the runs that were ahead of it.
fn take_turn(folder: Path, shared: Bool) -> io.Lock {
  loop {
    gate = hold_gate(folder, shared) catch e { fail Failure.unreadable(e.unquoted()) }

    // There's no gate until the first write. A run that found none doesn't wait for the folder, but
    // pauses and looks for the gate again.
    wait = if gate is none { 0s } else { forever }
    if lock_folder(folder, wait, shared) is some(lock) { return lock }

    if tasks.sleep(20ms) != :woke {
      fail Failure.unreadable(io.error("{folder}/", :busy).unquoted())
    }
  }
}

// Returns none if the folder is still busy after that wait.
fn lock_folder(folder: Path, wait: Duration, shared: Bool) -> io.Lock? {
  io.lock("{folder}/", wait, shared) catch e {
    match e.reason {
      :busy => return none
      :missing => fail Failure.no_store
      else => fail Failure.unreadable(e.unquoted())
    }
  }
}

// The gate is a lock on byte 1 of a log file, so it needs nothing written, and ends if the run is
// killed. The log locks byte 0 itself, and on some systems `File.lock` would clash with that.
fn hold_gate(folder: Path, shared: Bool) -> io.File? {
  file = open_to_lock("{folder}/{log_name}.0", shared) catch e {
    if e.reason is :missing | :not_folder { return none }
    fail e
  }

  loop {
    match Disk.lock(file.handle, at: 1, count: 1, mode: if shared { :shared } else { :exclusive }) {
      :done => return file
      // A delay that grew would let newer runs overtake this one again and again.
      :failed(:busy) => if tasks.sleep(2ms) != :woke { fail file.error(:busy) }
      :failed(reason) => fail file.error(reason)
    }
  }
}

// Only an exclusive lock needs permission to write.
fn open_to_lock(path: Path, shared: Bool) -> io.File {
  if shared { io.open(path) } else { io.open_to_write(path, create: false, durable: false) }
}
