// Joins the three layers: it reads a command, runs the rules on the stored registry, saves what
// changed, and only then replies.
import cli
import command { Command, Invalid, Options }
import io
import rules { Registry }
import storage
import system
import values { Answer, Answers, Handset, Name, Outcome, Registration, Selection }
import command/batch
import command/replies { Reply, Status }

// Changes are only written by `save`, and a command that may change the store only replies once
// that has succeeded.
claim never uses files except [files.read, storage.read, storage.open, save]
claim never uses save except [change]
claim before io.write_stdout(_) { storage.Writer.commit never failed }

claim before io.write_stdout(_) {
  if storage.open called { save returned _ }
}

data Store { folder: Path, checkpoint_size: Int }

fn run(store: Store, request: Command) -> Reply {
  // A challenge only gets the answer that the command line gave.
  claim before Registry.register(_, _, answers, time) {
    request is :register(_, _, _, _, given) | :replay(_, given)
      and answers == given
      and last Clock.now returned time
  }

  claim before Registry.answer(_, id, answer, _) {
    (request is :confirm(asked) and id == asked and answer == :confirm)
      or (request is :reject(asked) and id == asked and answer == :reject)
  }

  // Only `forget` and `expire` remove bindings, and only those that they were asked to.
  claim before Registry.forget(_, handset, time) {
    request is :forget(person, device)
      and handset == Handset { person, device }
      and last Clock.now returned time
  }

  claim before Registry.expire(_, chosen) {
    match request {
      :expire(none, _) => last Clock.now returned now and chosen == :expired_by(now)
      :expire(some(person), none) => chosen == :of_person(person)
      :expire(some(person), some(device)) => chosen == :of_handset(Handset { person, device })
      else => false
    }
  }

  // `lookup` replies with what the rule finds for that person, at the time that the clock gave.
  claim if succeeds and request is :lookup(asked) {
    last Clock.now returned now
      and last load returned registry
      and result == replies.bindings(registry.lookup(asked, now))
  }

  match request {
    :register(person, device, address, options, answers) => {
      registration = options.registration(Handset { person, device }, address, Clock.now())
      change(store, :create_if_missing, (edit registry) => {
        replies.registered(registry.register(registration, answers, Clock.now()))
      })
    }
    :lookup(person) => replies.bindings(load(store).lookup(person, Clock.now()))
    :list => replies.listing(load(store).all_bindings(), Clock.now())
    :expire(none, _) => change(store, :existing, (edit registry) => {
      now = Clock.now()
      replies.expired(registry.expire(:expired_by(now)), registry.time_out_challenges(now))
    })
    :expire(some(person), device) => change(store, :existing, (edit registry) => {
      replies.expired(registry.expire(selection(person, device)))
    })
    :forget(person, device) => change(store, :existing, (edit registry) => {
      replies.forgotten(registry.forget(Handset { person, device }, Clock.now()))
    })
    :challenges(options) => change(store, :existing, (edit registry) => {
      // These verdicts are saved before they're shown, so setting the clock back can't undo them.
      _ = registry.time_out_challenges(Clock.now())
      replies.challenges(registry.all_challenges(), options.open, each => registry.is_reboot(each))
    })
    :confirm(id) => answer_challenge(store, id, :confirm)
    :reject(id) => answer_challenge(store, id, :reject)
    :export => Reply { text: batch.export(load(store).all_bindings()) }
    :replay(file, answers) => {
      registrations = batch.read(file.path())  // A slow pipe mustn't hold up other runs.
      change(store, :create_if_missing, (edit registry) => {
        replies.replayed(register_all(edit registry, registrations, answers))
      })
    }
  }
}

fn register_all(
  edit registry: Registry,
  registrations: [Registration],
  answers: Answers,
) -> List<(Registration, Outcome)> {
  claim registry.is_ordinary_change_from(old registry)

  registrations.map(each => {
    invariant registry.is_ordinary_change_from(old registry)

    (each, registry.register(each, answers, Clock.now()))
  })
}

fn selection(person: Name, device: Name?) -> Selection {
  if device is some(named) {
    :of_handset(Handset { person, device: named })
  } else {
    :of_person(person)
  }
}

fn answer_challenge(store: Store, id: Int, answer: Answer) -> Reply {
  challenge = change(store, :existing, (edit registry) => registry.answer(id, answer, Clock.now()))
    else fail Invalid { reason: "there's no challenge {id}" }
  replies.answered(challenge, answer)
}

fn load(store: Store) -> Registry {
  var registry = Registry.new()
  storage.read(store.folder, record => registry.replay(record))
  registry
}

// Every write goes through here. All that `work` changes is saved as one record.
fn change<R: Owned>(store: Store, mode: storage.Mode, work: fn(edit Registry) -> R) -> R {
  var saved = Registry.new()
  var writer =
    storage.open(store.folder, mode, store.checkpoint_size, record => saved.replay(record))
  var registry = copy saved
  outcome = work(edit registry)
  save(edit writer, saved, registry)
  outcome
}

fn save(edit writer: storage.Writer, saved: Registry, registry: Registry) {
  // Every command has to prove this, including any that's added later.
  proved require registry.may_be_saved_over(saved)

  // A restart gives this state, whether it replays the record or a checkpoint's snapshot.
  claim before storage.Writer.commit(_, record, _) { saved.after(record) == registry }
  claim before storage.put_snapshot(snapshot, _) { Registry.new().after(snapshot) == registry }

  claim if succeeds { registry == saved or storage.Writer.commit returned _ }
  claim if registry == saved { storage.Writer.commit never called }

  if registry != saved {
    writer.commit(registry.record_since(saved), () => registry.snapshot())
  }
}

fn report(status: Status, message: Str) -> u8 {
  io.report(status.exit_code, "bindings: {system.unquoted_line(message)}")
}

fn report_storage(failure: storage.Failure) -> u8 {
  match failure {
    :no_store => report(:store_failed, "there's no store in that folder; check --store")
    :unreadable(reason) => report(:store_failed, "the store can't be opened: {reason}")
    :not_saved(reason) => report(:store_failed, "nothing was saved: {reason}")
    :maybe_saved(reason) => report(:unknown, "the change may or may not have been saved: {reason}")
  }
}

fn main() -> u8 { run_program(storage.usual_checkpoint_size) }

// Tests pass a small size, so that a small store has checkpoints too.
pub fn run_program(checkpoint_size: Int) -> u8 {
  options = cli.read<Options>("bindings", prints_help: false) catch e {
    return command.report_usage(e)
  }

  store = Store { folder: options.folder(), checkpoint_size }
  reply = run(store, options.command) catch failure {
    return match failure {
      Invalid(invalid) => report(:invalid_input, invalid.reason)
      storage.Failure(cause) => report_storage(cause)
    }
  }

  io.write_stdout(reply.text) catch e {
    return report(:unknown, "the command ran, but its output was lost: {e.unquoted()}")
  }

  reply.status.exit_code
}
