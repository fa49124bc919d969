// Compares the whole program with a plain model of SPEC.md and README.md, which shares no code with
// it. Every step is a new run, so each also tests a restart.
import storage
import time
import server/scenarios { CommandResult, power_loss, run_command }
import ./helpers { noon, prints, set_clock }
import ./main

type Person = ann | bob
type Device = desk | soft
type CallId = a | b | c
type Small = Int where 0 <= it <= 3
type Answer = confirm | reject

data Request {
  person: Person,
  device: Device,
  call_id: CallId?,
  sequence: Small,
  is_heavy: Bool,
  hours: Small,
}

data Answers { unfamiliar: Answer?, reboot: Answer? }

type Batch = List<Request> where it.size <= 4
type ChallengeId = Int where 0 <= it <= 6

type Step =
  | register(Request, Answers)
  | replay(Batch, Answers)
  | answer(id: ChallengeId, Answer)
  | list_challenges(only_open: Bool)
  | expire_all
  | expire_person(Person)
  | expire_device(Person, Device)
  | forget(Person, Device)
  | pass_an_hour
  | set_clock_back
  | cut_power

data Entry { request: Request, address: Text, expires_at_hour: Int, is_removed: Bool = false }
data Question { entry: Entry, state: Text }

// `history` has every registration that took effect, oldest first, until its handset is forgotten.
// Those whose call IDs were retired by then move to `still_retired`.
data Model {
  hour: Int = 0,
  history: List<Entry> = [],
  still_retired: List<Entry> = [],
  questions: List<Question> = [],
}

fn Entry.cell_list(self) -> List<Text> {
  [
    "{@request.person.name}",
    "{@request.device.name}",
    @address,
    "{@request.sequence}",
    if @request.is_heavy { "1" } else { "0" },
    time.format(noon + @expires_at_hour * 1h),
  ]
}

fn Entry.cells(self) -> Text { @cell_list().join("\t") }

fn batch_of(entries: [Entry]) -> Text {
  has_ids = entries.any(entry => entry.request.call_id is not none)
  var batch =
    "person,device,address,{if has_ids { "call_id," } else { "" }}sequence,weight,expires\n"
  for entry in entries {
    var cells = entry.cell_list()
    if has_ids { cells.insert(3, "{entry.request.call_id?.name else ""}") }
    batch += "{cells.join(",")}\n"
  }

  batch
}

fn lines(texts: [Text]) -> Text { texts.map(text => "{text}\n").join("") }

fn same_handset(a: Entry, b: Entry) -> Bool {
  a.request.person == b.request.person and a.request.device == b.request.device
}

fn same_call(a: Entry, b: Entry) -> Bool {
  same_handset(a, b) and a.request.call_id == b.request.call_id
}

fn Model.latest(self, entry: Entry) -> Entry? {
  @history.last_where(past => same_handset(past, entry))
}

fn Model.is_reboot(self, entry: Entry) -> Bool {
  @latest(entry) is not none and not @history.any(past => same_call(past, entry))
}

fn Model.is_retired(self, entry: Entry) -> Bool {
  @still_retired.any(past => same_call(past, entry))
    or (@latest(entry) is some(latest) and not same_call(latest, entry) and not @is_reboot(entry))
}

fn Model.shown_state(self, question: Question) -> Text {
  if question.state == "open" and @is_reboot(question.entry) {
    "open (reboot)"
  } else {
    question.state
  }
}

fn Model.try_to_bind(edit self, entry: Entry) -> Bool {
  if @is_retired(entry)
      or @history.any(
        past => same_call(past, entry) and past.request.sequence >= entry.request.sequence
      ) {
    return false
  }

  for edit past in @history {
    if same_handset(past, entry) { past.is_removed = true }
  }

  @history.push(entry)
  true
}

fn Model.state_after(edit self, entry: Entry, answer: Answer?) -> Text {
  match answer {
    none => "open"
    some(:reject) => "rejected"
    some(:confirm) => {
      if not @try_to_bind(entry) { return "rejected (stale)" }
      @end_retries(entry)
      "confirmed"
    }
  }
}

// The caller then sets the state of the one that was confirmed.
fn Model.end_retries(edit self, confirmed: Entry) {
  for edit question in @questions {
    stays = question.entry.request.call_id == confirmed.request.call_id
      and question.entry.request.sequence > confirmed.request.sequence
    if question.state == "open" and same_handset(question.entry, confirmed) and not stays {
      question.state = "rejected (stale)"
    }
  }
}

// This and the methods below return what the program should print, and how it should exit.
fn Model.register(edit self, entry: Entry, answers: Answers) -> CommandResult {
  if @is_retired(entry) {
    return CommandResult { exit_code: 1, stdout: "stale: that call ID is retired\n" }
  }

  if @is_reboot(entry) {
    @questions.push(Question { entry, state: "open" })
    given = answers.reboot else return CommandResult {
      exit_code: 3,
      stdout: "challenge {@questions.size}: open (reboot)\n",
    }

    stdout = @answer(@questions.size, given).stdout
    return CommandResult { exit_code: if stdout.contains("rejected") { 1 } else { 0 }, stdout }
  }

  if @latest(entry)?.request.sequence is some(stored) {
    if @try_to_bind(entry) { return CommandResult { stdout: "accepted\n" } }
    return CommandResult { exit_code: 1, stdout: "stale: the stored sequence number is {stored}\n" }
  }

  state = @state_after(entry, answers.unfamiliar)
  @questions.push(Question { entry, state })
  exit_code = match state {
    "confirmed" => 0
    "open" => 3
    else => 1
  }

  CommandResult { exit_code, stdout: "challenge {@questions.size}: {state}\n" }
}

fn Model.replay(edit self, entries: [Entry], answers: Answers) -> CommandResult {
  var whole = CommandResult {}
  for entry in entries {
    row = @register(entry, answers)
    whole.stdout += "{entry.cells()}\t{row.stdout}"
    if row.exit_code == 3 { whole.exit_code = 3 }
  }

  whole
}

fn Model.answer(edit self, id: Int, answer: Answer) -> CommandResult {
  if not 1 <= id <= @questions.size {
    return CommandResult { exit_code: 2, stderr: "bindings: there's no challenge {id}\n" }
  }

  question = @questions[id - 1]
  state = if question.state != "open" {
    question.state
  } else if question.entry.expires_at_hour <= @hour {
    "rejected (timed out)"
  } else {
    @state_after(question.entry, answer)
  }

  @questions[id - 1].state = state
  CommandResult {
    exit_code: if state.starts_with(answer.name) { 0 } else { 1 },
    stdout: "challenge {id}: {state}\n",
  }
}

// This and `remove` return the lines that `expire` should print, in any order.
fn Model.time_out(edit self) -> List<Text> {
  var printed = List<Text>()
  for index, edit question in @questions {
    if question.state == "open" and question.entry.expires_at_hour <= @hour {
      question.state = "rejected (timed out)"
      printed.push("challenge {index + 1}: {question.state}")
    }
  }

  printed
}

fn Model.remove(edit self, is_chosen: fn(Entry) -> Bool) -> List<Text> {
  var printed = List<Text>()
  for edit entry in @history {
    if not entry.is_removed and is_chosen(entry) {
      entry.is_removed = true
      printed.push("{entry.cells()}\tremoved")
    }
  }

  printed
}

fn Model.forget(edit self, is_lost: fn(Entry) -> Bool) -> CommandResult {
  if not @history.any(is_lost) {
    return CommandResult { exit_code: 1, stdout: "not familiar\n" }
  }

  var stdout = lines(@remove(is_lost))
  for index, question in copy @questions {
    if question.state == "open" and is_lost(question.entry) {
      stdout += @answer(index + 1, :reject).stdout
    }
  }

  retired = @history.filter(entry => is_lost(entry) and @is_retired(entry))
  @still_retired.append(retired)
  @history.retain(entry => not is_lost(entry))
  CommandResult { stdout: "{stdout}forgotten\n" }
}

fn Model.ringing(self, person: Person) -> List<Text> {
  var printed = List<Text>()
  for is_heavy in [true, false] {
    for _, entry in reverse @history {
      is_live = not entry.is_removed and entry.expires_at_hour > @hour
      if is_live and entry.request.person == person and entry.request.is_heavy == is_heavy {
        printed.push(entry.cells())
      }
    }
  }

  printed
}

fn expect_lines_in_any_order(command: Str, expected: [Text]) {
  ran = run_command(command)
  expect ran.exit_code == 0
  expect ran.stdout.lines().map(line => "{line}").sorted() == expected.sorted()
}

fn Answers.options(self) -> Text {
  var options = ""
  if @unfamiliar is some(given) { options += " --answer {given.name}" }
  if @reboot is some(given) { options += " --reboot {given.name}" }
  options
}

fn take_step(edit model: Model, step: Step, address: Str) {
  hour = model.hour

  // Commands take time, so the clock is set before each step, and --ttl then ends on a whole hour.
  set_clock(noon + hour * 1h)
  match step {
    :register(request, answers) => {
      var command = "register {request.person.name} {request.device.name} {address}"
      command += " --sequence {request.sequence} --ttl {request.hours}h"
      if request.call_id is some(id) { command += " --call-id {id.name}" }
      if request.is_heavy { command += " --weight 1" }
      command += answers.options()
      entry = Entry { request, address, expires_at_hour: hour + request.hours }
      expect run_command(command) == model.register(entry, answers)
    }
    :replay(requests, answers) => {
      var entries = List<Entry>()
      for row, request in requests {
        // Unlike --ttl, a batch can give a time that has already passed.
        entries.push(Entry {
          request,
          address: "{address}-{row}",
          expires_at_hour: hour + request.hours - 1,
        })
      }

      command = "replay -{answers.options()}"
      expect run_command(command, input: batch_of(entries)) == model.replay(entries, answers)
    }
    :answer(id, answer) => expect run_command("{answer.name} {id}") == model.answer(id, answer)
    :list_challenges(only_open) => {
      _ = model.time_out()
      var expected = List<Text>()
      for index, question in model.questions {
        if only_open and question.state != "open" { continue }
        expected.push("{index + 1}\t{question.entry.cells()}\t{model.shown_state(question)}")
      }

      command = if only_open { "challenges --open" } else { "challenges" }
      expect run_command(command) == prints(lines(expected))
    }
    :expire_all => {
      removed = model.remove(entry => entry.expires_at_hour <= hour)
      expect_lines_in_any_order("expire", removed + model.time_out())
    }
    :expire_person(person) => expect_lines_in_any_order(
      "expire {person.name}",
      model.remove(entry => entry.request.person == person),
    )
    :expire_device(person, device) => expect_lines_in_any_order(
      "expire {person.name} {device.name}",
      model.remove(entry => entry.request.person == person and entry.request.device == device),
    )
    :forget(person, device) => expect run_command("forget {person.name} {device.name}")
      == model.forget(entry => entry.request.person == person and entry.request.device == device)
    :pass_an_hour => model.hour += 1
    :set_clock_back => model.hour -= 1
    :cut_power => power_loss()
  }

  set_clock(noon + model.hour * 1h)
  for person in Person.all {
    expect run_command("lookup {person.name}") == prints(lines(model.ringing(person)))
  }
}

fn compare_with_model(steps: [Step], checkpoint_size: Int) {
  scenarios.run(() => main.run_program(checkpoint_size), autostart: false, () => {
    var model = Model {}
    expect run_command("replay -", input: batch_of([])).exit_code == 0
    for index, step in steps { take_step(edit model, step, "sip:{index}") }

    kept = model.history.filter(entry => not entry.is_removed)
    expect run_command("export").stdout == batch_of(kept)
    listed = kept.map(entry => {
      "{entry.cells()}\t{if entry.expires_at_hour > model.hour { "live" } else { "expired" }}"
    })

    expect run_command("list") == prints(lines(listed.sorted()))
    take_step(edit model, :list_challenges(false), "")
  })
}

// Registrations are what make the other steps matter, so every round has one.
type Rounds = List<(Request, Answers, Step)> where it.size <= 10

test "the program agrees with a plain model" (rounds: Rounds, has_checkpoints: Bool)
    with scenarios {
  set_time_limit(120s)
  var steps = List<Step>()
  for (request, answers, step) in rounds { steps.extend([:register(request, answers), step]) }
  compare_with_model(steps, if has_checkpoints { 1 } else { storage.usual_checkpoint_size })
}

// Here every round has a batch, whose rows often name the same handset.
type BatchRounds = List<(Batch, Answers, Step)> where it.size <= 6

test "batches agree with the model" (rounds: BatchRounds, has_checkpoints: Bool) with scenarios {
  set_time_limit(120s)
  var steps = List<Step>()
  for (batch, answers, step) in rounds { steps.extend([:replay(batch, answers), step]) }
  compare_with_model(steps, if has_checkpoints { 1 } else { storage.usual_checkpoint_size })
}

// Spread over four handsets, few steps would reach a second reboot or its retries.
test "one familiar handset's reboots agree with the model" (rounds: BatchRounds) with scenarios {
  set_time_limit(120s)
  first = Request {
    person: :ann,
    device: :desk,
    call_id: none,
    sequence: 1,
    is_heavy: false,
    hours: 3,
  }

  var steps: List<Step> = [:register(first, Answers { unfamiliar: :confirm, reboot: none })]
  for (batch, answers, step) in rounds {
    rows = batch.map(request => Request { ..request, person: :ann, device: :desk })
    steps.extend([:replay(rows, answers), step, :list_challenges(true)])
  }

  compare_with_model(steps, storage.usual_checkpoint_size)
}

// Here one handset is forgotten in every round, while its namesake belongs to someone else.
test "a handset that's forgotten again and again agrees with the model" (
  rounds: BatchRounds,
  has_checkpoints: Bool,
) with scenarios {
  set_time_limit(120s)
  var steps = List<Step>()
  for (batch, answers, step) in rounds {
    rows = batch.map(request => Request { ..request, device: :desk })
    steps.extend([:replay(rows, answers), step, :forget(:ann, :desk)])
  }

  compare_with_model(steps, if has_checkpoints { 1 } else { storage.usual_checkpoint_size })
}
