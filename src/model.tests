// Compares the whole program with a plain model of SPEC.md and README.md, which shares no code with
// it. Every step is a new run, so each also tests a restart.
import server/scenarios { move_clock, power_loss, run_command }
import ./main

type Person = ann | bob
type Device = desk | soft
type Small = Int where 0 <= it <= 3
type Answer = confirm | reject

data Request { person: Person, device: Device, sequence: Small, is_heavy: Bool, hours: Small }

type Step =
  | register(Request, Answer?)
  | answer(id: Small, Answer)
  | expire_all
  | expire_person(Person)
  | expire_device(Person, Device)
  | pass_an_hour
  | cut_power

data Entry { request: Request, address: Text, expires_at_hour: Int, is_removed: Bool = false }
data Question { entry: Entry, state: Text }

// `history` has every registration that ever took effect, oldest first.
data Model { hour: Int = 0, history: List<Entry> = [], questions: List<Question> = [] }

fn same_handset(a: Entry, b: Entry) -> Bool {
  a.request.person == b.request.person and a.request.device == b.request.device
}

fn Model.try_to_bind(edit self, entry: Entry) -> Bool {
  if @history.any(
    past => same_handset(past, entry) and past.request.sequence >= entry.request.sequence
  ) {
    return false
  }

  for edit past in @history {
    if same_handset(past, entry) { past.is_removed = true }
  }

  @history.push(entry)
  true
}

fn Model.state_after(edit self, entry: Entry, answer: Answer?) -> Text {
  match answer {
    none => "open"
    some(:reject) => "rejected"
    some(:confirm) => if @try_to_bind(entry) { "confirmed" } else { "rejected (stale)" }
  }
}

// This and `answer` return the exit code.
fn Model.register(edit self, entry: Entry, answer: Answer?) -> Int {
  if @history.any(past => same_handset(past, entry)) {
    return if @try_to_bind(entry) { 0 } else { 1 }
  }

  state = @state_after(entry, answer)
  @questions.push(Question { entry, state })
  match state {
    "confirmed" => 0
    "open" => 3
    else => 1
  }
}

fn Model.answer(edit self, id: Int, answer: Answer) -> Int {
  if not 1 <= id <= @questions.size { return 2 }

  @time_out()
  question = @questions[id - 1]
  state = if question.state == "open" {
    @state_after(question.entry, answer)
  } else {
    question.state
  }

  @questions[id - 1].state = state
  if state.starts_with(answer.name) { 0 } else { 1 }
}

fn Model.time_out(edit self) {
  for edit question in @questions {
    if question.state == "open" and question.entry.expires_at_hour <= @hour {
      question.state = "rejected (timed out)"
    }
  }
}

fn Model.remove(edit self, is_chosen: fn(Entry) -> Bool) {
  for edit entry in @history {
    if is_chosen(entry) { entry.is_removed = true }
  }
}

fn Model.ringing(self, person: Person) -> List<Text> {
  var addresses = List<Text>()
  for is_heavy in [true, false] {
    for _, entry in reverse @history {
      is_live = not entry.is_removed and entry.expires_at_hour > @hour
      if is_live and entry.request.person == person and entry.request.is_heavy == is_heavy {
        addresses.push(entry.address)
      }
    }
  }

  addresses
}

fn column(command: Str, index: Int) -> List<Text> {
  ran = run_command(command)
  expect ran.exit_code == 0
  ran.stdout.lines().map(line => "{line.split('\t').get(index) else panic("no such column")}")
}

fn take_step(edit model: Model, step: Step, address: Str) {
  match step {
    :register(request, answer) => {
      var command = "register {request.person.name} {request.device.name} {address}"
      command += " --sequence {request.sequence} --ttl {request.hours}h"
      if request.is_heavy { command += " --weight 1" }
      if answer is some(given) { command += " --answer {given.name}" }
      entry = Entry { request, address, expires_at_hour: model.hour + request.hours }
      expect run_command(command).exit_code == model.register(entry, answer)
    }
    :answer(id, answer) =>
      expect run_command("{answer.name} {id}").exit_code == model.answer(id, answer)
    :expire_all => {
      hour = model.hour
      model.remove(entry => entry.expires_at_hour <= hour)
      expect run_command("expire").exit_code == 0
    }
    :expire_person(person) => {
      model.remove(entry => entry.request.person == person)
      expect run_command("expire {person.name}").exit_code == 0
    }
    :expire_device(person, device) => {
      model.remove(entry => entry.request.person == person and entry.request.device == device)
      expect run_command("expire {person.name} {device.name}").exit_code == 0
    }
    :pass_an_hour => {
      model.hour += 1
      move_clock(1h)
    }
    :cut_power => power_loss()
  }
}

// Registrations are what make the other steps matter, so every round has one.
type Rounds = List<(Request, Answer?, Step)> where it.size <= 10

test "the program agrees with a plain model" (rounds: Rounds) with scenarios {
  set_time_limit(120s)
  scenarios.run(main.main, autostart: false, () => {
    var model = Model {}
    expect run_command(
      "replay -",
      input: "person,device,address,sequence,weight,expires\n",
    ).exit_code == 0
    for index, (request, answer, step) in rounds {
      take_step(edit model, :register(request, answer), "first{index}")
      take_step(edit model, step, "second{index}")
      for person in Person.all {
        expect column("lookup {person.name}", 2) == model.ringing(person)
      }
    }

    kept = model.history.filter(entry => not entry.is_removed)
    expect column("export", 0).size == kept.size + 1
    expect column("list", 2).sorted() == kept.map(entry => entry.address).sorted()

    model.time_out()
    expect column("challenges", 7) == model.questions.map(question => question.state)
  })
}
