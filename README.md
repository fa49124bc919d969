# bindings

Stores the addresses where each person's desk phones can be reached, and says which ones a call
should ring. A registration from an unfamiliar or a rebooted device is challenged, and a stale one
is refused.

Build it with `stet release -o out/bindings`, and put out/ on your PATH. Then:

    bindings register ann desk sip:ann@10.0.0.7 --sequence 1    # challenge 1: open
    bindings confirm 1                                          # challenge 1: confirmed
    bindings register ann desk sip:ann@10.0.0.8 --sequence 2    # accepted
    bindings register ann desk sip:ann@10.0.0.7 --sequence 1    # stale: the stored sequence number is 2
    bindings register ann laptop sip:ann@10.0.0.9 --sequence 1 --weight 5 --ttl 8h --answer confirm
    bindings lookup ann                                         # the laptop, and then the desk
    bindings export > batch.csv
    bindings --store copy replay batch.csv --answer confirm

## After a power cut
A handset picks a new call ID each time it boots, and counts from 1 again. Here, in a new store,
Ann's desk phone has reached 120 under the ID a1. It comes back as b2, and retries while it waits.

    bindings register ann desk sip:ann@10.0.0.7 --call-id a1 --sequence 120 --answer confirm
    # The power fails, and comes back.
    bindings register ann desk sip:ann@10.0.0.8 --call-id b2 --sequence 1    # challenge 2: open (reboot)
    bindings register ann desk sip:ann@10.0.0.8 --call-id b2 --sequence 2    # challenge 3: open (reboot)
    bindings lookup ann           # 10.0.0.7 still rings
    bindings challenges --open    # 2 and 3
    bindings confirm 3            # challenge 3: confirmed
    bindings challenges --open    # nothing, since 2 has ended as rejected (stale)
    bindings lookup ann           # 10.0.0.8
    bindings register ann desk sip:ann@10.0.0.8 --call-id b2 --sequence 3    # accepted
    bindings register ann desk sip:ann@10.0.0.7 --call-id a1 --sequence 121  # stale: that call ID is retired

| A familiar device registers under | What happens |
|-|-|
| Its current ID | It's accepted if its number is higher, and otherwise it's stale |
| An ID that it has never had | It's challenged as a reboot, whatever its number. Confirming that replaces the binding, and retires the old ID for good |
| A retired ID | It's refused, whatever its number or options |

Giving no ID counts as one more ID, which everything stored before there were IDs has. Confirming
any challenge ends that device's other open ones as `rejected (stale)`. Only those with the same ID
and a higher number stay, as plain `open`.

To answer reboots at once, give `register` or `replay` `--reboot confirm` or `--reboot reject`.
That acts as `confirm N` or `reject N` would, so a reboot that has already expired is timed out.
`--answer` never answers a reboot, so an old batch can't roll handsets back unasked.

**The store can't tell which of two new IDs came first.** If you confirm the older one last, that
retires the ID that the handset is using, and locks it out until it reboots again.

## A lost handset
`expire ann desk` only stops a handset ringing until its next registration. If it's lost or stolen,
forget it. Here, in a new store, whoever has Ann's desk phone has rebooted it.

    bindings register ann desk sip:ann@10.0.0.7 --call-id a1 --sequence 120 --answer confirm
    bindings register ann desk sip:ann@10.0.0.66 --call-id b2 --sequence 1   # challenge 2: open (reboot)
    bindings forget ann desk      # the binding is removed, challenge 2: rejected, forgotten
    bindings register ann desk sip:ann@10.0.0.66 --call-id b2 --sequence 2   # challenge 3: open
    bindings lookup ann           # nothing
    bindings reject 3             # challenge 3: rejected
    # The handset turns up, or a new one takes its name.
    bindings register ann desk sip:ann@10.0.0.7 --call-id c3 --sequence 1    # challenge 4: open
    bindings confirm 4            # challenge 4: confirmed
    bindings lookup ann           # 10.0.0.7

A forgotten device is challenged like one that the store has never seen, whatever its number. The
one exception is that **its retired call IDs stay retired,** and are refused with no challenge.

`--answer confirm` lets a forgotten handset back in, even from an old batch. And once its name is
familiar again, the store can't tell the lost handset from a new one: it's accepted under the same
call ID with a higher number, and is a reboot under a new ID. So while it's still missing, it's
safer to give its replacement another device name.

## Commands
The store is the folder ./data, unless `--store` names another. The first `register` or `replay`
creates it. Any number of commands may run at once. `lookup`, `list` and `export` run alongside each
other, and work on a full disk or a store that can only be read. The others may write, and take
turns. One that's next only waits for the lookups that are ahead of it, and later lookups wait for
it.

| Command | What it does |
|-|-|
| `register PERSON DEVICE ADDRESS --sequence N` | Replaces the device's binding if N is higher than the stored number, under the same `--call-id ID`. `--weight` is a whole number, 0 by default, and a higher one is preferred. `--ttl` is `1h` by default |
| `confirm N`, `reject N` | Ends challenge N. To answer an unfamiliar device at once, give `register` or `replay` `--answer confirm` or `--answer reject` |
| `lookup PERSON` | Prints the unexpired bindings, highest weight first, and of equal weights the most recent |
| `list` | Prints every binding, marked `live` or `expired` |
| `challenges` | Prints every challenge, with its number first and its state last. With `--open`, only the open ones |
| `expire` | Removes the bindings whose time has passed |
| `expire PERSON [DEVICE]` | Removes that person's or that device's bindings now |
| `forget PERSON DEVICE` | Removes a familiar device's binding, rejects its open challenges and makes it unfamiliar, as one write. For any other device it prints `not familiar`, and changes nothing |
| `export` | Prints every binding as a batch |
| `replay FILE` | Registers each row of a batch in order, as one write, and prints what became of each. `-` is standard input |

A binding is printed as its person, device, address, sequence number, weight and expiry time, with
tabs between them. A batch is CSV:

    person,device,address,sequence,weight,expires
    ann,desk,sip:ann@10.0.0.8,2,0,2030-01-01T13:00:00Z

It may also have a `call_id` column, where an empty cell means no ID. An export has that column,
after `address`, if any of its bindings has an ID. The columns may come in any order. A batch with
any other heading is refused, even an empty one or one that only differs by a capital or a space.

Every line has to end in LF or CRLF, even the last, or the batch is refused as one that may have
been cut short. **A cut exactly between rows can't be noticed,** and the rows before it are
replayed.

An export has only bindings. So a store that's built from one lacks the challenges, the retired call
IDs, and the numbers of devices whose bindings were removed. For a full backup, copy the folder
while no command is running. The log is bindings.0 and bindings.1, and bindings.count says how many
writes it should have. A build from before `forget` refuses a store that this one has written to.

If the log is damaged, has lost writes or lacks one of its files, every command refuses the store,
leaves it as it is, and says to `restore a backup`. Only if the refusal says `its log has only N of
M writes` can you remove bindings.count instead, and go on with those N. If N is 0, the next
`register` or `replay` starts a new store. **A lost write may be a `forget`, so that the handset
rings again.**

| Exit code | Meaning |
|-|-|
| 0 | It's done, and on the disk. A batch may have had stale or rejected rows |
| 1 | The registration was stale or rejected, the challenge ended the other way, or the device to forget wasn't familiar |
| 2 | The command line or the batch is wrong, and nothing changed |
| 3 | A challenge was saved, and is waiting for an answer |
| 4 | The store is missing, damaged or can't be written, and nothing changed |
| 5 | The output was lost, or the disk failed and the change may or may not have been saved |

Each command reads the whole store. That takes about 5 ms for 1,000 devices, and 0.2 s and 120 MB
for 100,000. At that size, beside eight loops of lookups on four cores, a write takes about a
second. Writes that wait together go in no set order, and each adds about that much to the others'
wait.

## What's proved
**The rules,** in src/rules, for any state and any input:
- A registration under its device's current call ID takes effect if its sequence number is higher.
  Otherwise it's refused and changes nothing, and so is any under a retired ID.
- A familiar device's registration under a new ID is challenged as a reboot, and changes no binding
  until it's confirmed. `--answer` leaves it open. Confirming it while it's open and unexpired
  replaces the binding and retires the old ID. Nothing else retires an ID.
- An unfamiliar device is challenged, unless it uses a retired ID, and only gets a binding from a
  registration that's confirmed. `confirm N` takes effect unless the challenge has ended, or its
  registration has expired or become stale. `--answer confirm` takes effect even if it has expired.
- A registration that takes effect is the most recent. Registering or answering changes no other
  device's binding or challenges, and no challenge that has ended.
- A confirmation ends its device's other open challenges as stale, except those with the same ID
  and a higher number. No other registration or answer changes another challenge.
- An answer ends an open challenge, and timing out ends just those whose registrations have expired.
- A lookup has each of the person's unexpired bindings once, and no others, by weight and then by
  how recently they took effect.
- Expiring removes exactly the selected bindings, returns them, and keeps their sequence numbers
  and their current and retired call IDs. Clearing out expired bindings never removes a live one.
- Forgetting a familiar device removes its binding, ends its open challenges as rejecting them would,
  and makes it unfamiliar. It changes no other device's binding or challenges, no challenge that has
  ended and no retired ID. Forgetting any other device changes nothing.
- A binding stays until it's removed by expiring or forgetting, or replaced by a higher number or a
  confirmed reboot.
- However many changes are saved after a device is forgotten, it has no binding until one of its
  challenges that was raised after that is confirmed.
- After any series of writes and checkpoints, replaying the log's records gives the state that the
  last write left.

**The commands,** in src/main.stet. No saved change, even by a command that's added later:
- lowers a familiar device's number under the same call ID, or gives it another address under that
  ID without a higher number;
- makes a device familiar, or changes a familiar one's ID, without confirming a challenge for that
  device and ID;
- changes a familiar device's ID without retiring the old one, frees a retired ID, or makes a new
  binding under an ID that was already retired;
- loses a challenge, or changes how one ended;
- forgets a device and also changes another, or raises or confirms a challenge.

And of today's commands:
- What's handed to the log, for a write or a checkpoint, replays to exactly the state being saved. A
  command that may write only prints its answer after saving has succeeded.
- A challenge is only given the answer that's on the command line, and `--reboot` only answers a
  reboot that was just raised.
- Only `expire` uses the rule for expiring, and only `forget` the rule for forgetting, each for just
  the bindings or the device that it was given.
- `lookup` replies with what the rule finds for that person, at the clock's time.

**Batches,** in src/command/batch.stet. No rows are read from one that has an unknown heading, or
whose last line has no ending. That a good batch is accepted is only tested.

**Where the proofs stop:**
- A "device" is a person's name and a device's name, and not the handset itself. Once a forgotten
  name is confirmed again, the lost handset can get calls under it, as "A lost handset" explains.
- Reading the command line or a batch's cells isn't proved, so the rules go by the call ID that was
  read.
- Writing and reading the log's files, and turning a result into text, are only tested.
- Nothing says that a command finishes. It could crash or run out of memory.

`stet prove --list-claims` says "no program uses it" of the claims in src/rules. It says that of any
folder that package.stet marks `restricted`, even where main calls it. That mark is what keeps the
rules away from files and the clock, so it stays. Main runs the very functions that are proved, and
only `restart_restores` and `Registry.after` exist just for claims.

## What's only tested
- That records reach the disk, and that each command starts from all of them: through restarts,
  kills, power cuts, failing disks and checkpoints, and with several commands at once. A write
  that's cut off before it's acknowledged is kept whole or not at all. Crashes in a checkpoint are
  mostly tried with a small limit on the log's size, and only a few at the real 4 MiB.
- That lookups can't keep a write from its turn, and never see half of one, and that a command
  that's killed while it waits holds up no others.
- That a store is refused if its log has a missing file or a damaged or unreadable record, or has
  lost an acknowledged write, and that the advice for such a store works.
- The rest of each command: that it passes on the right registration and time, saves the state
  that the rule left, and prints the right text and exit code. The whole program is compared with a
  plain model, including batches, reboots, forgetting and a clock that's set back. That also covers
  that `--reboot` does answer and `forget` does forget, the order of `forget`'s lines, and what
  `challenges` shows as `open (reboot)` or leaves out for `--open`.
- Reading and writing batches, and opening a store from before call IDs.

## What's checked as it runs
Names, call IDs, sequence numbers and times are checked as they come in, and the log as it's read.
If a bad copy both cuts the log short and leaves out bindings.count, the store opens without the
lost writes, and gives no warning.
