# bindings

This is a command for a small office's phone system. Each person's handsets register the addresses
where they can be reached, and `bindings` keeps those in files and says which ones a call should
ring.

A *binding* is one device's address, with a weight that says how much it's preferred and a time when
it expires. Each registration has a sequence number. One whose number isn't higher than the stored
one is *stale*, and is refused, so a late copy can't bring an old address back.

The store doesn't trust a device that it doesn't know. It holds that device's registration as a
numbered *challenge*, which has no effect until an administrator confirms it. The administrator may
reject it instead, and it times out, as rejected, if the registration expires first. Once a device's
challenge has been confirmed, the device is *familiar*, and stays so until you tell the store to
forget it. It's only familiar for that person, so registering it for someone else is challenged.

## A first run
Build the program with `stet release -o out/bindings`, and put out/ on your PATH. Then run these
commands in an empty folder. They register Ann's desk phone, confirm it and move it to a new
address. A late copy of its first registration is refused. Then they add a laptop, and look Ann up.

    $ bindings register ann desk sip:ann@10.0.0.7 --sequence 1
    journal: bindings wasn't in data, so a new empty one was created there
    challenge 1: open
    $ bindings confirm 1
    challenge 1: confirmed
    $ bindings register ann desk sip:ann@10.0.0.8 --sequence 2
    accepted
    $ bindings register ann desk sip:ann@10.0.0.7 --sequence 1
    stale: the stored sequence number is 2
    $ bindings register ann laptop sip:ann@10.0.0.9 --sequence 1 --weight 5 --ttl 8h --answer confirm
    challenge 2: confirmed
    $ bindings lookup ann
    ann	laptop	sip:ann@10.0.0.9	1	5	2027-01-08T00:58:10.000Z
    ann	desk	sip:ann@10.0.0.8	2	0	2027-01-07T17:58:10.000Z

The `journal:` line goes to standard error, and only says that this first write has made the store.

`lookup` prints the laptop first, because it has the higher weight. Each line has the person,
device, address, sequence number, weight and expiry time, with tabs between them. Your two expiry
times will differ from these: they're in UTC, eight hours and one hour after you registered each
device.

The rest of this page covers [reboots](#after-a-power-cut), [lost handsets](#a-lost-handset),
[the commands](#commands), [batches](#batches), [backups](#the-store-and-its-backups),
[damage](#a-damaged-store), [speed](#speed-and-several-commands-at-once), and
[what's proved](#whats-proved) or [only tested](#whats-only-tested).

## After a power cut
A handset picks a new *call ID* each time it boots, and counts from 1 again. So the store challenges
a familiar device that has a new ID, as a *reboot*. Confirming that *retires* the old ID, which is
refused from then on. Here, in a new store, Ann's desk phone has reached 120 under the ID a1. It
comes back as b2, and retries while it waits.

    bindings register ann desk sip:ann@10.0.0.7 --call-id a1 --sequence 120 --answer confirm
    # The power fails, and comes back.
    bindings register ann desk sip:ann@10.0.0.8 --call-id b2 --sequence 1    # challenge 2: open (reboot)
    bindings register ann desk sip:ann@10.0.0.8 --call-id b2 --sequence 2    # challenge 3: open (reboot)
    bindings lookup ann           # 10.0.0.7 still rings
    bindings challenges --open    # 2 and 3
    bindings confirm 3            # challenge 3: confirmed
    bindings challenges --open    # nothing, since 2 has ended as rejected (stale)
    bindings lookup ann           # 10.0.0.8
    bindings register ann desk sip:ann@10.0.0.8 --call-id b2 --sequence 3    # accepted
    bindings register ann desk sip:ann@10.0.0.7 --call-id a1 --sequence 121  # stale: that call ID is retired

| A familiar device registers under | What happens |
|-|-|
| Its current ID | It's accepted if its number is higher, and otherwise it's stale |
| An ID that it has never had | It's challenged as a reboot, whatever its number. Confirming that replaces the binding, and retires the old ID for good |
| A retired ID | It's refused, whatever its number or options |

Giving no ID counts as one more ID, which everything stored before there were IDs has. Confirming
any challenge ends that device's other open ones as `rejected (stale)`. Only those with the same ID
and a higher number stay, as plain `open`, and they then go by their numbers.

To answer reboots at once, give `register` or `replay` `--reboot confirm` or `--reboot reject`.
That acts as `confirm N` or `reject N` would, so a reboot that has already expired is timed out
either way. `--reboot` never answers for an unfamiliar device. And `--answer` never answers a
reboot, so an old batch can't roll handsets back unasked.

**The store can't tell which of two new IDs came first.** If you confirm the older one last, that
retires the ID that the handset is using, and locks it out until it reboots again.

## A lost handset
`expire ann desk` only stops a handset ringing until its next registration. If it's lost or stolen,
forget it. Here, in a new store, whoever has Ann's desk phone has rebooted it.

    bindings register ann desk sip:ann@10.0.0.7 --call-id a1 --sequence 120 --answer confirm
    bindings register ann desk sip:ann@10.0.0.66 --call-id b2 --sequence 1   # challenge 2: open (reboot)
    bindings forget ann desk      # the binding is removed, challenge 2: rejected, forgotten
    bindings register ann desk sip:ann@10.0.0.66 --call-id b2 --sequence 2   # challenge 3: open
    bindings lookup ann           # nothing
    bindings reject 3             # challenge 3: rejected
    # The handset turns up, or a new one takes its name.
    bindings register ann desk sip:ann@10.0.0.7 --call-id c3 --sequence 1    # challenge 4: open
    bindings confirm 4            # challenge 4: confirmed
    bindings lookup ann           # 10.0.0.7

A forgotten device is challenged like one that the store has never seen, whatever its number. The
one exception is that **its retired call IDs stay retired,** and are refused with no challenge.

`--answer confirm` lets a forgotten handset back in, even from an old batch. And once its name is
familiar again, the store can't tell the lost handset from a new one: it's accepted under the same
call ID with a higher number, and is a reboot under a new ID. So while it's still missing, it's
safer to give its replacement another device name.

## Commands
| Command | What it does |
|-|-|
| `register PERSON DEVICE ADDRESS --sequence N` | Replaces the device's binding if N is higher than the stored number, under the same `--call-id ID`. `--weight` is a whole number, 0 by default, and a higher one is preferred. `--ttl` is `1h` by default |
| `confirm N`, `reject N` | Ends challenge N. To answer an unfamiliar device at once, give `register` or `replay` `--answer confirm` or `--answer reject` |
| `lookup PERSON` | Prints the unexpired bindings, highest weight first, and of equal weights the most recent |
| `list` | Prints every binding, marked `live` or `expired` |
| `challenges` | Prints every challenge, with its number first and its state last. With `--open`, only the open ones |
| `expire` | Removes the bindings whose time has passed |
| `expire PERSON [DEVICE]` | Removes that person's or that device's bindings now |
| `forget PERSON DEVICE` | Removes a familiar device's binding, rejects its open challenges and makes it unfamiliar, as one write. For any other device it prints `not familiar`, and changes nothing |
| `export` | Prints every binding as a batch |
| `replay FILE` | Registers each row of a batch in order, as one write, and prints what became of each. `-` is standard input |

A registration that has already expired, as with `--ttl 0s`, still replaces the device's binding.
That's how a handset signs off.

Three things are easy to miss:
- **Confirming a challenge rings its address, even if the handset has signed off since.**
- `expire` with a mistyped name prints nothing and exits with 0, so the handset still rings.
- A name may have an invisible character at its edge, such as a zero-width space. It looks the same,
  but it's another name.

| Exit code | Meaning |
|-|-|
| 0 | It's done, and on the disk. A batch may have had stale or rejected rows |
| 1 | The registration was stale or rejected, the challenge ended the other way, or the device to forget wasn't familiar |
| 2 | The command line or the batch is wrong, and nothing changed |
| 3 | A challenge was saved, and is waiting for an answer |
| 4 | The store is missing, damaged or can't be written, and nothing changed |
| 5 | The output was lost, or the disk failed and the change may or may not have been saved |

## Batches
A batch is a CSV file of registrations:

    person,device,address,sequence,weight,expires
    ann,desk,sip:ann@10.0.0.8,2,0,2030-01-01T13:00:00Z

`export` writes one, and `replay` reads one. These commands copy the bindings to a new store:

    bindings export > batch.csv
    bindings --store copy replay batch.csv --answer confirm

A batch may also have a `call_id` column, where an empty cell means no ID. An export has that
column, after `address`, only if one of its bindings has an ID. The columns may come in any order. A
batch with any other heading is refused, even an empty one or one that only differs by a capital or
a space. One malformed row also refuses the whole batch.

Every line has to end in LF or CRLF, even the last, or the batch is refused as one that may have
been cut short. **A cut exactly between rows can't be noticed,** and the rows before it are
replayed.

**Take care with `--reboot confirm` on an old batch.** It can bring a lost handset back over its
replacement. In a store that was built from an export, it can also bring back a retired call ID.

## The store and its backups
The store is the folder ./data, unless `--store` names another. The first `register` or `replay`
creates it. Its writes are kept in a log, which is the files bindings.0 and bindings.1, and
bindings.count says how many writes the log should have.

Only their owner can read the log's files, so run every command as that user. Writing needs room on
the disk for a second copy of the log. `lookup`, `list` and `export` write nothing, and work on a
full disk or a store that can only be read.

For a full backup, copy the folder while no command is running. **An export isn't a full backup,**
because it has only bindings. A store that's built from one lacks the challenges, the retired call
IDs, and the numbers of devices whose bindings were removed.

**When you upgrade, replace every copy of the program.** An older build's lookup doesn't wait behind
a write, so it can keep that write waiting. And a build from before `forget` refuses a store that
this one has written to.

## A damaged store
If the log is damaged, has lost writes or lacks one of its files, every command refuses the store,
leaves it as it is, and says to `restore a backup`.

Only if the refusal says `its log has only N of M writes` can you remove bindings.count instead, and
go on with those N. If N is 0, the next `register` or `replay` starts a new store. **A lost write
may be a `forget`, so that the handset rings again.**

If a bad copy both cuts the log short and leaves out bindings.count, the store opens without the
lost writes, and gives no warning.

## Speed, and several commands at once
Each command reads the whole store. That takes about 5 ms for 1,000 devices, and 0.2 s and 120 MB
for 100,000. Challenges are kept for good, even once they've ended, so many of them slow every
command.

Any number of commands may run at once. `lookup`, `list` and `export` run alongside each other. The
others may write, and take turns. The one that's next only waits for the lookups that are ahead of
it, and later lookups wait for it. With 100,000 devices, beside eight loops of lookups on four
cores, one write takes about a second. Writes that wait together go in no set order, and each adds
about that much to the others' wait.

## What's proved
`stet prove` checks these promises for every state of the store and every input. Their limits are
under [Where the proofs stop](#where-the-proofs-stop).

### Calls ring the right handsets
- A lookup gives you each of that person's unexpired bindings once, and no others, as of the clock's
  time. They're in order of weight, and then of how recently they took effect.
- A registration that takes effect becomes the most recent.
- Your binding stays until it's removed by expiring or forgetting, or replaced by a higher number or
  a confirmed reboot.
- Registering one device, or answering its challenge, changes no other device's binding or
  challenges.

### An old registration can't undo a newer one
- Under a device's current call ID, a registration takes effect if its sequence number is higher.
  Otherwise it's refused, and changes nothing.
- A registration under a retired ID is always refused, and changes nothing.
- A familiar device's registration under a new ID is challenged as a reboot, and changes no binding
  until it's confirmed. `--answer` leaves it open. If you confirm it while it's open and unexpired,
  it replaces the binding and retires the old ID. Nothing else retires an ID.

### A stranger gets no calls until you confirm it
- An unfamiliar device is challenged, unless it uses a retired ID, and only gets a binding from a
  registration that's confirmed.
- A challenge is only given the answer that's on your command line, and `--reboot` only answers a
  reboot that was just raised.
- `confirm N` takes effect unless the challenge has ended, or its registration has expired or become
  stale. `--answer confirm` takes effect even if the registration has expired.
- Your answer ends an open challenge. Timing out ends just those whose registrations have expired.
- A confirmation ends its device's other open challenges as stale, except those with the same ID and
  a higher number. No other registration or answer changes another challenge.

### Only what you ask for is removed
- Only `expire` expires bindings, and only `forget` forgets a device, each for just the bindings or
  the device that you gave it.
- Expiring removes exactly those bindings, and keeps their sequence numbers and their current and
  retired call IDs. Clearing out expired bindings never removes a live one.
- Forgetting a familiar device removes its binding, ends its open challenges as rejecting them
  would, and makes it unfamiliar. It changes no other device's binding or challenges, and no retired
  ID. Forgetting any other device changes nothing.
- However many changes are saved after you forget a device, it has no binding until you confirm one
  of its challenges that was raised after that.

### Every saved change keeps the rules
These hold for every command, even one that's added later:
- Under the same call ID, a familiar device's number never goes down, and the device only gets
  another address with a higher number.
- A device only becomes familiar, or changes its ID while it's familiar, when a challenge for that
  device and ID is confirmed.
- When a familiar device's ID changes, the old one is retired. A retired ID is never freed, and no
  new binding is made under it.
- No challenge is lost, and one that has ended never changes.
- A write that forgets a device changes no other device, and raises or confirms no challenge.

### What's saved is enough to restore the store
- What today's commands hand to the log, for a write or for a *checkpoint* that replaces a long log,
  replays to exactly the state being saved.
- After any series of writes and checkpoints, replaying the log's records gives the state that the
  last write left.
- A command that may write only prints its answer after saving has succeeded.

### A doubtful batch isn't read
No rows are read from a batch that has an unknown heading, or whose last line has no ending. That a
good batch is accepted is only tested.

### Where the proofs stop
- A "device" is a person's name and a device's name, and not the handset itself. Once a forgotten
  name is confirmed again, the lost handset can get calls under it, as "A lost handset" explains.
- Reading the command line or a batch's cells isn't proved, so the rules go by the call ID that was
  read.
- Writing and reading the log's files, and turning a result into text, are only tested.
- Nothing says that a command finishes. It could crash or run out of memory.

## What's only tested
- Records reach the disk, and each command starts from all of them. That's tested through restarts,
  kills, power cuts, failing disks and checkpoints, and with several commands at once. A write
  that's cut off before it's acknowledged is kept whole or not at all. Crashes in a checkpoint are
  mostly tried with a small limit on the log's size, and only a few at the real 4 MiB.
- Lookups can't keep a write from its turn, and never see half of one. A command that's killed while
  it waits holds up no others.
- A store is refused if its log has a missing file or a damaged or unreadable record, or has lost an
  acknowledged write, and the advice for such a store works.
- Each command passes on the right registration and time, saves the state that the rule left, and
  prints the right text and exit code. The whole program is compared with a plain model, including
  batches, reboots, forgetting and a clock that's set back. That also covers that `--reboot` does
  answer and `forget` does forget, the order of `forget`'s lines, and what `challenges` shows as
  `open (reboot)` or leaves out for `--open`.
- Batches are read and written correctly, and a store from before call IDs still opens.

## What's checked as it runs
Names, call IDs, sequence numbers and times are checked as they come in, and the log as it's read.

## Finding the claims and the tests
The claims about the rules are in src/rules, and those about the commands are in src/main.stet and
src/command. The tests of the whole program are in src, in a file for each subject, such as
forgetting.tests. The scripts in test/ run the built program, mostly at full size.

`stet prove --list-claims` says "no program uses it" of the claims in src/rules. It says that of any
folder that package.stet marks `restricted`, even where main calls it. That mark is what keeps the
rules away from files and the clock, so it stays. Main runs the very functions that are proved, and
only `restart_restores` and `Registry.after` exist just for claims.
