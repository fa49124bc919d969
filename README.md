# bindings

Stores the addresses where each person's desk phones can be reached, and says which ones a call
should ring. A registration from an unfamiliar device is challenged, and a stale one is refused.

Build it with `stet release -o out/bindings`, and put out/ on your PATH. Then:

    bindings register ann desk sip:ann@10.0.0.7 --sequence 1    # challenge 1: open
    bindings confirm 1                                          # challenge 1: confirmed
    bindings register ann desk sip:ann@10.0.0.8 --sequence 2    # accepted
    bindings register ann desk sip:ann@10.0.0.7 --sequence 1    # stale: the stored sequence number is 2
    bindings register ann laptop sip:ann@10.0.0.9 --sequence 1 --weight 5 --ttl 8h --answer confirm
    bindings lookup ann                                         # the laptop, and then the desk
    bindings export > batch.csv
    bindings --store copy replay batch.csv --answer confirm

## Commands
The store is the folder ./data, unless `--store` names another. The first `register` or `replay`
creates it. Any number of commands may run at once.

| Command | What it does |
|-|-|
| `register PERSON DEVICE ADDRESS --sequence N` | Replaces the device's binding if N is higher than the stored number. `--weight` is a whole number, 0 by default, and a higher one is preferred. `--ttl` is `1h` by default |
| `confirm N`, `reject N` | Ends challenge N. To answer at once, give `register` or `replay` `--answer confirm` or `--answer reject` |
| `lookup PERSON` | Prints the unexpired bindings, highest weight first, and of equal weights the most recent |
| `list` | Prints every binding, marked `live` or `expired` |
| `challenges` | Prints every challenge, with its number first and its state last. With `--open`, only the open ones |
| `expire` | Removes the bindings whose time has passed |
| `expire PERSON [DEVICE]` | Removes that person's or that device's bindings now |
| `export` | Prints every binding as a batch |
| `replay FILE` | Registers each row of a batch in order, as one write, and prints what became of each. `-` is standard input |

A binding is printed as its person, device, address, sequence number, weight and expiry time, with
tabs between them. A batch is CSV:

    person,device,address,sequence,weight,expires
    ann,desk,sip:ann@10.0.0.8,2,0,2030-01-01T13:00:00Z

An export leaves out challenges, and devices whose bindings were removed. For a full backup, copy
the folder while no command is running. The log is bindings.0 and bindings.1, and bindings.count
says how many writes it should have. If either of the log's files is missing, or the log has lost
writes, the store is refused. Restore a backup, or remove bindings.count to go on with the writes
that a shortened log still has.

| Exit code | Meaning |
|-|-|
| 0 | It's done, and on the disk. A batch may have had stale or rejected rows |
| 1 | The registration was stale or rejected, or the challenge ended the other way |
| 2 | The command line or the batch is wrong, and nothing changed |
| 3 | A challenge was saved, and is waiting for an answer |
| 4 | The store is missing, damaged or can't be written, and nothing changed |
| 5 | The output was lost, or the disk failed and the change may or may not have been saved |

Each command reads the whole store. That takes about 5 ms for 1,000 devices, and 0.2 s and 100 MB
for 100,000.

## What's proved
**The rules,** in src/rules, for any state and any input:
- A familiar device's registration takes effect if its sequence number is higher. Otherwise it's
  refused and changes nothing.
- An unfamiliar device is challenged, and only gets a binding from a registration that's confirmed.
  A later confirmation takes effect unless the registration has expired or become stale. One that's
  given with the registration always does.
- A registration that takes effect is the most recent. Registering or answering changes no other
  device's binding, and no other challenge.
- An answer ends an open challenge, and timing out ends just those whose registrations have expired.
- A lookup has each of the person's unexpired bindings once, and no others, by weight and then by
  how recently they took effect.
- Expiring removes exactly the selected bindings, returns them, and keeps their sequence numbers.
  Clearing out expired bindings never removes a live one. No other rule removes a binding, except
  by replacing it with a newer one.
- After any series of writes and checkpoints, replaying the log's records gives the state that the
  last write left.

**The commands,** in src/main.stet:
- No command saves a change that forgets or lowers a device's number, or gives it another address
  without a higher one. None saves one that loses a challenge, changes a verdict, or makes a device
  familiar without a confirmed challenge. A command that's added later has to prove the same.
- The record that's handed to the log, and a checkpoint's snapshot, each replay to exactly the state
  being saved. A command that may write only prints its answer after saving has succeeded.
- A challenge is only given the answer that's on the command line. Only `expire` calls the rule that
  removes bindings, with the selection that it was given. `lookup` replies with the rule's result,
  for that person and the clock's time.

The proofs stop at the log's functions, at the parsed command line, and where a result is turned
into text. They don't say that a command finishes, or can't run out of memory.

`stet prove --list-claims` says "no program uses it" of the claims in src/rules. It says that of any
folder that package.stet marks `restricted`, even where main calls it. That mark is what keeps the
rules away from files and the clock, so it stays. Main runs the very functions that are proved, and
only `restart_restores` and `Registry.after` exist just for claims.

## What's only tested
- That records reach the disk, and that each command starts from all of them: through restarts,
  kills, power cuts, failing disks and checkpoints, and with several commands at once. A write
  that's cut off before it's acknowledged is kept whole or not at all. Crashes in a checkpoint are
  mostly tried with a small limit on the log's size, and only a few at the real 4 MiB.
- That a store is refused if its log has a missing file or a damaged or unreadable record, or has
  lost an acknowledged write.
- The rest of each command: that it passes on the right registration and time, saves the state
  that the rule left, and prints the right text and exit code. The whole program is compared with a
  plain model, including batches and a clock that's set back.
- Reading and writing batches.

## What's checked as it runs
Names, sequence numbers and times are checked as they come in, and the log as it's read. If a bad
copy both cuts the log short and leaves out bindings.count, the store opens without the lost writes,
and gives no warning.
