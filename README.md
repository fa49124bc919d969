# bindings

Stores the addresses where each person's desk phones can be reached, and says which ones a call
should ring. A registration from an unfamiliar device is challenged, and a stale one is refused.

Build it with `stet release -o out/bindings`, and put out/ on your PATH. Then:

    bindings register ann desk sip:ann@10.0.0.7 --sequence 1    # challenge 1: open
    bindings confirm 1                                          # challenge 1: confirmed
    bindings register ann desk sip:ann@10.0.0.8 --sequence 2    # accepted
    bindings register ann desk sip:ann@10.0.0.7 --sequence 1    # stale: the stored sequence number is 2
    bindings register ann laptop sip:ann@10.0.0.9 --sequence 1 --weight 5 --ttl 8h --answer confirm
    bindings lookup ann                                         # the laptop, and then the desk
    bindings export > batch.csv
    bindings --store copy replay batch.csv --answer confirm

## Commands
The store is the folder ./data, unless `--store` names another. The first `register` or `replay`
creates it. Any number of commands may run at once.

| Command | What it does |
|-|-|
| `register PERSON DEVICE ADDRESS --sequence N` | Replaces the device's binding if N is higher than the stored number. `--weight` is a whole number, 0 by default, and a higher one is preferred. `--ttl` is `1h` by default |
| `confirm N`, `reject N` | Ends challenge N. To answer at once, give `register` or `replay` `--answer confirm` or `--answer reject` |
| `lookup PERSON` | Prints the unexpired bindings, highest weight first, and of equal weights the most recent |
| `list` | Prints every binding, marked `live` or `expired` |
| `challenges` | Prints every challenge, with its number first and its state last |
| `expire` | Removes the bindings whose time has passed |
| `expire PERSON [DEVICE]` | Removes that person's or that device's bindings now |
| `export` | Prints every binding as a batch |
| `replay FILE` | Registers each row of a batch in order, as one write, and prints what became of each. `-` is standard input |

A binding is printed as its person, device, address, sequence number, weight and expiry time, with
tabs between them. A batch is CSV:

    person,device,address,sequence,weight,expires
    ann,desk,sip:ann@10.0.0.8,2,0,2030-01-01T13:00:00Z

An export leaves out challenges, and devices whose bindings were removed. For a full backup, copy
the folder while no command is running.

| Exit code | Meaning |
|-|-|
| 0 | It's done, and on the disk. A batch may have had stale or rejected rows |
| 1 | The registration was stale or rejected, or the challenge ended the other way |
| 2 | The command line or the batch is wrong, and nothing changed |
| 3 | A challenge was saved, and is waiting for an answer |
| 4 | The store is missing, damaged or can't be written, and nothing changed |
| 5 | The output was lost, or the disk failed and the change may or may not have been saved |

Each command reads the whole store. That takes about 5 ms for 1,000 devices, and 0.2 s and 100 MB
for 100,000.

## What's proved
These are about the rules in src/rules, for any state and any input.
- A familiar device's registration takes effect if its sequence number is higher. Otherwise it's
  refused and changes nothing. No operation forgets or lowers a device's number, or gives it
  another address without a higher one.
- An unfamiliar device is challenged, and only gets a binding from a registration that's confirmed.
  A confirmation takes effect unless the registration has expired or become stale.
- No challenge is lost, and no verdict changes. An answer ends an open challenge, and timing out
  ends every one whose registration has expired.
- A lookup has all of the person's unexpired bindings and no others, by weight and then by how
  recently they took effect. Clearing out expired bindings never removes a live one.
- Replaying the record of a change, on the state before it, gives exactly the state after it.

## What's only tested
- That those records reach the disk and come back: through restarts, kills, power cuts, failing
  disks and checkpoints, and with several commands at once. A write that's cut off before it's
  acknowledged is kept whole or not at all.
- That each command calls the right rule and prints its answer, with no binding twice, and that
  `expire PERSON` removes the right bindings. The whole program is compared with a plain model.
- Reading and writing batches.

Names, sequence numbers and times are checked as they come in, and the log as it's read. If a crash
or a bad copy damages or cuts off the very end of the log, that looks like an unfinished write, and
the store opens without it.
