# Reviews

## 2027-01-07, of bd71882
Two bugs, both seen in the built program. Each example starts with no store.

### Bug 1. A batch with a misspelled `call_id` heading loses its IDs, with no warning
    bindings register ann desk sip:ann@10.0.0.7 --call-id a1 --sequence 120 --answer confirm
    bindings register ann desk sip:ann@10.0.0.8 --call-id b2 --sequence 1 --reboot confirm
    printf '%s\n' person,device,address,call-id,sequence,weight,expires \
      ann,desk,sip:ann@10.0.0.7,a1,120,0,2090-01-01T00:00:00Z | bindings replay - --reboot confirm
    bindings lookup ann
    bindings register ann desk sip:ann@10.0.0.8 --call-id b2 --sequence 2

**The right answer:** the row was sent under a1, which is retired, so it mustn't take effect
(NOTES.md, rule 6). Either the batch is refused with exit 2, as it is when another heading is
misspelled, or the row gets `stale: that call ID is retired`, as it does under `call_id`. Then
10.0.0.8 rings, and the last registration is accepted.

**What it did:** the row got `challenge 3: confirmed`, with exit 0 and nothing on standard error.
Ann's calls went back to 10.0.0.7, saved with no ID. The working handset's b2 was retired for good,
so its registration got `stale: that call ID is retired`.

`call-id` is how the command line spells it. The IDs are also lost under `Call_ID`, `CALL_ID`,
`callid`, and `call_id` with a space before or after it. It does harm without `--reboot` too: if a
device is familiar with no ID at number 5, a row with a new ID and number 120 is `accepted` and
takes its calls, where it should be challenged as a reboot.

### Bug 2. Overlapping lookups keep a write waiting for as long as they go on
    awk 'BEGIN { print "person,device,address,sequence,weight,expires"
      for (i = 0; i < 10000; i++) print "p" i ",desk,sip:" i ",1,0,2090-01-01T00:00:00Z" }' |
      bindings replay - --answer confirm > /dev/null
    for i in 1 2 3 4 5 6 7 8; do
      timeout 120 sh -c 'while :; do bindings lookup p1; done' > out$i &
    done
    sleep 1; time bindings forget p1 desk

**The right answer:** `forget` finishes within seconds. README.md says that any number of commands
may run at once. By itself it takes 0.03 s, and no lookup takes long.

**What it did:** on 4 cores it took 119 s, and only finished when the lookups stopped. Meanwhile some
26,000 lookups gave the lost handset's address. Its message said to "end the run that has" the lock,
though no one run had it for long. In its place, `register p1 desk sip:new --sequence 2 --ttl 60s`
also waited 119 s, and then printed `accepted` for a binding that had already expired.

It takes a heavy load. With 4 loops the wait was 0.3 s, and with 1,000 devices and 16 loops, 0.5 s.
With 100,000 devices, 4 loops held `forget` off until they stopped in one run of two.

### For the owner to decide
I tried each of these. README.md or NOTES.md names the first six, but they could hurt a user.
1. **A lost handset can take its replacement's calls.** After `forget ann desk`, confirm a new `desk`
   with no call ID at number 1. If the lost one had no ID either, its number 122 is `accepted` with
   no challenge. It gets Ann's calls, and the new one is stale.
2. **An old batch undoes `forget`.** `--answer confirm` makes the lost handset ring again. If a
   replacement has its name by then, `--reboot confirm` does so too, and retires the replacement's
   ID, since `forget` didn't retire the lost one's. README.md only warns of the first.
3. **Confirming the older of two new IDs last locks the handset out.** `challenges` doesn't show
   call IDs, so two such challenges can look the same apart from their numbers.
4. **A store that's built from an export has no retired IDs.** There, an older batch with
   `--reboot confirm` brought a retired ID and its address back.
5. **A log that's cut short opens in silence if bindings.count is gone.** When the lost write was a
   `forget`, the handset rang again. README.md offers removing that file as a way to go on.
6. **A forgotten device whose "no ID" was retired can't be replaced by one that sends none,** even
   with `--answer confirm`. This is the open question in NOTES.md.
7. **A name may begin or end with an invisible character,** such as a zero-width space (U+200B) or a
   byte-order mark. It prints as `ann`, but `lookup ann` doesn't find it. NOTES.md rules out "a space
   of any kind", though Unicode doesn't count these as spaces.

### What else I tried, and found right
- 200 random runs of 150 commands against a separate model of the rules in NOTES.md, with batches,
  reboots, ties, expired rows, answers, `expire` and `forget`, comparing output and exit codes.
- Extreme numbers and times, odd names, quotes, CRLF, and batches that were cut short or joined.
- Each log file cut or with a bit flipped at many places, before and after checkpoints, with and
  without bindings.count. With it, the store always gave the right answer or was refused unchanged.
- Four writers at once, with 164 of their 400 batches killed: none was split, and none that was
  acknowledged was lost. Also a limit on file size, and lost output.
- A store reached through a link, one swapped while in use, and `export` piped into `replay -`.
- 100,000 devices, and as many challenges or call IDs for one device. No command took over 0.7 s.

## 2027-01-07, a second review, of 634c475
The code is the same as above, so those two bugs are still open. I looked elsewhere, and saw two
more in the built program. Each is a wrong refusal with exit 4, and neither gives a wrong address.
Each example starts with no store.

### Bug 3. The README's way to recover a shortened log fails on a store that's been in use
    for i in $(seq 300); do
      bindings register p$i desk sip:$i --sequence 1 --answer confirm
    done > /dev/null
    truncate -s 40000 "$(ls -S data/bindings.[01] | head -1)"   # a copy that was cut short
    bindings lookup p1                                          # refused, as it should be
    rm data/bindings.count
    bindings lookup p1

**The right answer:** the last lookup prints p1's binding, and the store has the 255 or so writes
that are still whole in the file. README.md says to "remove bindings.count to go on with the writes
that a shortened log still has", and NOTES.md says that the log is then "taken as it is".

**What it did:** `the store can't be opened: the journal is damaged`, in three runs of three.
`export` and `register` were refused too. So an owner with no backup can't get at any binding.

It only works if the cut is among the last few writes. I cut each log at 50 evenly spaced places,
and removed the count. With 10 writes, all 50 opened. With 50 writes 33 did, with 100 writes 9, and
with 300 writes 2. Those stores had never crashed, and were far below a checkpoint's 4 MiB.

### Bug 4. A store can't be opened by a path that ends in `/.`
    bindings register ann desk sip:ann@10.0.0.7 --sequence 1 --answer confirm
    bindings --store data/. forget ann desk

**The right answer:** the device is forgotten, since `data/.` is the store's folder. A script gives
such a path when it writes `"$PWD/$dir"` and `dir` is `.`.

**What it did:** `the store can't be opened: (an invalid path, such as one with a name that's empty,
. or .., or contains a slash)`, and the device was still bound. `lookup` is refused too, and with
`--store new/.`, `register` makes the folder and then refuses it. This is a small one: `.`, `data/`,
`data/./` and `data/sub/..` all work.

### For the owner to decide
I tried each of these, and they're numbered on from the list above.

8. **A handset that signs off while it's challenged can still be made to ring.** Register an
   unfamiliar device at number 1, and then at 2 with `--ttl 0s`. `challenges --open` shows only the
   first, and confirming it rings the address that signed off. The sign-off can't be confirmed.
9. **A batch that's cut short in its last cell is taken as whole,** if that column is text. With
   `address` last, the shortened address was saved. With `call_id` last and `--reboot confirm`,
   `abcd` counted as a reboot of `abcd1234`, and retired the working ID. An export ends with
   `expires`, so this takes a batch with its columns in another order.
10. **`expire ann dsek` prints nothing and exits 0,** so a mistyped name leaves the handset ringing.
    `forget` exits 1 for that.
11. **One old name makes a whole export useless as a batch.** If an early build saved a name with a
    no-break space at its edge, `export` succeeds, but `replay` refuses all of its rows.
12. **Writing needs room for a second copy of the log, even with no crash.** After about one clean
    write in 25, the next writer copies the whole log to the spare file. With "no space" injected for
    that file alone, every write from then on was refused, `forget` included, with `the disk has no
    room to recover from a crash`. Lookups still worked.
13. **Challenges that nobody answers slow everyone's calls for good.** A lost handset that retries
    every 30 s raises a million in a year. With that many, all timed out, a lookup in a store of one
    binding took 0.4 s and 560 MB, and no command clears them.
14. **The log's files are made with mode 0600, even under umask 002,** while the folder and
    bindings.count follow the umask. README.md doesn't say so, and it matters if the phone system and
    the administrator are different users. I saw the modes, but didn't try a second user.

### What else I tried, and found right
- 3,142 runs with a kill, an I/O error or "no space" injected at a chosen system call: in a first
  write, a `forget`, a recovery from a crash, and two checkpoints at the real size. The store was
  always whole, agreed with the exit code, and took the next write.
- Stores written by four earlier builds, with and without a checkpoint. Each reads the same today.
  After a `forget`, each of those builds refused the store and left it unchanged.
- 40,000 single registrations for 1,000 devices, through a checkpoint. A lookup took 2 to 25 ms, by
  the log's length, where README.md says about 5. With 2,000,000 devices no command took over 5 s.
- Every Unicode character but NUL, inside a name, an address and a call ID. Each is either refused
  by both `register` and `replay`, or goes through `replay`, `lookup`, `export` and `forget` intact.
- 300 rounds of first registrations at once, and then `confirm`, `reject`, `register`, `expire` and
  two `forget`s at once. Also a signal while waiting for the lock, and closed standard streams.
- Many spellings of lengths of time, numbers and dates, repeated options, and batches with repeated
  columns, ragged rows or stray quotes, or from a named pipe.
- Odd folder names, and one store inside another. The library's only objection is to making a new
  store in a folder that already has one in a subfolder called `from`.
