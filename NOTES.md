# Notes

## Rules that must always hold
1. A binding only gives way to a higher number under the same call ID, or to a confirmed reboot. A
   stale registration is refused, and changes nothing.
2. An unfamiliar device never gets my calls until its challenge has been confirmed.
3. No challenge is lost. Each ends as confirmed or rejected, and stays that way.
4. A call rings all of my unexpired bindings and no others: the highest weight first, and of equal
   weights the most recent.
5. After a restart, the store is as the last acknowledged write left it.
6. Once a handset's call ID is retired, nothing sent under it ever takes effect again.
7. Confirming one device's challenge never changes another device's challenges, or one that has
   ended.
8. A forgotten handset gets no calls until a challenge raised after it was forgotten is confirmed.
9. Forgetting one device never changes another, even one of the same name that belongs to someone
   else.
10. No row takes effect from a batch that has a heading the store doesn't know, or an unfinished
    last line.
11. Lookups can't keep a write from its turn, and never see half of one.

## Other rules
- An administrator answers challenges. One that nobody answers is rejected once its registration's
  expiry time has come.
- A device is familiar to one person once a challenge for that person and device has been
  confirmed, and stays so until `forget`, even after `expire`. Registering it for someone else is
  challenged.
- A forgotten device's sequence number and current call ID count for nothing. That ID isn't retired,
  either by `forget` or by the confirmation that makes the device familiar again.
- `forget` doesn't free retired call IDs. So if "no ID" was retired, a replacement handset that
  sends none needs another device name.
- `forget` leaves the open challenges of a device that isn't familiar as they are.
- Each registration from an unfamiliar device gets its own challenge. Its sequence number counts
  for nothing until it's confirmed, so a stranger can't lock the real device out.
- Each person's device has its own call IDs. Giving none, or an empty cell, counts as one more ID,
  which everything stored before there were IDs has. `expire` keeps the current and retired ones.
- A familiar device's registration goes by its number under the current ID, and is refused under a
  retired one. Under any other it's a reboot, and is challenged while the old binding rings.
- Only a confirmed reboot retires an ID, and only the one that was current. An ID whose challenges
  were all rejected, in any way, is still new to the device.
- `--answer` only answers an unfamiliar device's challenge, and `--reboot` only a reboot's.
  `--reboot` acts as `confirm N` or `reject N` would, so an expired reboot times out either way.
- Confirming a challenge ends its device's other open ones as stale, expired or not, except those
  with the same ID and a higher number. Those are no longer reboots, and go by their numbers.
- Confirming a challenge whose sequence number has become stale rejects it, and ends no others.
- An export has a `call_id` column only if one of its rows has an ID.
- Answering a challenge that has ended changes nothing, and succeeds if it ended that way.
- A challenge's timing out is saved by the next `challenges`, with or without `--open`, plain
  `expire`, answer to it, or forgetting of its device. Ended challenges are kept for good.
- "Most recent" is the order of taking effect, so a challenged registration counts from its
  confirmation, and a batch's row from its replay.
- A binding is expired from the moment of its expiry time. `--ttl` counts from the start of the
  current second, and the time has to be in the years 0 to 9999.
- A registration that has already expired, as with `--ttl 0s`, still replaces an older binding.
  That's how a handset signs off. `--answer confirm` accepts one from an unfamiliar device too.
- Names, addresses and call IDs are compared exactly, so Ann isn't ann. They can't be empty, have a
  control character, or begin or end with a space of any kind. A name or an address that's already
  saved with a no-break or other Unicode space at its edge can be looked up, exported, expired and
  forgotten, but not registered again.
- A sequence number is 0 or more.
- A store whose log has lost one of its two files is refused even if that was the spare one. Empty
  log files with no bindings.count are no store, because a crash in the very first write can leave
  them.
- A write is only acknowledged once it's counted in bindings.count. If that file is missing, the
  next command that may write makes it again. Removing it is only a way past a refusal that says
  that the log has only so many of its writes.
- Beside eight loops of lookups, with up to 100,000 devices, one write finishes within five seconds.
  Writes that wait together have no such bound.
- A `--store` path that ends in `/.` names the same store as it does without that.
- One malformed row refuses a whole batch.
