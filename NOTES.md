# Notes

## Rules that must always hold
1. A binding only gives way to a higher number under the same call ID, or to a confirmed reboot. A
   stale registration is refused, and changes nothing.
2. An unfamiliar device never gets my calls until its challenge has been confirmed.
3. No challenge is lost. Each ends as confirmed or rejected, and stays that way.
4. A call rings all of my unexpired bindings and no others: the highest weight first, and of equal
   weights the most recent.
5. After a restart, the store is as the last acknowledged write left it.
6. Once a handset's call ID is retired, nothing sent under it ever takes effect again.
7. Confirming one device's challenge never changes another device's challenges, or one that has
   ended.
8. A forgotten handset gets no calls until a challenge raised after it was forgotten is confirmed.
9. Forgetting one device never changes another, even one of the same name that belongs to someone
   else.
10. No row takes effect from a batch that has a heading the store doesn't know, or an unfinished
    last line.
11. Lookups can't keep a write from its turn, and never see half of one.

## Other rules
- Each registration from an unfamiliar device gets its own challenge. Its sequence number counts
  for nothing until it's confirmed, so a stranger can't lock the real device out.
- A confirmation ends the challenges that it makes stale as `rejected (stale)`, even if they've also
  expired. Confirming one whose own number has become stale rejects it, and ends no others.
- Answering a challenge that has ended changes nothing, and succeeds if it ended that way.
- A challenge's timing out is saved by the next `challenges`, with or without `--open`, plain
  `expire`, answer to it, or forgetting of its device.
- Each person's device has its own call IDs. An ID whose challenges were all rejected, in any way,
  is still new to the device.
- A forgotten device's current call ID counts for nothing, and isn't retired when the device becomes
  familiar again. But if "no ID" was already retired, a replacement handset that sends none needs
  another device name.
- "Most recent" is the order of taking effect, so a challenged registration counts from its
  confirmation, and a batch's row from its replay.
- A binding is expired from the moment of its expiry time. `--ttl` counts from the start of the
  current second, and the time has to be in the years 0 to 9999.
- A sequence number is 0 or more.
- Names, addresses and call IDs are compared exactly, so Ann isn't ann. They can't be empty, have a
  control character, or begin or end with a space of any kind. A name or an address that's already
  saved with a no-break or other Unicode space at its edge can be looked up, exported, expired and
  forgotten, but not registered again.
- A store whose log has lost one of its two files is refused even if that was the spare one. Empty
  log files with no bindings.count are no store, because a crash in the very first write can leave
  them.
- A write is only acknowledged once it's counted in bindings.count. If that file is missing, the
  next command that may write makes it again.
- Beside eight loops of lookups, with up to 100,000 devices, one write finishes within five seconds.
  Writes that wait together have no such bound.
- A `--store` path that ends in `/.` names the same store as it does without that.
