# Notes

## Open questions
- **Who answers a challenge?** SPEC.md doesn't say, and names no passwords. An administrator does,
  either with the registration or later, by the challenge's number.
- **What ends a challenge that nobody answers?** It's rejected once its registration's expiry time
  has come, since there's then nothing left to confirm.
- **What about a handset that starts counting again after a reset?** Its registrations are stale
  until it passes its old number, even after its binding has expired. Otherwise an old batch could
  bring back an old address. For now, register such a handset under a new device name.
- **How is a lost or stolen handset shut out?** It can't be. After `expire ann desk` the device is
  still familiar, so its next registration gets Ann's calls with no challenge. The alternative is
  that expiring a person or a device by name makes it unfamiliar again.
- **Should an export keep the numbers of removed bindings?** It doesn't, so in a store that's built
  from one, an older batch with `--answer confirm` brings a removed address back. The alternative is
  to export each as a row that has already expired.
- **May a registration that has already expired be confirmed?** `--answer confirm` does so, and the
  device is familiar from then on, but `confirm N` rejects the same one as timed out. The
  alternative is to reject both, and then an export's expired rows would lose their numbers.

## Rules that must always hold
1. An old registration never overwrites a newer one. It's refused, and changes nothing.
2. An unfamiliar device never gets my calls until its challenge has been confirmed.
3. No challenge is lost. Each ends as confirmed or rejected, and stays that way.
4. A call rings all of my unexpired bindings and no others: the highest weight first, and of equal
   weights the most recent.
5. After a restart, the store is as the last acknowledged write left it.

## Other rules
- A device is familiar to one person once a challenge for that person and device has been
  confirmed, and stays so, even after `expire`. Registering it for someone else is challenged.
- Each registration from an unfamiliar device gets its own challenge. Its sequence number counts
  for nothing until it's confirmed, so a stranger can't lock the real device out.
- Confirming a challenge whose sequence number has become stale rejects it.
- Answering a challenge that has ended changes nothing, and succeeds if it ended that way.
- A challenge's timing out is saved by the next `challenges`, plain `expire`, or answer to it.
  Ended challenges are kept for good.
- "Most recent" is the order of taking effect, so a challenged registration counts from its
  confirmation, and a batch's row from its replay.
- A binding is expired from the moment of its expiry time. `--ttl` counts from the start of the
  current second, and the time has to be in the years 0 to 9999.
- A registration that has already expired, as with `--ttl 0s`, still replaces an older binding.
  That's how a handset signs off. `--answer confirm` accepts one from an unfamiliar device too.
- Names and addresses are compared exactly, so Ann isn't ann. They can't be empty, have a control
  character, or begin or end with a space of any kind. One that's already saved with a no-break or
  other Unicode space at its edge can be looked up, exported and expired, but not registered again.
- A sequence number is 0 or more.
- A store whose log has lost a write or one of its two files is refused by every command and left as
  it is, even if that file was the spare one. Empty log files with no bindings.count are no store,
  because a crash in the very first write can leave them.
- A write is only acknowledged once it's counted in bindings.count. If that file is missing, the log
  is taken as it is, and the next command that may write makes the file again.
- One malformed row refuses a whole batch.
