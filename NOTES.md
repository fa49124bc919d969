# Notes

## Open questions
- **Who answers a challenge?** SPEC.md doesn't say, and names no passwords. An administrator does,
  either with the registration or later, by the challenge's number.
- **What ends a challenge that nobody answers?** It's rejected once its registration's expiry time
  has come, since there's then nothing left to confirm.
- **What about a handset that starts counting again after a reset?** Its registrations are stale
  until it passes its old number, even after its binding has expired. Otherwise an old batch could
  bring back an old address. For now, register such a handset under a new device name.

## Rules that must always hold
1. An old registration never overwrites a newer one. It's refused, and changes nothing.
2. An unfamiliar device never gets my calls until its challenge has been confirmed.
3. No challenge is lost. Each ends as confirmed or rejected, and stays that way.
4. A call rings all of my unexpired bindings and no others: the highest weight first, and of equal
   weights the most recent.
5. After a restart, the store is as the last acknowledged write left it.
