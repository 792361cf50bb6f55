# Notes

## Open questions for the owner
- **Is the tolerance a weight or a share of what was issued?** The spec doesn't say. It's one weight in grams, the same for every job.
- **Should a job be held if more comes back than was issued?** The spec only holds losses, so such a job closes, and shows a negative loss, even if 500 g comes back for 12.5 g. Solder and stones can explain a gain, but so can base metal, or a tare without the tray. It could be held as a loss is.
- **May a supervisor sign off a job that they weighed as a clerk?** Nothing stops one person from being given both tokens. The job records both names.
- **How is a wrong weight corrected?** The spec has no corrections, so a recorded weight is final. That's why the clerk has to confirm the weight in order to record it.
- **Should a reading that the server refuses cancel the stable one before it?** It doesn't. If a scale shows 12.500 stable and then reports an overload, a weight finer than a milligram, or a number that has started again, 12.500 can still be recorded, and the clerk isn't told. That meets the spec, but may no longer be what's on the tray. Cancelling it would make the clerk wait for the next good reading.
- **Should a reading expire?** It doesn't. It can be recorded for as long as its scale sends PING, and for up to 30 seconds after the scale has lost power, even while the scale is trying to sign in again. A limit of a few seconds would need every scale to repeat a weight that hasn't changed.
- **Should the server refuse to start with a short token?** It only logs a warning, and guesses from a private network aren't limited, so a supervisor's four-digit PIN can be found in a second. Requiring 16 bytes would stop that, and would shut out any scale that can't hold so long a token.

## Rules that must always hold
1. A weight counts only if it's stable, comes from the session's own scale, and was taken after the current tare. A delayed reading from before a new tare never counts.
2. A scale serves one session at a time.
3. A job's loss is exactly what was issued less what came back.
4. A job that lost more than the tolerance stays open until a supervisor signs it off, and nobody else can.
5. Once the server has confirmed a weight or a sign-off, it's never changed or lost, even in a power cut.
6. A scale that has disconnected has to be paired and tared again before any weight from it counts.

## Other rules
- A terminal has one session at a time, and so does a job. A session has one scale, so to change to another, cancel it and open it again.
- A job has one issue and one return, and its id is never used again. Names are case-sensitive, so `Ring-7` and `ring-7` are two jobs.
- An issue has to weigh more than zero. A return may weigh zero, which is a total loss. A scale may report a negative weight, but that can't be recorded.
- A weight that's finer than a milligram is refused, and never rounded.
- A loss that equals the tolerance needs no sign-off. The tolerance that counts is the one in force at the return, so changing it later neither closes nor reopens a job.
- A refused reading changes nothing, so the reading before it is still the latest. Confirming the current tare a second time changes nothing either.
- A reading doesn't expire. While its scale stays connected, the latest one can be recorded however old it is, and the weighing has the time of the RECORD.
- A scale has one connection. A second is refused until the first has closed or timed out.
- A client has 30 seconds to begin its LOGIN line, and 30 more to finish it. A supervisor who is silent for 15 minutes is signed out.
- A client that stops reading is dropped with no BYE once the network's buffers have been full for 30 seconds if it's a scale, or for a minute otherwise.
- If a weight can't be saved, the session stays open so that the clerk can try again. A tare is saved too, so it's refused while the disk is failing, and the earlier tare stays current.
