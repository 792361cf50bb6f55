# Notes

## Open questions for the owner
- **Is the tolerance a weight or a share of what was issued?** The spec doesn't say. It's one weight in grams, the same for every job.
- **Should a job be held if more comes back than was issued?** The spec only holds losses, so such a job closes, and shows a negative loss. Solder and stones can explain a gain, but so can base metal.
- **May a supervisor sign off a job that they weighed as a clerk?** Nothing stops one person from being given both tokens. The job records both names.
- **How is a wrong weight corrected?** The spec has no corrections, so a recorded weight is final. That's why the clerk has to confirm the weight in order to record it.

## Rules that must always hold
1. A weight counts only if it's stable, comes from the session's own scale, and was taken after the current tare. A delayed reading from before a new tare never counts.
2. A scale serves one session at a time.
3. A job's loss is exactly what was issued less what came back.
4. A job that lost more than the tolerance stays open until a supervisor signs it off, and nobody else can.
5. Once the server has confirmed a weight or a sign-off, it's never changed or lost, even in a power cut.
6. A scale that has disconnected has to be paired and tared again before any weight from it counts.

## Other rules
- A terminal has one session at a time, and so does a job. A session has one scale, so to change to another, cancel it and open it again.
- A job has one issue and one return, and its id is never used again. Names are case-sensitive, so `Ring-7` and `ring-7` are two jobs.
- An issue has to weigh more than zero. A return may weigh zero, which is a total loss. A scale may report a negative weight, but that can't be recorded.
- A weight that's finer than a milligram is refused, and never rounded.
- A loss that equals the tolerance needs no sign-off. The tolerance that counts is the one in force at the return, so changing it later neither closes nor reopens a job.
- A refused reading changes nothing, so the reading before it is still the latest. Confirming the current tare a second time changes nothing either.
- A reading doesn't expire. While its scale stays connected, the latest one can be recorded however old it is, and the weighing has the time of the RECORD.
- A scale has one connection. A second is refused until the first has closed or timed out.
- A client has 30 seconds to sign in, and a supervisor who is silent for 15 minutes is signed out.
- If a weight can't be saved, the session stays open so that the clerk can try again. A tare is saved too, so it's refused while the disk is failing, and the earlier tare stays current.
