# Notes

## Open questions for the owner
None.

## Rules that must always hold
1. A weight counts only if it's stable, comes from the session's own scale, and was taken after the current tare. A delayed reading from before a new tare never counts.
2. A scale serves one session at a time.
3. A job's loss is exactly what went out (its issue, top-ups and stones) less what came back (its parts and return).
4. If a new return leaves the whole job with a loss or a gain over the tolerance, however its weight was split among trays, the job stays open until a supervisor signs it off, and nobody else can. So does a loss that's already held.
5. Once the server has confirmed a weight or a sign-off, it's never changed or lost, even in a power cut.
6. A scale that has disconnected has to be paired and tared again before any weight from it counts.
7. A withdrawn reading is never recorded.
8. A closed job never reopens.
9. Nothing that one terminal sends ends another's session, whether it's accepted or refused.
10. Every confirmed weighing counts exactly once, toward its own job and goldsmith. A job records each slip once, so it's safe to repeat a weighing.
11. Until its return, a job never has more back than went out. After it, no weighing is added.
12. A recorded weight is one that the scale itself reported as stable, with that reading's number.
13. Once the tray has moved more than 0.002 g from a stable reading, that reading is never recorded.
14. Once a line that moves the tray more than 0.002 g, or withdraws its reading, has reached the server, no later RECORD takes the stable reading from before it.
15. A clerk who has been silent for 15 minutes holds no job and no scale.
16. If the server starts, every token that it was given can sign in.

## Other rules
- A terminal has one session at a time, and so does a job. A session has one scale, so to change to another, cancel it and open it again.
- A job has one issue, up to 100 slips and one return, and its id is never used again. Names are case-sensitive, so `Ring-7` and `ring-7` are two jobs, and likewise for slips and goldsmiths.
- An issue or a slip has to weigh more than zero. A return may weigh zero, which is a total loss. A scale may report a negative weight, but that can't be recorded.
- A part is limited by all that's still out, gold and stones together. The return has no such limit, and any excess is a gain.
- If a slip's RECORD is repeated and the first was saved, it gets `ERR slip_used`, ahead of `empty_tray` and `more_than_out`. Its reading is still checked first, and its session stays open until the clerk cancels it.
- A goldsmith's balance adds losses and gains together, so they can cancel out. A job that's signed off moves its whole loss from held to closed.
- A weight that's finer than a milligram is refused, and never rounded.
- The tolerance is one weight in grams, the same for every job. A loss or a gain that equals it needs no sign-off. The tolerance that counts is the one in force at the return, so changing it later neither closes nor reopens a job.
- A job that was returned before gains were held keeps its status, so an old gain stays closed.
- A supervisor may sign off a job that they weighed, since a small workshop may have nobody else. Both names are recorded.
- A recorded weight is final. That's why the clerk has to confirm the weight in order to record it.
- While the latest reading is settling, RECORD falls back on the last stable one since the tare, if every reading accepted since is within 0.002 g of that one, either way. The clerk names the stable weight, and it's the one that's judged and recorded.
- A refused line withdraws the latest reading, stable or settling, even if it's an exact repeat, or is malformed and names an earlier tare. Confirming the current tare a second time changes nothing.
- Any withdrawal ends the fallback, even if what's withdrawn is only a flicker. Settling readings after it get `ERR settling` from RECORD, however close they are, until there's a new stable one.
- After a withdrawal the pairing and the tare stay, and numbers still have to rise above the last accepted one. So a scale whose numbers start again needs a new tare.
- The server has caught up with a scale at the first moment after a RECORD when it has no whole line left to run, and no reply left that it can't send. So a scale whose replies have backed up counts as behind, and so does one that sends faster than the server can answer for the whole two seconds.
- RECORD takes its reading once the server has caught up, and before the save begins. A bad reading that arrives during the save is too late to withdraw that weight, but if the save fails, the clerk needs a new reading to try again.
- A reading doesn't expire, since some scales report only changes. While its scale stays connected, the latest one, or the stable one that RECORD falls back on, can be recorded however old it is, and the weighing has the time of the RECORD.
- The rule on tokens also applies to a list that's written as a JSON object, after its escapes are read. White space includes Unicode's, such as a no-break space.
- A scale has one connection. A second is refused until the first has closed or timed out.
- A client has 30 seconds to begin its LOGIN line, and 30 more to finish it. A supervisor who is silent for 15 minutes is signed out.
- A client that stops reading is dropped with no BYE once the network's buffers have been full for 30 seconds if it's a scale, or for a minute otherwise.
- If a weight can't be saved, the session stays open so that the clerk can try again. A tare is saved too, so it's refused while the disk is failing, and the earlier tare stays current.
