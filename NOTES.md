# Notes

## Open questions for the owner
None.

## Rules that must always hold
1. A weight counts only if the session's own scale reported it as stable after the current tare, and it's recorded with that reading's number. So a delayed reading from before a new tare never counts, and a scale that has disconnected has to be paired and tared again.
2. Once a line that withdraws a reading, or moves the tray more than 0.002 g from it, has reached the server, no later RECORD takes that reading.
3. A scale serves one session at a time.
4. Nothing that one terminal sends ends another's session, whether it's accepted or refused.
5. A clerk who has been silent for 15 minutes holds no job and no scale.
6. Every confirmed weighing counts exactly once, toward its own job and goldsmith, so it's safe to repeat one. A job's loss is exactly what went out (its issue, top-ups and stones) less what came back (its parts and return).
7. Until its return, a job never has more back than went out. After it, no weighing is added.
8. If a return leaves the whole job with a loss or a gain over the tolerance, however its weight was split among trays, the job stays open until a supervisor signs it off, and nobody else can.
9. Once the server has confirmed a weight or a sign-off, it's never changed or lost, even in a power cut. A closed job never reopens.
10. If the server starts, every token that it was given can sign in.

## Other rules
### Sessions and jobs
- A terminal has one session at a time. A session has one scale, so to change to another, cancel it and open it again.
- A job's id is never used again. Names are case-sensitive, so `Ring-7` and `ring-7` are two jobs, and likewise for slips, goldsmiths and scales.
- An issue has to weigh more than zero. A return may weigh zero, which is a total loss. A scale may report a negative weight, but that can't be recorded.
- A weight that's finer than a milligram is refused, and never rounded.
- If a slip's RECORD is repeated and the first was saved, `ERR slip_used` comes ahead of `empty_tray` and `more_than_out`. Its reading is still checked first, and its session stays open until the clerk cancels it.
- The tolerance that counts is the one in force at the return, so changing it later neither closes nor reopens a job.
- A supervisor may sign off a job that they weighed, since a small workshop may have nobody else. Both names are recorded.
- A goldsmith's balance adds losses and gains together, so they can cancel out. A job that's signed off moves its whole loss from held to closed.

### Readings
- A refused line withdraws the latest reading even if it's an exact repeat, or is malformed and names an earlier tare. Confirming the current tare a second time changes nothing.
- Withdrawing a flicker also withdraws the stable reading before it.
- After a withdrawal the pairing and the tare stay, and numbers still have to rise above the last accepted one. So a scale whose numbers start again needs a new tare.
- The server has caught up with a scale at the first moment after a RECORD when it has no whole line left to run, and no reply left that it can't send. So a scale whose replies have backed up counts as behind, and so does one that sends faster than the server can answer for the whole two seconds.

### Saving
- If a weight can't be saved, the session stays open so that the clerk can try again. A tare is saved too, so it's refused while the disk is failing, and the earlier tare stays current.
- A bad reading that arrives during a save is too late to withdraw that weight, but if the save fails, the clerk needs a new reading to try again.

### Connections
- A scale has one connection. A second is refused until the first has closed or timed out.
- A client has 30 seconds to begin its LOGIN line, and 30 more to finish it. A supervisor who is silent for 15 minutes is signed out.
- A client that stops reading is dropped with no BYE once the network's buffers have been full for 30 seconds if it's a scale, or for a minute otherwise.
- In a list of tokens that's written as JSON, each token is judged after its escapes are read. White space in a token includes Unicode's, such as a no-break space.
