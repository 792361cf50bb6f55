# Notes

## Open questions for the owner
- **Is the tolerance a weight or a share of what was issued?** The spec doesn't say. It's one weight in grams, the same for every job.
- **Should a job be held if more comes back than was issued?** The spec only holds losses, so such a job closes, and shows a negative loss. Solder and stones can explain a gain, but so can base metal.
- **May a supervisor sign off a job that they weighed as a clerk?** Nothing stops one person from being given both tokens. The job records both names.
- **How is a wrong weight corrected?** The spec has no corrections, so a recorded weight is final. That's why the clerk has to confirm the weight in order to record it.

## Rules that must always hold
1. A weight counts only if it's stable, comes from the session's own scale, and was taken after the current tare. A delayed reading from before a new tare never counts.
2. A scale serves one session at a time.
3. A job's loss is exactly what was issued less what came back.
4. A job that lost more than the tolerance stays open until a supervisor signs it off, and nobody else can.
5. Once the server has confirmed a weight or a sign-off, it's never changed or lost, even in a power cut.
6. A scale that has disconnected has to be paired and tared again before any weight from it counts.
