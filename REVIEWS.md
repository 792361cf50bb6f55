# Reviews

## 2027-01-06, at c1a878d
**No bug found.** The gaps below were all seen in the built server.

### What was tried
- **Flickers:** the ticket's six cases, negative readings, and 17 garbled, repeated or stale lines after a flicker.
- **Edges:** odd spellings of weights, names and tokens, lines of 512 and 513 bytes, a job's 101st slip, and a loss that equals the tolerance.
- **Connections:** strangers, wrong roles, a second connection for one scale, half-closed sockets, split lines, and the 30-second timeouts. The 15-minute ones weren't tried.
- **Restarts:** 12 benches racing for the same jobs and slips, through ten kills and shutdowns. All 12,466 confirmed weighings were there once, no tare's number came twice, and every status, loss and balance matched a separate count.
- **The disk:** failing writes, a journal that's cut short, corrupted, removed or replaced, a linked folder, two servers on one folder, and both old ledgers.
- **Size:** with 110,000 jobs, a restart took 0.3 s, listing them all 0.2 s, and BALANCE 42 ms.

### For the owner to decide
The first three let RECORD take a stable weight after the tray has moved, which NOTES.md's rule 13 forbids if it's read strictly. They aren't counted as bugs, since the weight was truly stable, the clerk named it, and the server had accepted no reading against it.

1. **RECORD can overtake a reading that was sent before it.** After `12.500 stable`, the scale sends `12.501 settling` and `20.000 settling` in one packet, and the clerk then sends `RECORD 12.500`. It got `OK` ten times out of ten, and never when it came 0.2 ms later. The window can be much wider:
   - With the server paused (SIGSTOP), a RECORD got `OK` though the 20.000 had arrived, behind two flickers, a second before it.
   - A scale with a small receive buffer left about 89,000 replies unread, and the server stopped reading from it. It sent `20.000 stable`, and ten seconds later `RECORD 12.500` got `OK`.

   Should RECORD wait for, or be refused by, a scale's unread lines? README.md's Limits says "RECORD still goes by every reading".
2. **A reading with a wrong tare number withdraws nothing, even if it isn't an earlier tare's.** After `12.500 stable`, `READING 0 3 20 stable` and `READING 999999 3 20 stable` each get `ERR stale_tare`, the clerk gets no event, and `RECORD 12.500` gets `OK`. A scale that has restarted behind a serial bridge could send that. Should a tare that was never requested withdraw the reading?
3. **A silent scale's weight can still be recorded.** RECORD got `OK` 28 seconds after the scale's last line. Half a line, sent after 25 silent seconds, kept a scale paired for 55.
4. **A ledger that's tampered with can lose confirmed weights, and the server still starts,** even with `DATA_THERE=1`. Both cases come from the store's library.
   - With the server running, rename the data folder and put a copy in its place. RECORD gets `OK`, but the weight goes to the renamed folder, and is missing after a restart. There's no warning.
   - Record 20 jobs, kill the server, and cut the journal to half its contents. It starts with 2 jobs, and logs only that it removed some 60 bytes of an incomplete line. After a clean shutdown, the same cut is refused with exit code 4.
5. **BALANCE can hide a held loss.** A 5 g loss and a 5 g gain, both held, show as `jobs_held=2 held_loss=0.000`.
6. **One person can weigh a job and sign off its loss,** given both tokens.
7. **A wrong weight is final.** An empty tray that's recorded as the return is a total loss, which can be signed off but never weighed again.
8. **A dead terminal keeps its job and its scale** until its 15 minutes are up. Others get `ERR job_busy` and `ERR scale_busy`, and a supervisor can't free them. Yet a clerk who leaves a line half sent is dropped after 30 seconds, which README.md doesn't say.
9. **One signed-in client can shut out everyone who comes later.** With 128 files allowed, a clerk opened 80 connections, and a supervisor then got `BYE full`. Nor are guesses at a token slowed: 2,000 took 0.3 s on loopback.

NOTES.md's open question, on a withdrawn flicker, behaves as it says.

### What's called proved
A scratch copy with all four of these slips still passed `stet prove`. Each of these jobs has tests, and README.md should call it only tested.
- An out-of-order reading is refused as `stale_tare`, so it withdraws nothing, and a weight can be taken after the tray has moved.
- CLERKS and SUPERVISORS are swapped as they're read, so a clerk's token can sign off a loss.
- Every refusal is sent as `OK`.
- `JOBS held` lists nothing.

README.md also calls it proved that the scale "has sent" nothing further away since a weight. That holds only for the readings that the server has read (item 1).

## 2027-01-06, a second review, at c622522
**One bug found,** and it's a small one. No weight was lost, changed or counted twice. All of this was seen in the built server.

### Bug: a silent clerk keeps its job for up to 30 minutes if its scale disconnects
**Input.** A clerk sends `OPEN j issue gil` and `PAIR left`, and then nothing more, though it stays connected. The scale sends `PING` every 5 seconds, and then closes its connection, as one might that switches itself off at an empty bench.

**The right answer.** The clerk gets `BYE idle` 15 minutes after its PAIR, and another clerk can then open the job. README.md says that if a clerk "is silent for 15 minutes, the session ends".

**What it did.** The clerk got `EVENT DISCONNECTED`, and stayed signed in for 15 minutes after that. Meanwhile a second clerk's `OPEN j issue gil` got `ERR job_busy`, and nobody else can end that session.

| The scale closed after | The clerk got `BYE idle` after |
|-|-|
| It stayed connected | 15 min, which is right |
| 2 min | 17 min |
| 10 min | 25 min |
| 14 min 30 s | 29 min 30 s |

### What else was tried
- **Timeouts, in real time:** an idle supervisor, a clerk with no session, a silent clerk whose scale streams, and one that never reads were all dropped by their 15 minutes. One that pinged could record after 15 minutes of flickers. New tares and new sessions didn't keep a silent scale connected.
- **Slow and failing syncs:** a 45-second save, a shutdown or a lost terminal during a save, and two sign-offs behind a sync that fails.
- **Journal rewrites and takeovers:** 24 benches filled jobs to 100 slips through nine kills (two during a rewrite), three takeovers by `STET_TAKE_OVER`, and runs of failed syncs. All 286,135 confirmed weighings were there once, no tare's number came twice, and BALANCE matched a separate count.
- **Going back:** the builds from before gains were held and before slips, taking turns with today's on one folder. Each started or refused as README.md says.
- **Overload:** thousands of pipelined BALANCE, LEDGER and JOBS lines over 3,000 full jobs delayed a scale by at most 25 ms. With 128 files allowed, 110 strangers didn't shut out a supervisor. With 32 MB of memory, saves got `ERR not_saved` after about 118,000 jobs, and all of those survived a kill.
- **Input:** 21 odd lists of tokens, exponents and weights near 2^64, lines that ran together, and a SIGNOFF that's cut off before its line ends.

`ERR try_later` is still untried, since it needs a public address.

### For the owner to decide
These are besides the nine above.

1. **After `ERR maybe_saved`, the ledger can lack a weight that appears after a restart.** With the disk's syncs, truncations and later writes all failing, a part's RECORD got `ERR maybe_saved`. LEDGER didn't list it, and a second RECORD got `ERR not_saved`. After a kill and a restart, the part was there. Repeating it under the same slip is safe, and gets `ERR slip_used`. But a clerk who trusts that LEDGER, and hands the tray back or uses a new slip, leaves the account wrong. Should README.md warn of that?
2. **A reading that runs into the line before it withdraws nothing.** After `12.500 stable`, a scale's `TARED 1READING 1 2 20 stable` or `PING READING 1 2 20 stable` gets `ERR malformed`, and `RECORD 12.500` gets `OK`. One lost line ending would give the first. NOTES.md allows it, since the line isn't a READING. Should any malformed line from a scale withdraw its reading?
3. **The server starts with tokens that can never sign in, and gives no warning.** That happens with a token that has a space in it, or a clerk's of over 500 bytes. With a space or a semicolon in place of the comma, as in `ann:TOKEN;bob:TOKEN`, ann's token gets `ERR bad_token`.
4. **A scale gets no `STOP` if its session ends before any tare,** though README.md says that it gets one "when its session ends". It was never told to start, so this matters only to a scale that waits for one.
