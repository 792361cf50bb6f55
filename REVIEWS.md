# Reviews

## 2027-01-06, at c1a878d
**No bug found.** The gaps below were all seen in the built server.

### What was tried
- **Flickers:** the ticket's six cases, negative readings, and 17 garbled, repeated or stale lines after a flicker.
- **Edges:** odd spellings of weights, names and tokens, lines of 512 and 513 bytes, a job's 101st slip, and a loss that equals the tolerance.
- **Connections:** strangers, wrong roles, a second connection for one scale, half-closed sockets, split lines, and the 30-second timeouts. The 15-minute ones weren't tried.
- **Restarts:** 12 benches racing for the same jobs and slips, through ten kills and shutdowns. All 12,466 confirmed weighings were there once, no tare's number came twice, and every status, loss and balance matched a separate count.
- **The disk:** failing writes, a journal that's cut short, corrupted, removed or replaced, a linked folder, two servers on one folder, and both old ledgers.
- **Size:** with 110,000 jobs, a restart took 0.3 s, listing them all 0.2 s, and BALANCE 42 ms.

### For the owner to decide
The first three let RECORD take a stable weight after the tray has moved, which NOTES.md's rule 13 forbids if it's read strictly. They aren't counted as bugs, since the weight was truly stable, the clerk named it, and the server had accepted no reading against it.

1. **RECORD can overtake a reading that was sent before it.** After `12.500 stable`, the scale sends `12.501 settling` and `20.000 settling` in one packet, and the clerk then sends `RECORD 12.500`. It got `OK` ten times out of ten, and never when it came 0.2 ms later. The window can be much wider:
   - With the server paused (SIGSTOP), a RECORD got `OK` though the 20.000 had arrived, behind two flickers, a second before it.
   - A scale with a small receive buffer left about 89,000 replies unread, and the server stopped reading from it. It sent `20.000 stable`, and ten seconds later `RECORD 12.500` got `OK`.

   Should RECORD wait for, or be refused by, a scale's unread lines? README.md's Limits says "RECORD still goes by every reading".
2. **A reading with a wrong tare number withdraws nothing, even if it isn't an earlier tare's.** After `12.500 stable`, `READING 0 3 20 stable` and `READING 999999 3 20 stable` each get `ERR stale_tare`, the clerk gets no event, and `RECORD 12.500` gets `OK`. A scale that has restarted behind a serial bridge could send that. Should a tare that was never requested withdraw the reading?
3. **A silent scale's weight can still be recorded.** RECORD got `OK` 28 seconds after the scale's last line. Half a line, sent after 25 silent seconds, kept a scale paired for 55.
4. **A ledger that's tampered with can lose confirmed weights, and the server still starts,** even with `DATA_THERE=1`. Both cases come from the store's library.
   - With the server running, rename the data folder and put a copy in its place. RECORD gets `OK`, but the weight goes to the renamed folder, and is missing after a restart. There's no warning.
   - Record 20 jobs, kill the server, and cut the journal to half its contents. It starts with 2 jobs, and logs only that it removed some 60 bytes of an incomplete line. After a clean shutdown, the same cut is refused with exit code 4.
5. **BALANCE can hide a held loss.** A 5 g loss and a 5 g gain, both held, show as `jobs_held=2 held_loss=0.000`.
6. **One person can weigh a job and sign off its loss,** given both tokens.
7. **A wrong weight is final.** An empty tray that's recorded as the return is a total loss, which can be signed off but never weighed again.
8. **A dead terminal keeps its job and its scale** until its 15 minutes are up. Others get `ERR job_busy` and `ERR scale_busy`, and a supervisor can't free them. Yet a clerk who leaves a line half sent is dropped after 30 seconds, which README.md doesn't say.
9. **One signed-in client can shut out everyone who comes later.** With 128 files allowed, a clerk opened 80 connections, and a supervisor then got `BYE full`. Nor are guesses at a token slowed: 2,000 took 0.3 s on loopback.

NOTES.md's open question, on a withdrawn flicker, behaves as it says.

### What's called proved
A scratch copy with all four of these slips still passed `stet prove`. Each of these jobs has tests, and README.md should call it only tested.
- An out-of-order reading is refused as `stale_tare`, so it withdraws nothing, and a weight can be taken after the tray has moved.
- CLERKS and SUPERVISORS are swapped as they're read, so a clerk's token can sign off a loss.
- Every refusal is sent as `OK`.
- `JOBS held` lists nothing.

README.md also calls it proved that the scale "has sent" nothing further away since a weight. That holds only for the readings that the server has read (item 1).
