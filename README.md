# Bench metal weighing sessions
A TCP server that ties a jewelry workshop's scales to the issue and return of gold. It keeps a running account of what goes out and comes back on each job, works out the loss, and holds a job that lost or gained too much until a supervisor signs it off.

## Running it
Give each clerk, scale and supervisor a random token, and keep it for them. Each variable holds comma-separated `name:token` pairs, and no token may be used twice. A token has to have 16 to 256 bytes, with no white space and no colon. Otherwise the server exits with code 2 before it listens, and names the variable and that rule without showing any part of a token. The server doesn't limit guesses from a private network, so never use one that could be guessed.

    stet build
    export CLERKS="ann:$(openssl rand -hex 16)"
    export SCALES="left:$(openssl rand -hex 16)"
    export SUPERVISORS="sue:$(openssl rand -hex 16)"
    tmp/main --listen 127.0.0.1:9000 --tolerance 0.050 --data data

The tolerance is the most that a job may lose or gain without a sign-off, in grams. After the first start, set `DATA_THERE=1`, or a wrong or missing folder starts an empty ledger. Once this version has recorded a slip, an earlier one won't start on that data. The same goes for a return, and a version from before gains were held. To withdraw a token, restart the server without it. The protocol isn't encrypted, so keep it on a network that you trust, or behind a TLS tunnel.

## A job
Each client has its own connection. `>` is a line that it sends, and `<` is one that it gets.

    ann  > LOGIN clerk TOKEN
    ann  < OK ann
    left > LOGIN scale TOKEN
    left < OK left
    ann  > OPEN ring-7 issue gil
    ann  < OK
    ann  > PAIR left
    ann  < OK
    ann  > TARE
    ann  < OK 1
    left < TARE 1
    left > TARED 1
    left < OK
    ann  < EVENT TARED 1
    left > READING 1 1 12.500 stable
    left < OK
    ann  < EVENT READING 1 1 12.500 stable
    ann  > RECORD 12.500
    ann  < OK job=ring-7 status=issued goldsmith=gil issued=12.500
    left < STOP

Later the piece and its scraps come back, and are weighed together.

    ann  > OPEN ring-7 return
    ann  < OK
    ann  > PAIR left
    ann  < OK
    ann  > TARE
    ann  < OK 2
    left < TARE 2
    left > TARED 2
    left < OK
    ann  < EVENT TARED 2
    left > READING 1 2 12.500 stable
    left < ERR stale_tare
    left > READING 2 1 12.380 stable
    left < OK
    ann  < EVENT READING 2 1 12.380 stable
    ann  > RECORD 12.380
    ann  < OK job=ring-7 status=held goldsmith=gil issued=12.500 returned=12.380 loss=0.120 tolerance=0.050
    left < STOP
    sue  > LOGIN supervisor TOKEN
    sue  < OK sue
    sue  > SIGNOFF ring-7
    sue  < OK job=ring-7 status=closed goldsmith=gil issued=12.500 returned=12.380 loss=0.120 tolerance=0.050 signed_by=sue

## Flickers
A milligram scale flickers whenever someone walks past. So when the latest reading is settling, RECORD falls back on the session's last stable reading, so long as every reading accepted since then is within 0.002 g of it, either way. Exactly 0.002 g is allowed, and so is any number of flickers.

    left > READING 1 2 12.500 stable
    left > READING 1 3 12.501 settling
    ann  > RECORD 12.501
    ann  < ERR weight_differs
    ann  > RECORD 12.500
    ann  < OK job=ring status=issued goldsmith=gil issued=12.500

The clerk names the stable weight. It's recorded with the stable reading's number and the time of the RECORD, and it's what `empty_tray`, `more_than_out` and the tolerance are judged on, in every kind of session. A new stable reading always replaces the one before it, however close they are.

While the scale is settling, RECORD gets `ERR settling` if there has been no stable reading since the tare, or if a reading has since strayed further or been withdrawn. That lasts until there's a new stable one, even if the weight drifts back.

## Lines ahead of a RECORD
Every whole line from the session's scale that reached the server before a RECORD counts before that RECORD, and so does the scale's disconnection. Later lines may count too, until the save begins. RECORD waits up to two seconds for the server to get through them, and holds up no other session. A scale that's quiet, has half sent a line, or streams 100 readings a second and reads its replies causes no wait that a clerk would notice.

If the server is still behind after that, RECORD gets `ERR scale_behind`. Nothing is saved, and the session stays open so that the clerk can try again. Only `no_session` and `not_paired` come ahead of that refusal.

## Slips
Between its issue and its return, a job can take up to 100 more weighings. Each is paired, tared and recorded in the same way, under the name on its tray's paper slip, which that job can use only once.

| Session | Weighs | Adds to |
|-|-|-|
| `OPEN job topup slip` | More gold for the job's goldsmith | `issued` |
| `OPEN job stones slip` | Stones and findings, which have to come back, set or loose | `stones` |
| `OPEN job part slip` | Anything that comes back before the return | `returned` |

`issued` plus `stones` less `returned` is `out` before the return, and `loss` after it. The tolerance applies once, at the return, to the whole job. A job stays `issued` until then, even if nothing is left out. Its line has `stones` only if there are some, `returned` once anything is back, and `out` only while it's `issued` and has a slip.

    job=ring status=issued goldsmith=gil issued=15.000 stones=0.600 returned=3.000 out=12.600

A slip's OPEN gives the first that applies of `session_open`, `unknown_job`, `already_returned`, `slip_used`, `job_full` and `job_busy`. Its RECORD refuses zero with `empty_tray`, and a part that's heavier than what's out with `more_than_out`. Both leave the session open.

## The protocol
A line has at most 512 bytes, and ends in LF or CR LF. Each gets one reply, in order, which is `OK …` or `ERR reason` (src/refusal.stet lists the reasons). A listing is `OK n` and then n lines. A name has 1 to 64 letters, digits or any of `-_./`. A weight is in grams, to the milligram, up to 1,000,000, though a total may be more.

| Who | Sends | To |
|-|-|-|
| Anyone | `LOGIN clerk\|scale\|supervisor token` | Sign in. It has to be the first line |
| Anyone | `PING` | Stay connected |
| Clerk | `OPEN job issue goldsmith`, `OPEN job topup\|stones\|part slip`, `OPEN job return` | Open a session |
| Clerk | `PAIR scale` | Take a free scale |
| Clerk | `TARE` | Zero the scale, and discard its readings so far. The reply has the tare's number |
| Clerk | `RECORD grams` | Record the last stable reading, if it shows this weight and only flickers have followed it, and end the session |
| Clerk | `CANCEL` | End the session with nothing recorded |
| Scale | `TARED tare` | Confirm that it has zeroed |
| Scale | `READING tare number grams stable\|settling` | Report a reading, with the tare that it was taken after. Numbers have to rise within a tare |
| Supervisor | `SIGNOFF job` | Close a held job |
| Clerk, supervisor | `JOB job` | See a job, with who weighed its issue and its return, when, and from which reading |
| Clerk, supervisor | `JOBS issued\|held\|closed [after]` | List up to 100 jobs by id. For the next page, pass the last id |
| Clerk, supervisor | `LEDGER job` | List a job's weighings in the order that they were recorded, each as `kind=K slip=S grams=G scale=S tare=N reading=N clerk=C at=TIME`. The issue and the return have no `slip` |
| Clerk, supervisor | `BALANCE goldsmith` | Count a goldsmith's issued, held and closed jobs, and add up what's out or lost, as `goldsmith=G jobs_out=N out=G jobs_held=N held_loss=G jobs_closed=N closed_loss=G`. A gain is a negative loss |
| Clerk, supervisor | `SCALES` | List the connected scales |

The server also sends lines unasked, between replies.
- **A scale** gets `TARE tare` when it should zero and start streaming, and `STOP` when its session ends.
- **A clerk** gets `EVENT TARED tare`, `EVENT READING …`, `EVENT WITHDRAWN tare` and `EVENT DISCONNECTED scale`. A terminal that falls behind skips to the latest reading, or to its withdrawal. It should stop showing a reading on WITHDRAWN or DISCONNECTED, and when its own PAIR, TARE, RECORD or CANCEL gets OK.
- **Anyone** may get `BYE idle`, `BYE too_long`, `BYE full` or `BYE shutdown` as the server closes the connection. It also closes it after a refused sign-in or an unknown command.

Any line from a session's scale that's refused withdraws its latest reading, and RECORD gets `ERR no_reading` until another is accepted. The one exception is a delayed line, which is a well-formed READING or TARED whose tare is at least 1 and below the current one. That gets `ERR stale_tare`, and changes nothing.

If a scale disconnects, or is silent for 30 seconds, its session stays open but has to be paired and tared again. If a clerk disconnects, or sends no whole line for 15 minutes, the session ends and its scale is free. Nothing that the scale does extends that time. A restart ends all sessions and keeps all jobs. After `ERR maybe_saved`, or no reply, it's safe to repeat a weighing or a sign-off, since it's refused if the first was saved. Repeat a slip under the same name, and that refusal is `ERR slip_used`.

## Limits
- A line that's still on its way to the server, or has only partly arrived, can't count. It won't stop a RECORD, even if the scale sent it first.
- A reading doesn't expire, since some scales report only changes. The last stable one can be recorded however old it is, even through flickers, for as long as its scale counts as connected, which may be 30 seconds after it has lost power.
- A terminal that falls behind may be shown a flicker without the stable reading before it, or miss a reading that strayed. RECORD still goes by every reading that has reached the server.
- BALANCE reads every job that its goldsmith has had, and other clients wait meanwhile. That took about 45 ms for 110,000 jobs without slips.
- One signed-in client can take every free connection. Newcomers then get `BYE full`, though those who are already signed in carry on.

## What's proved
The proofs cover what the server decides, from a line that has been parsed to the change that's handed to the store. Reading lines, sending replies and writing to the disk are only tested. So where a weight, a slip or a sign-off is said to be possible, that means that the rules let it through to be saved.

The rules on weights apply once the server has caught up with the scale, and count the lines that it has run by then. It's only tested that those include every whole line that reached it before the RECORD.

**Weights**
- A scale's confirmation is accepted exactly when it names its session's current tare. Its reading is accepted exactly when it's marked with that tare, comes after the confirmation, and is numbered higher than the last. Neither reaches any other session. One that's refused changes nothing, except that it may withdraw a reading.
- A weight can be taken exactly when it's the last stable reading accepted since the tare, every reading accepted after it is within 0.002 g of it, and there has been no withdrawal since. That holds for any number of flickers. A session that has been opened and tared on a free scale can always get a weight.
- A weight that's taken is one that the scale reported as stable, with that number, and every later reading was either delayed from an earlier tare, or under that tare and no more than 0.002 g away. For readings that are refused, this relies on the withdrawal below.
- A scale's line withdraws its session's reading exactly when it's refused and isn't a delayed one. No weight can then be taken until a newer stable reading is accepted, whatever flickers follow. The pairing, the tare and all other sessions stay as they were.
- A new tare discards the reading, and one that's marked with another tare or comes from another scale can't take its place. A tare becomes current only after the store has accepted its number. That no number comes twice, even after a crash, is only tested.
- A disconnection discards the pairing, and the scale then gives no reading until it's paired and tared again. Noticing the disconnection is only tested.
- Only RECORD saves a weight, and it saves the one that can be taken from its session's own scale. It's saved for the job and the goldsmith or slip that OPEN named, with the reading's number, the signed-in clerk's name and the time. A return is saved with the tolerance that the server was started with.

**Scales**
- No two sessions ever have the same scale. An unpaired session can have any free one, and closing a session, as CANCEL does, frees its scale.
- A job has one session at a time. No terminal's command, accepted or refused, ends another terminal's session or disconnects its scale. This doesn't cover a command that crashes partway.

**Jobs**
- Each weight that's saved counts exactly once toward what its job has out or has lost, and changes no other job. An issue, a top-up or stones add to that, and a part or the return takes from it.
- A slip is allowed exactly when its job is still `issued`, has fewer than 100 slips and none of that name, and the slip weighs more than zero. A part also has to weigh no more than what's out. So no job has a slip twice, or has more back before its return than went out. Until the return, a repeat that reaches the store is refused as `slip_used`, whatever it weighs.
- The loss is exactly what went out less what came back, over all of the job's trays.
- No job closes before its return. It closes then if its loss or gain is within the tolerance saved with the return, and is otherwise held until it's signed off. The one exception is a gain that was recorded before this server held gains, which stays closed.
- Any held job can be signed off, and no other. No change to the saved data reopens a closed job, or closes a held one without a sign-off.
- A sign-off is saved only by a supervisor's SIGNOFF, for the job that it names and in that supervisor's name. A client gets a role only with a token from that role's list. Filling each list from the right variable is only tested.
- RECORD and SIGNOFF succeed only after the store has accepted their change.
- No change to the saved data alters, reorders or removes a recorded weight or sign-off, adds a weight after the return, or lowers the count of tares. These are also checked on every change.
- A goldsmith's balance counts each of their jobs once, under its status, with exactly what it has out or has lost, and counts nobody else's. It's refused exactly when they have no jobs.

The proofs assume that the store, the check of a token and the other libraries work as their authors say. The server also has to trust a scale to mark each reading with the right tare, and to say truly whether it's stable.

## What's only tested
- **Lines:** parsing them, sending `OK` or `ERR` to match what was decided, the wording of replies, events and listings, and the TARE and STOP that a scale is sent.
- **Totals and listings:** the separate `issued`, `stones` and `returned` in a job's line, the figures in BALANCE's reply, that LEDGER shows every weighing in order, and that JOBS lists every job with that status.
- **Refusals:** which one comes first when several apply to an OPEN or a RECORD.
- **Lines ahead of a RECORD:** that they and a disconnection count first, that RECORD waits two seconds at most, and that a scale that keeps up doesn't cause `ERR scale_behind`.
- **Connections:** timeouts, a full server, a client that stops reading, and that a lost one ends its session or its pairing.
- **Going through:** that a good OPEN or TARE is accepted, and that a working store takes a good weight or sign-off.
- **The disk:** that a confirmed tare, issue, slip, return or sign-off survives crashes, power cuts and disk faults, and that an unconfirmed one is saved whole or not at all.
- **Old data:** that jobs saved before gains were held, or before there were slips, are read with the status that they had, and that one that's still out takes slips.
- **Tokens:** that one that breaks the rule stops the server, that any other can sign in, that a wrong, shared or withdrawn one is refused, and that none is logged, saved or sent back.
- **The time of a sign-off.**

The tests also race clients against each other, and compare the whole server with a plain model through power cuts and changes of tolerance. Nothing tests `ERR try_later`, which only a public address can get.
