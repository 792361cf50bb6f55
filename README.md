# Bench metal weighing sessions
A jewelry workshop weighs gold when it's issued to a goldsmith, and again when the piece and its scraps come back. This TCP server takes those weights straight from the scales and works out each job's loss. If a job has lost or gained too much, the server holds it until a supervisor signs it off.

Clerks, scales and supervisors each connect to it and send lines of text. For every weighing, a clerk opens a session, pairs it with a scale and asks for a tare, which zeroes the scale with the empty tray on it. The scale then streams readings, and the clerk records a stable one.

## Try it
Build the server and start it, with a clerk named ann, a scale named left and a supervisor named sue. These tokens are only for this example.

```bash
stet build
export CLERKS=ann:example-token-for-ann
export SCALES=left:example-token-for-left
export SUPERVISORS=sue:example-token-for-sue
tmp/main --listen 127.0.0.1:9000 --tolerance 0.050 --data "$(mktemp -d)"
```

It warns that it has no data yet and no backup, which doesn't matter here. Once it says that it's listening, run `bash` in a second terminal and paste in all of the next block. It plays the three clients, each on its own connection. The comment beside each step is the line that it prints.

```bash
ann=3 left=4 sue=5
exec 3<>/dev/tcp/127.0.0.1/9000 4<>/dev/tcp/127.0.0.1/9000 5<>/dev/tcp/127.0.0.1/9000
hear() { read -r line <&"$1"; echo "$line"; }
say() { echo "$2" >&"$1"; hear "$1"; }

say  $ann  'LOGIN clerk example-token-for-ann'       # OK ann
say  $left 'LOGIN scale example-token-for-left'      # OK left
say  $sue  'LOGIN supervisor example-token-for-sue'  # OK sue

# Ann issues 12.500 g to Gil, the goldsmith.
say  $ann  'OPEN ring issue gil'        # OK
say  $ann  'PAIR left'                  # OK
say  $ann  'TARE'                       # OK 1
hear $left                              # TARE 1
say  $left 'TARED 1'                    # OK
hear $ann                               # EVENT TARED 1
say  $left 'READING 1 1 12.500 stable'  # OK
hear $ann                               # EVENT READING 1 1 12.500 stable
say  $ann  'RECORD 12.500'              # OK job=ring status=issued goldsmith=gil issued=12.500
hear $left                              # STOP

# The piece and its scraps come back 0.120 g short, so the job is held.
say  $ann  'OPEN ring return'           # OK
say  $ann  'PAIR left'                  # OK
say  $ann  'TARE'                       # OK 2
hear $left                              # TARE 2
say  $left 'TARED 2'                    # OK
hear $ann                               # EVENT TARED 2
say  $left 'READING 2 1 12.380 stable'  # OK
hear $ann                               # EVENT READING 2 1 12.380 stable
say  $ann  'RECORD 12.380'              # OK job=ring status=held goldsmith=gil issued=12.500 returned=12.380 loss=0.120 tolerance=0.050
hear $left                              # STOP

# Sue signs it off.
say  $sue  'SIGNOFF ring'               # OK job=ring status=closed goldsmith=gil issued=12.500 returned=12.380 loss=0.120 tolerance=0.050 signed_by=sue
```

You can also type the lines by hand, with `nc 127.0.0.1 9000` in a terminal for each client. You then have 30 seconds to sign in, and the scale is dropped whenever it sends nothing for 30 seconds, so keep typing `PING` in its terminal. Ctrl-C stops the server.

## Running it in a workshop
`--tolerance` is the most that any job may lose or gain without a sign-off, in grams. `--data` names the folder that holds the jobs, which is `data` by default. After the first start, set `DATA_THERE=1`, or a wrong or missing folder starts an empty ledger. The protocol isn't encrypted, so keep it on a network that you trust, or behind a TLS tunnel.

Give each clerk, scale and supervisor a random token, such as `openssl rand -hex 16` prints. The server doesn't limit guesses from a private network, so never use one that could be guessed. To withdraw a token, restart the server without it.

- `CLERKS`, `SCALES` and `SUPERVISORS` each hold comma-separated `name:token` pairs, with no space after a comma and no comma at the end. A list may also be a JSON object from tokens to names, such as `{"example-token-for-ann": "ann"}`.
- A token has 16 to 256 bytes, with no white space and no colon, and none may be used twice.
- A name has 1 to 64 letters, digits or any of `-_./`.

If a list breaks these rules, the server exits with code 2 before it listens, and names the variable and the rule without showing any part of a token. The limits here apply even where that message gives looser ones.

## Commands
A line has at most 512 bytes, followed by LF or CR LF. Each gets one reply, in order, which is `OK …` or `ERR reason` (src/refusal.stet lists the reasons). A listing is `OK n` and then n lines. Jobs, goldsmiths and slips follow the rule for names above. A weight is in grams, to the milligram, up to 1,000,000, though a total may be more.

| Who | Sends | To |
|-|-|-|
| Anyone | `LOGIN clerk\|scale\|supervisor token` | Sign in. It has to be the first line |
| Anyone | `PING` | Stay connected |
| Clerk | `OPEN job issue goldsmith`, `OPEN job topup\|stones\|part slip`, `OPEN job return` | Open a session |
| Clerk | `PAIR scale` | Take a free scale |
| Clerk | `TARE` | Zero the scale, and discard its readings so far. The reply has the tare's number |
| Clerk | `RECORD grams` | Record the last stable reading, if it shows this weight and only flickers have followed it, and end the session |
| Clerk | `CANCEL` | End the session with nothing recorded |
| Scale | `TARED tare` | Confirm that it has zeroed |
| Scale | `READING tare number grams stable\|settling` | Report a reading, with the tare that it was taken after. Numbers have to rise within a tare |
| Supervisor | `SIGNOFF job` | Close a held job |
| Clerk, supervisor | `JOB job` | See a job, with who weighed its issue and its return, when, and from which reading |
| Clerk, supervisor | `JOBS issued\|held\|closed [after]` | List up to 100 jobs by id. For the next page, pass the last id |
| Clerk, supervisor | `LEDGER job` | List a job's weighings in the order that they were recorded, each as `kind=K slip=S grams=G scale=S tare=N reading=N clerk=C at=TIME`. The issue and the return have no `slip` |
| Clerk, supervisor | `BALANCE goldsmith` | Count a goldsmith's issued, held and closed jobs, and add up what's out or lost, as `goldsmith=G jobs_out=N out=G jobs_held=N held_loss=G jobs_closed=N closed_loss=G`. A gain is a negative loss |
| Clerk, supervisor | `SCALES` | List the connected scales |

A job has one session at a time, one issue and one return. It's `issued` until that return. It's then `closed` if its loss or gain is within the tolerance, and otherwise `held` until it's signed off.

The server also sends lines unasked, between replies.
- **A scale** gets `TARE tare` when it should zero and start streaming. It gets `STOP` when its session ends, but only if it had been sent a TARE.
- **A clerk** gets `EVENT TARED tare`, `EVENT READING …`, `EVENT WITHDRAWN tare` and `EVENT DISCONNECTED scale`. A terminal that falls behind skips to the latest reading, or to its withdrawal. It should stop showing a reading on WITHDRAWN or DISCONNECTED, and when its own PAIR, TARE, RECORD or CANCEL gets OK.
- **Anyone** may get `BYE idle`, `BYE too_long`, `BYE full` or `BYE shutdown` as the server closes the connection. It also closes it after a refused sign-in or an unknown command. A blank line is an unknown command.

### Slips
Between its issue and its return, a job can take up to 100 more weighings. Each is paired, tared and recorded in the same way, under the name on its tray's paper slip, which that job can use only once.

| Session | Weighs | Adds to |
|-|-|-|
| `OPEN job topup slip` | More gold for the job's goldsmith | `issued` |
| `OPEN job stones slip` | Stones and findings, which have to come back, set or loose | `stones` |
| `OPEN job part slip` | Anything that comes back before the return | `returned` |

`issued` plus `stones` less `returned` is `out` before the return, and `loss` after it. The tolerance applies once, at the return, to the whole job. A job stays `issued` until then, even if nothing is left out. Its line has `stones` only if there are some, `returned` once anything is back, and `out` only while it's `issued` and has a slip.

    job=ring status=issued goldsmith=gil issued=15.000 stones=0.600 returned=3.000 out=12.600

A slip's OPEN gives the first that applies of `session_open`, `unknown_job`, `already_returned`, `slip_used`, `job_full` and `job_busy`. Its RECORD refuses zero with `empty_tray`, and a part that's heavier than what's out with `more_than_out`. Both leave the session open.

## When something goes wrong
- **A wrong weight can't be corrected,** even an empty tray that's recorded as the return. That's why the clerk has to name the weight in order to record it.
- **If a scale disconnects,** or is silent for 30 seconds, its session stays open but has to be paired and tared again.
- **If a clerk disconnects,** or sends no whole line for 15 minutes, the session ends and its scale is free. Nothing that the scale does extends that time, and a supervisor can't cut it short. A clerk who leaves a line half sent is dropped after 30 seconds.
- **A restart** ends all sessions and keeps all jobs.
- **After `ERR maybe_saved`, or no reply,** it's safe to repeat a weighing or a sign-off, since it's refused if the first was saved. Repeat a slip under the same name, and that refusal is `ERR slip_used`. Don't trust LEDGER meanwhile, since after `ERR maybe_saved` it can lack a weight that appears after a restart.
- **Leave the data folder alone.** If it's moved or replaced while the server runs, confirmed weights go to the old one. If the journal in it is cut short after a kill, jobs are lost, and the server still starts.
- **An earlier version** from before slips won't start on data that has one. Nor will a version from before gains were held, once this one has recorded a return. A gain that such a version recorded stays closed.

## Which reading RECORD takes
### Withdrawals
Any line from a session's scale that's refused withdraws its latest reading, and RECORD gets `ERR no_reading` until another is accepted. The one exception is a delayed line, which is a well-formed READING or TARED whose tare is at least 1 and below the current one. That gets `ERR stale_tare`, and changes nothing.

### Flickers
A milligram scale flickers whenever someone walks past. So when the latest reading is settling, RECORD falls back on the session's last stable reading, so long as every reading accepted since then is within 0.002 g of it, either way. Exactly 0.002 g is allowed, and so is any number of flickers.

To see that, put these steps just before `RECORD 12.500` in the example above, and run it on a fresh server. That RECORD gets the same `OK`.

```bash
say  $left 'READING 1 2 12.501 settling'  # OK
hear $ann                                 # EVENT READING 1 2 12.501 settling
say  $ann  'RECORD 12.501'                # ERR weight_differs
```

The clerk names the stable weight. It's recorded with the stable reading's number and the time of the RECORD, and it's what `empty_tray`, `more_than_out` and the tolerance are judged on, in every kind of session. A new stable reading always replaces the one before it, however close they are.

While the scale is settling, RECORD gets `ERR settling` if there has been no stable reading since the tare, or if a reading has since strayed further or been withdrawn. That lasts until there's a new stable one, even if the weight drifts back.

### Lines ahead of a RECORD
Every whole line from the session's scale that reached the server before a RECORD counts before that RECORD, and so does the scale's disconnection. Later lines may count too, until the save begins. RECORD waits up to two seconds for the server to get through them, and holds up no other session. A scale that's quiet, has half sent a line, or streams 100 readings a second and reads its replies causes no wait that a clerk would notice.

If the server is still behind after that, RECORD gets `ERR scale_behind`. Nothing is saved, and the session stays open so that the clerk can try again. Only `no_session` and `not_paired` come ahead of that refusal.

## Limits
- A line that's still on its way to the server, or has only partly arrived, can't count. It won't stop a RECORD, even if the scale sent it first.
- A reading doesn't expire, since some scales report only changes. The last stable one can be recorded however old it is, even through flickers, for as long as its scale counts as connected, which may be 30 seconds after it has lost power.
- A terminal that falls behind may be shown a flicker without the stable reading before it, or miss a reading that strayed. RECORD still goes by every reading that has reached the server.
- BALANCE reads every job that its goldsmith has had, and other clients wait meanwhile. That took about 45 ms for 110,000 jobs without slips.
- One signed-in client can take every free connection. Newcomers then get `BYE full`, though those who are already signed in carry on.

## What's proved
The compiler proves these rules for every case. They cover what the server decides, from a line that it has read and understood to the change that it hands over to be saved. The rules on weights apply once the server has caught up with the scale, and count the lines that it has run by then.

- **Only a steady weight is recorded.** It's the last one that the session's own scale reported as stable after the current tare. No reading accepted since is more than 0.002 g away, and every line refused since was a delayed one. Flickers that are accepted never spoil it, but a new tare or a disconnection does.
- **A weight goes where the clerk said.** Only RECORD saves one, for the job and the goldsmith or slip that OPEN named, with the clerk's name, the reading's number and the time.
- **Sessions stay apart.** A scale or a job has one session at a time. No terminal's command ends another's session, though this doesn't cover a command that crashes partway.
- **Every milligram counts once.** A job's loss is exactly what went out less what came back. No slip is recorded twice, and before the return no more comes back than went out. A balance counts each of its goldsmith's jobs once, and nobody else's.
- **Only a supervisor closes a held job.** A return is held exactly when its loss or gain is over the tolerance, apart from gains that were recorded before the server held them. A sign-off needs a token from the supervisors' list, and is saved in that supervisor's name.
- **The record is final.** No change alters or removes a weight or a sign-off, adds a weight after the return, or reopens a closed job. TARE, RECORD and SIGNOFF succeed only once the store has accepted their change.
- **Good work isn't turned away.** A session that's tared on a free scale can get a weight, the rules let every valid issue, slip and return through to be saved, and any held job can be signed off.

The proofs assume that the store, the check of a token and the other libraries work as their authors say. The server also has to trust a scale to mark each reading with the right tare, and to say truly whether it's stable.

## What's only tested
- **Reading and answering lines** is only tested. That includes sending `OK` or `ERR` to match what was decided, choosing among several refusals, and the events, TARE and STOP.
- **The figures in replies** are only tested. Those are a job's separate `issued`, `stones` and `returned`, the time of a sign-off, what BALANCE prints, and that LEDGER and JOBS leave nothing out.
- **Catching up with a scale** is only tested. Every whole line that arrived before a RECORD counts first, and the RECORD waits two seconds at most.
- **Connections** are only tested, including timeouts, a full server, a client that stops reading, and noticing that one has gone.
- **The disk** is only tested. A confirmed change survives crashes, power cuts and disk faults, an unconfirmed one is saved whole or not at all, no tare's number comes twice, and earlier versions' data reads as it did.
- **Accepting a good OPEN or TARE** is only tested, and so is a working store's saving of a good weight or sign-off.
- **Tokens** are only tested. Each list comes from the right variable, a token that breaks the rules stops the server, any other can sign in, a wrong or withdrawn one is refused, and none is logged, saved or sent back.

The tests also race clients against each other, and compare the whole server with a plain model through power cuts and changes of tolerance. Nothing tests `ERR try_later`, which only a public address can get.
