// A clerk's connection, which has at most one session open.
import tasks
import server/listener
import ./bench { Workshop }
import ./identity { Clerk }
import ./pairing { Pairing }
import ./protocol { ClerkCommand, Request }
import ./refusal { Refusal }
import ./report
import ./state { database, Purpose }
import ./values { JobId, Name, ScaleName, Weight }
import ./wire

// A terminal that's left alone for this long is signed out, which frees its scale.
const idle_timeout = 15m

// A RECORD waits this long for the server to run the lines that its scale has already sent.
const max_catch_up_time = 2s

// Dropping this closes the session and frees its scale, even if the connection ends in a panic.
unique type Session {
  job: JobId,
  purpose: Purpose,
  shown: Pairing? = none,  // The pairing as the clerk last heard of it.
} cleanup Workshop.close_session(job)

type Terminal { clerk: Name, tolerance: Weight, session: Session? = none }
  // An open session never changes its job, its purpose or its goldsmith.
  claim every method {
    if (old @session) is some(was) and @session is some(now) {
      now.job == was.job and now.purpose == was.purpose
    }
  }

pub fn serve(edit connection: listener.Connection, clerk: Clerk, tolerance: Weight) {
  // Every weight is saved in the name of the clerk who signed in.
  claim before state.save_weighing(_, _, weighing, _) { weighing.clerk == clerk.name }

  connection.idle_timeout = idle_timeout
  connection.send("OK {clerk.name}\n")

  var terminal = Terminal { clerk: clerk.name, tolerance }
  var line = terminal.next_line(edit connection)
  loop {
    // One deadline runs from each line to the next. The connection's own timeouts apply to each
    // read or write, so an event could make them start again.
    match tasks.limit_waits(idle_timeout, () => terminal.take_turn(edit connection, line)) {
      :next_line(next) => line = next
      :unknown_command => return
    }
  }
}

// A timeout or a lost connection ends a turn too, but as a failure that the listener handles.
type TurnEnd = next_line(List<u8>) | unknown_command

fn Terminal.take_turn(edit self, edit connection: listener.Connection, line: [u8]) -> TurnEnd {
  stays_open = @answer(edit connection, line)
  if stays_open { :next_line(@next_line(edit connection)) } else { :unknown_command }
}

// Returns false if the connection has to close.
fn Terminal.answer(edit self, edit connection: listener.Connection, line: [u8]) -> Bool {
  request = protocol.parse(line) catch reason {
    return wire.answer_refusal(edit connection, reason)
  }

  // A RECORD may wait for its scale, and the replies before it shouldn't.
  if request is :clerk(:record(_)) { connection.flush() }
  wire.answer(edit connection, () => @run(request))
}

// Sends events until the clerk's next line has arrived.
fn Terminal.next_line(edit self, edit connection: listener.Connection) -> List<u8> {
  loop {
    for event in @take_events() { connection.send("EVENT {event}\n") }

    connection.mark_idle()
    if @read_line_or_event(edit connection) is some(line) { return line }
  }
}

// ## Events

// Events are worked out from how the pairing has changed, so nothing piles up for a slow terminal.
// It skips to the latest reading, or to its withdrawal.
fn Terminal.take_events(edit self) -> List<Text> {
  claim never uses Workshop except [Workshop.pairing_of]

  edit session = @session else return []
  shown = session.shown else return []
  session.shown = Workshop.pairing_of(session.job)
  now = session.shown else return ["DISCONNECTED {shown.scale}"]

  var events = List<Text>()
  if now.tare != shown.tare and now.tare is :confirmed(number) { events.push("TARED {number}") }
  if now.latest == shown.latest { return events }
  match now.latest {
    :nothing => {}
    :standing(reading) => {
      motion = if reading.is_stable { "stable" } else { "settling" }
      events.push("READING {reading.tare} {reading.number} {reading.grams} {motion}")
    }
    :withdrawn(tare, _) => events.push("WITHDRAWN {tare}")
  }

  events
}

// Returns none if there's an event to send.
fn Terminal.read_line_or_event(self, edit connection: listener.Connection) -> List<u8>? {
  claim never uses Workshop except [Workshop.pairing_of]

  session = @session else return connection.read_line(wire.max_line_size)
  shown = session.shown else return connection.read_line(wire.max_line_size)
  connection.read_line_or(
    wire.max_line_size,
    bench.news_of(shown.scale),
    () => Workshop.pairing_of(session.job) != some(shown),
  )
}

// ## Commands

fn Terminal.run(edit self, request: Request) -> Text {
  // The job, the goldsmith, the scale and the weight are the ones that the clerk gave.
  claim before Terminal.open(_, job, purpose) { request == :clerk(:open(job, purpose)) }
  claim before Workshop.pair(job, scale) {
    (old @session) is some(session) and job == session.job and request == :clerk(:pair(scale))
  }

  claim before Terminal.record(_, grams) { request == :clerk(:record(grams)) }

  // A TARE or a RECORD that didn't happen is never answered with OK.
  claim if succeeds and request is :clerk(:tare) { Workshop.request_tare returned _ }
  claim if succeeds and request is :clerk(:record(_)) { state.save_weighing returned _ }

  // CANCEL closes the terminal's session, and no command that succeeds closes another terminal's.
  claim if request is :clerk(:cancel) and (old @session) is some(session) {
    succeeds and @session is none and Workshop.close_session(session.job) called
  }

  claim if succeeds {
    every Workshop.close_session(job) returned _ {
      (old @session) is some(session) and job == session.job and @session is none
    }
  }

  // A command that's refused closes no session at all.
  claim if fails { Workshop.close_session never called }

  // Nor does any command adopt another terminal's session, which this one would later close.
  claim if (old @session) is none and @session is some(session) {
    Workshop.open_session(session.job) returned _
  }

  // A session's PAIR always reaches the bench, and is answered with OK exactly when that agrees.
  claim if request is :clerk(:pair(scale)) and (old @session) is some(session) {
    Workshop.pair(session.job, scale) called and succeeds == (Workshop.pair returned _)
  }

  // No RECORD is turned away before its reading is looked at, or after its weight is saved.
  claim if request is :clerk(:record(grams)) {
    Terminal.record(_, grams) called and succeeds == (state.save_weighing returned _)
  }

  match request {
    :ping => "OK"
    :query(query) => report.answer(query)
    :clerk(command) => @run_command(command)
    :login(_, _) | :scale(_) | :sign_off(_) => fail Refusal.forbidden
  }
}

fn Terminal.run_command(edit self, command: ClerkCommand) -> Text {
  match command {
    :open(job, purpose) => @open(job, purpose)
    :pair(scale) => @pair(scale)
    :tare => @tare()
    :record(grams) => @record(grams)
    :cancel => @cancel()
  }
}

fn Terminal.open(edit self, job: JobId, purpose: Purpose) -> Text {
  // The session is for the job, the purpose and the goldsmith or slip that the clerk named.
  claim if succeeds {
    @session is some(session) and session.job == job and session.purpose == purpose
  }

  // A terminal gets a session only if the bench gave it one, so it never joins another's.
  claim succeeds == (Workshop.open_session(job) returned _)
  claim if fails { (@session is none) == (old @session is none) }

  if @session is not none { fail Refusal.session_open }
  database.state().check_ready_for(job, purpose)
  Workshop.open_session(job)
  @session = Session { job, purpose }
  "OK"
}

fn Terminal.pair(edit self, scale: ScaleName) -> Text {
  edit session = @session else fail Refusal.no_session
  session.shown = Workshop.pair(session.job, scale)
  "OK"
}

fn Terminal.tare(edit self) -> Text {
  // A tare becomes current only for this terminal's session, and only once its number is saved.
  claim before Workshop.request_tare(job, number) {
    (old @session) is some(session) and job == session.job and state.save_next_tare returned number
  }

  edit session = @session else fail Refusal.no_session
  if session.shown is none { fail Refusal.not_paired }
  number = state.save_next_tare()
  session.shown = Workshop.request_tare(session.job, number)
  "OK {number}"
}

// The weight is taken once the scale has caught up, and before the save begins. What the scale does
// during the save makes no difference. If it fails, the session stays open so that the clerk can
// try again.
fn Terminal.record(edit self, grams: Weight) -> Text {
  // What's saved is the stable reading of this session's own pairing, as weighed now by this clerk.
  claim before state.save_weighing(job, purpose, weighing, tolerance) {
    (old @session) is some(session)
      and job == session.job
      and purpose == session.purpose
      and tolerance == old @tolerance
      and weighing.grams == grams
      and weighing.clerk == old @clerk
      and Clock.now returned weighing.at
      and last Workshop.caught_up_pairing(job) returned pairing
      and pairing.is_source_of(weighing)
  }

  // Each RECORD has its scale catch up afresh before the reading is looked at.
  claim before Workshop.caught_up_pairing(job) { Workshop.await_scale(job) returned _ }

  // If the scale does, a steady reading that shows the clerk's weight is always passed on to be
  // saved.
  claim if (old @session) is some(session) { Workshop.await_scale(session.job) called }
  claim after Workshop.await_scale(job) returned _ { Workshop.caught_up_pairing(job) called }
  claim after Workshop.caught_up_pairing(_) returned pairing {
    if pairing.steady is some(stable) and stable.grams == grams { state.save_weighing called }
  }

  // The session ends once the weight has been saved, and not before.
  claim succeeds == (state.save_weighing returned _)
  claim if succeeds { @session is none } else { (@session is none) == (old @session is none) }

  session = @session else fail Refusal.no_session
  scale = Workshop.await_scale(session.job)
  _ = bench.news_of(scale).wait_until(max_catch_up_time, () => not Workshop.is_awaited(scale))
  weighing = Workshop.caught_up_pairing(session.job).weigh(grams, @clerk, Clock.now())
  job = state.save_weighing(session.job, session.purpose, weighing, @tolerance)

  reply = "OK {report.summarize(session.job, job)}"
  @session = none
  reply
}

fn Terminal.cancel(edit self) -> Text {
  if @session is none { fail Refusal.no_session }
  @session = none
  "OK"
}
