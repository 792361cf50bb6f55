// A scale's connection. The server tells the scale when to tare, and the scale reports back.
import net
import server/listener
import ./bench { Workshop }
import ./identity { Scale }
import ./pairing
import ./protocol { Request }
import ./refusal { Refusal }
import ./values { ScaleName, TareNumber }
import ./wire

// A scale that's silent for this long is taken to have disconnected.
const idle_timeout = 30s

// However the connection ends, this is dropped, and the scale's session loses its pairing.
unique type Online { scale: ScaleName } cleanup Workshop.disconnect_scale(scale)

pub fn serve(edit connection: listener.Connection, scale: Scale) {
  Workshop.connect_scale(scale.name) catch reason { return wire.refuse(edit connection, reason) }
  online = Online { scale: scale.name }

  connection.idle_timeout = idle_timeout
  connection.write_timeout = idle_timeout  // Nothing is heard from the scale while a write waits.
  connection.send("OK {online.scale}\n")

  var told: TareNumber? = none
  loop {
    wanted = Workshop.wanted_tare(scale.name)
    if wanted != told {
      connection.send(if wanted is some(number) { "TARE {number}\n" } else { "STOP\n" })
      told = wanted
    }

    connection.mark_idle()
    if Workshop.is_awaited(scale.name) { catch_up(edit connection, scale) }
    line = connection.read_line_or(
      wire.max_line_size,
      bench.news_of(scale.name),
      () => Workshop.wanted_tare(online.scale) != wanted or Workshop.is_awaited(online.scale),
    ) else continue
    if not wire.answer(edit connection, () => run_line(scale, line)) { return }
  }
}

// Takes a step toward running every whole line that has reached the server, and lets the waiting
// RECORD go on once that's done. Half a line doesn't hold it up.
fn catch_up(edit connection: listener.Connection, scale: Scale) {
  // The RECORD goes on only if no whole line is buffered, and the socket has nothing more to give.
  claim before Workshop.mark_caught_up(name) {
    name == scale.name
      and not (old connection).buffered().has('\n')
      and last Net.peek returned :quiet
  }

  if connection.buffered().has('\n') { return }
  match Net.peek(connection.socket) {
    :quiet => Workshop.mark_caught_up(scale.name)
    :has_input | :broken => connection.fill_buffer()  // This fails if the scale has disconnected.
  }
}

// A line that's refused may have said that the tray moved, so the reading before it can't be
// trusted.
fn run_line(scale: Scale, line: [u8]) -> Text {
  // A line withdraws this scale's reading exactly when it's refused, and isn't merely delayed.
  claim before Workshop.withdraw_reading(name) { name == scale.name }
  claim (Workshop.withdraw_reading called) == (fails and not was_delayed(scale))

  // Every line that parses is run as it is, and a refusal is never turned into an OK.
  claim after protocol.parse(_) returned request { run(_, request) called }
  claim succeeds == (run returned _)

  var marked_tare: TareNumber? = none  // Only a well-formed READING or TARED has one.
  {
    request = protocol.parse(line)
    if request is :scale(message) { marked_tare = message.tare() }
    run(scale, request)
  } catch reason {
    is_delayed = marked_tare is some(marked)
      and Workshop.wanted_tare(scale.name) is some(current)
      and pairing.is_earlier_tare(marked, current)
    if not is_delayed { Workshop.withdraw_reading(scale.name) }
    fail reason
  }
}

// Says that the line was a well-formed READING or TARED, from a tare before the current one.
spec fn was_delayed(scale: Scale) -> Bool {
  any protocol.parse(_) returned :scale(message) {
    any Workshop.wanted_tare(name) returned some(current) {
      name == scale.name and match message {
        :tared(tare) => 1 <= Int(tare) < Int(current)
        :reading(reading) => 1 <= Int(reading.tare) < Int(current)
      }
    }
  }
}

fn run(scale: Scale, request: Request) -> Text {
  // The bench hears just what this scale sent, and under this scale's name.
  claim before Workshop.confirm_tare(name, number) {
    name == scale.name and request == :scale(:tared(number))
  }

  claim before Workshop.accept_reading(name, reading) {
    name == scale.name and request == :scale(:reading(reading))
  }

  // No reading is skipped. If one that strayed were, the stable one before it would still count.
  claim if request is :scale(:reading(reading)) {
    Workshop.accept_reading(scale.name, reading) called
  }

  claim if request is :scale(:tared(number)) { Workshop.confirm_tare(scale.name, number) called }

  // The scale is told OK exactly when the bench accepted what it sent.
  claim if request is :scale(:reading(_)) { succeeds == (Workshop.accept_reading returned _) }
  claim if request is :scale(:tared(_)) { succeeds == (Workshop.confirm_tare returned _) }

  match request {
    :ping => {}
    :scale(:tared(number)) => Workshop.confirm_tare(scale.name, number)
    :scale(:reading(reading)) => Workshop.accept_reading(scale.name, reading)
    :login(_, _) | :query(_) | :clerk(_) | :sign_off(_) => fail Refusal.forbidden
  }

  "OK"
}
