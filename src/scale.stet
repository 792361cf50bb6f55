// A scale's connection.
import server/listener
import ./bench { Workshop }
import ./identity { Scale }
import ./protocol { Request }
import ./refusal { Refusal }
import ./values { ScaleName }
import ./wire

// A scale that's silent for this long is taken to have disconnected.
const idle_timeout = 30s

// However the connection ends, this is dropped, and the scale's session loses its pairing.
unique type Online { scale: ScaleName } cleanup Workshop.disconnect_scale(scale)

pub fn serve(edit connection: listener.Connection, scale: Scale) {
  Workshop.connect_scale(scale.name) catch reason { return wire.refuse(edit connection, reason) }
  online = Online { scale: scale.name }

  connection.idle_timeout = idle_timeout
  connection.send("OK {online.scale}\n")
  loop {
    connection.mark_idle()
    line = connection.read_line(wire.max_line_size)
    if not wire.answer(edit connection, line, request => run(request)) { return }
  }
}

fn run(request: Request) -> Text {
  match request {
    :ping => "OK"
    :login(_, _) | :query(_) | :clerk(_) => fail Refusal.forbidden
  }
}
