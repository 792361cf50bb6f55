// A supervisor's connection.
import server/listener
import ./identity { Supervisor }
import ./protocol { Request }
import ./refusal { Refusal }
import ./report
import ./state
import ./wire

// A terminal that's left alone for this long is signed out.
const idle_timeout = 15m

pub fn serve(edit connection: listener.Connection, supervisor: Supervisor) {
  connection.idle_timeout = idle_timeout
  connection.send("OK {supervisor.name}\n")
  loop {
    connection.mark_idle()
    line = connection.read_line(wire.max_line_size)
    if not wire.answer(edit connection, () => run(supervisor, protocol.parse(line))) { return }
  }
}

fn run(supervisor: Supervisor, request: Request) -> Text {
  // A job is signed off only if this supervisor asked for that, and they're told OK only once it's
  // been saved.
  claim before state.save_sign_off(id, signer) {
    request == :sign_off(id) and signer.name == supervisor.name
  }

  claim if succeeds and request is :sign_off(id) { state.save_sign_off(id) returned _ }

  // No supervisor's sign-off is refused here. Only the job or the store can refuse it.
  claim if request is :sign_off(id) {
    state.save_sign_off(id) called and succeeds == (state.save_sign_off returned _)
  }

  match request {
    :ping => "OK"
    :query(query) => report.answer(query)
    :sign_off(id) => "OK {report.summarize(id, state.save_sign_off(id, supervisor))}"
    :login(_, _) | :clerk(_) | :scale(_) => fail Refusal.forbidden
  }
}
