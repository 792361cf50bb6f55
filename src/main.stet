// weighing --listen HOST:PORT --tolerance GRAMS [--data DIR]
//
// Ties a workshop's scales to the issue and return of gold. README.md describes the protocol.
// CLERKS, SCALES and SUPERVISORS each hold comma-separated `name:token` pairs.
must only panic explicitly

import cli
import net
import system
import tasks
import server/listener
import server/saved_state
import ./bench { Bench, Workshop }
import ./clerk
import ./identity { Roster }
import ./job
import ./scale
import ./state { database }
import ./supervisor
import ./talk
import ./values { Weight }

data Options is cli.Cli {
  listen: net.Address,  // where scales and terminals connect
  tolerance: Weight,    // the most that a job may lose or gain without a sign-off, in grams
  data: cli.File?,      // the folder that holds the jobs (data by default)
}

// Every weight is saved with the tolerance that the server was started with.
claim before state.save_weighing(_, _, _, tolerance) {
  any cli.read<Options> returned options { tolerance == options.tolerance }
}

// There's one way to each thing that the rules rest on, and that function has claims of its own. So
// a new command can't make up a reading, skip a tare or save a weight that wasn't taken.
claim never uses Workshop.accept_reading except [scale.run]
claim never uses Workshop.withdraw_reading except [scale.run_line]
claim never uses scale.run except [scale.run_line]
claim never uses Workshop.confirm_tare except [scale.run]
claim never uses Workshop.mark_caught_up except [scale.catch_up]
claim never uses Workshop.request_tare except [clerk.Terminal.tare]
claim never uses Workshop.open_session except [clerk.Terminal.open]
claim never uses Workshop.close_session except [clerk.serve]
claim never uses Workshop.disconnect_scale except [scale.serve]
claim never uses state.save_weighing except [clerk.Terminal.record]
claim never uses state.save_sign_off except [supervisor.run]

claim never uses saved_state.Database.change except [
  state.save_next_tare,
  state.save_weighing,
  state.save_sign_off,
]

// Within those changes, only the one for a weight can add a weight, and likewise for a sign-off.
claim never uses state.State.record except [state.save_weighing]
claim never uses state.State.sign_off except [state.save_sign_off]
claim never uses job.Job.new except [state.State.record]
claim never uses job.Job.record_slip except [state.State.record]
claim never uses job.Job.record_return except [state.State.record]
claim never uses job.Job.sign_off except [state.State.sign_off]

fn serve(address: net.Address, roster: Roster, tolerance: Weight) {
  has_listened = listener.serve(
    address.host,
    address.port,
    talk.options,
    port => Console.line("listening on {address.line_with_port(port)}"),
    connection => talk.handle_connection(edit connection, roster, tolerance),
    talk.send_goodbye,
  )
  if not has_listened { tasks.quit(1) }
}

// The exit code is 2 for a bad setting, 3 if the data is in use, 4 if it's damaged, and 1 for any
// other failure.
fn main() {
  system.private_file_modes()  // so that this machine's other users can't read what it saves
  options = cli.read<Options>("weighing")
  roster = Roster.from_env()
  data: Path = options.data?.path() else "data"
  with saved_state.Store = database.open_in(data, saved_state.Options {}), Workshop = Bench() {
    database.upkeep().run(() => serve(options.listen, roster, options.tolerance))
  }
}
