// fume-suite --listen HOST:PORT --suite FILE
//
// Simulates the airflow in the suite of laboratories that FILE describes, and serves its registers
// over Modbus TCP.

import cli
import io
import json
import net
import settings
import shared_state
import tasks
import server/listener
import ./description { Description }
import ./simulation { Simulation }
import ./talk { Shared }

data Options is cli.Cli {
  listen: net.Address,  // where Modbus clients connect
  suite: cli.File,      // the JSON file that describes the rooms, doorways and hoods
}

// The exit code is 2 for a bad option or description, and 1 for any other failure.
fn main() {
  Options { listen: address, suite: file } = cli.read<Options>("fume-suite")
  with Shared = shared_state.new(load(file.path())) {
    has_listened = listener.serve(
      address.host,
      address.port,
      talk.options,
      port => Console.line("listening on {address.line_with_port(port)}"),
      connection => talk.handle_connection(edit connection),
      (_, _) => {},  // Modbus has no parting message.
    )
    if not has_listened { tasks.quit(1) }
  }
}

fn load(file: Path) -> Simulation fails settings.Invalid {
  // Unlike `settings.json_file`, this has no setting that would let a misspelled `protected` pass.
  Simulation(json.decode_strict<Description>(io.read(file)).to_suite()) catch reason {
    fail settings.invalid("--suite", "{reason}")
  }
}
