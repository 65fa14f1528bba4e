// whenstart serve --listen HOST:PORT --snapshot FILE
import cli
import io
import net
import serving
import tasks
import ./latest { Latest }
import ./server

// Estimates when a job would start on a cluster.
type Command =
  | serve(Serve)  // answer questions over UDP

data Serve {
  listen: net.Address,  // where questions arrive
  snapshot: cli.File,   // the cluster's machines and work, as JSON
}

Command is cli.Cli

fn serve(address: net.Address, file: Path) -> u8 {
  first = latest.load(file) catch e { return io.report(2, "whenstart: {e}") }
  _serving = serving.begin()
  socket = net.listen_udp(address.host, address.port) catch e {
    return io.report(2, "whenstart: {e}")
  }

  port = net.LocalPort.of_socket(socket) else panic("a listening socket has a port")
  Console.line("listening on {address.line_with_port(port)}")
  was_told_to_stop = with Latest = first {
    tasks.cancel_when(
      () => server.answer_questions(socket),
      () => tasks.cancel_when(() => latest.follow(file), () => { _ = Signal.wait_for_term() }),
    )
  }

  if was_told_to_stop { 0 } else { io.report(1, "whenstart: the socket failed") }
}

fn main() -> u8 {
  command = cli.read<Command>("whenstart") catch e { return cli.report(e) }
  match command {
    :serve(options) => serve(options.listen, options.snapshot.path())
  }
}
