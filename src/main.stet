// whenstart serve --listen HOST:PORT --snapshot FILE
// whenstart ask --server HOST:PORT --time LIMIT [--machines N] [--processors N] [--memory SIZE]
//   [--gpus N] [--partition NAME]
import cli
import io
import net
import serving
import tasks
import ./client { Ask }
import ./latest { Latest }
import ./report
import ./server

// A new way to answer questions would need the same claims as the one that there is.
claim never uses Udp.reply except [server.handle_datagram]
claim never uses Latest.set except [latest.follow]

// Estimates when a job would start on a cluster.
type Command =
  | ask(Ask)      // ask a server when a job would start
  | serve(Serve)  // answer questions over UDP

data Serve {
  listen: net.Address,  // where questions arrive
  snapshot: cli.File,   // the cluster's machines and work, as JSON
}

Command is cli.Cli

fn serve(address: net.Address, file: Path) -> u8 {
  first = latest.load(file) catch e { return io.report(2, "whenstart: {e}") }
  _serving = serving.begin()
  socket = net.listen_udp(address.host, address.port) catch e {
    return io.report(2, "whenstart: {e}")
  }

  port = net.LocalPort.of_socket(socket) else panic("a listening socket has a port")
  Console.line("listening on {address.line_with_port(port)}")
  was_told_to_stop = with Latest = first {
    tasks.cancel_when(
      () => server.answer_questions(socket),
      () => tasks.cancel_when(() => latest.follow(file), () => { _ = Signal.wait_for_term() }),
    )
  }

  if was_told_to_stop { 0 } else { io.report(1, "whenstart: the socket failed") }
}

fn ask(options: Ask) -> u8 {
  job = options.request() catch e { return cli.report(e) }
  told = client.ask(options.server, job) catch e { return io.report(1, "whenstart: {e}") }
  Console.print(report.text(job, told).trim_end())
  0
}

fn main() -> u8 {
  command = cli.read<Command>("whenstart") catch e { return cli.report(e) }
  match command {
    :ask(options) => ask(options)
    :serve(options) => serve(options.listen, options.snapshot.path())
  }
}
