// bands --listen HOST:PORT [--page-mib N]
//
// Sends pages to small printers in bands, and tells each printer when to start its sheet.
// README.md has the protocol.

import cli
import net
import runtime
import tasks
import server/listener
import ./budget { Budget }
import ./talk

type Mebibytes = Int where 1 <= it <= 1 << 20

data Options is cli.Cli {
  listen: net.Address,         // where printers connect
  page_mib: Mebibytes = 1024,  // memory for the pages that are being printed
}

// The exit code is 2 for a bad option, and 1 for any other failure.
fn main() {
  Options { listen: address, page_mib } = cli.read<Options>("bands")
  serve(address, Budget.new(page_mib << 20, runtime.read(:memory_limit)))
}

fn serve(address: net.Address, budget: Budget) {
  has_listened = listener.serve(
    address.host,
    address.port,
    talk.options,
    port => Console.line("listening on {address.line_with_port(port)}"),
    connection => talk.handle_connection(edit connection, budget),
    talk.send_goodbye,
  )
  if not has_listened { tasks.quit(1) }
}
