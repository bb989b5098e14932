// metercheck --listen HOST:PORT [--data FOLDER]
//
// A UDP server that checks water readings. README.md describes the protocol. READER_TOKENS and
// OFFICE_TOKENS each list `name:token` pairs, with commas between them.
import cli
import net
import serving
import system
import tasks
import server/config
import server/saved_state
import server/saved_state_disk
import ./callers { Staff }
import ./commands
import ./requests
import ./state { database, State }

// So the claims of `commands.run` cover every change to a history.
claim never uses State.append except [commands.run]
claim never uses State.remove_latest except [commands.run]
claim never uses State.settle except [commands.run]

const max_request_size = 1_200  // A longer datagram is dropped.

data Options is cli.Cli {
  listen: net.Address,  // where handhelds and the office send their datagrams
  data: cli.File?,      // the folder that holds the records (data by default)
}

data Datagram { sender: net.Peer, bytes: List<u8> }

fn receive(socket: net.Socket) -> tasks.Next<Datagram> {
  var bytes = List<u8>()
  match Udp.receive(socket, edit bytes, max_request_size) {
    :ok(_, sender) => :ok(Datagram { sender, bytes })
    :refused | :timed_out => :not_yet
    :closed | :canceled | :malformed => :done
  }
}

fn respond(socket: net.Socket, staff: Staff, datagram: Datagram) {
  reply = requests.answer(staff, datagram.bytes) else return

  // A reply that can't be sent is like one that's lost, and the client asks again.
  _ = Udp.reply(socket, datagram.sender, reply)
}

// Serves until SIGTERM.
fn serve(address: net.Address, staff: Staff) {
  _serving = serving.begin()
  socket = net.listen_udp(address.host, address.port)
  port = net.LocalPort.of_socket(socket) else panic("an open UDP socket has a port")
  Console.line("listening on {address.line_with_port(port)}")

  tasks.cancel_when(
    () => {
      tasks.workers<Datagram>(
        limits: tasks.request_limits,
        () => receive(socket),
        datagram => respond(socket, staff, datagram),
      )
      if not tasks.is_canceled() { fail config.exit_error(1, "the socket failed") }
    },
    () => { _ = Signal.wait_for_term() },
  )
}

// The exit code is 2 for a bad setting, 3 if the data is in use, 4 if it's damaged, and 1 for any
// other failure.
fn main() {
  system.private_file_modes()
  options = cli.read<Options>("metercheck")
  staff = Staff.from_env()
  folder: Path = options.data?.path() else "data"
  with saved_state.Store = saved_state_disk.open_in(database, folder) {
    database.upkeep().run(() => serve(options.listen, staff))
  }
}
