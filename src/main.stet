// route-lookup --listen HOST:PORT --data FOLDER
//
// A UDP server that finds the routes for a text message. README.md describes the protocol.
must be proved

import cli
import io
import net
import serving
import tasks
import ./live { Live }
import ./protocol
import ./watcher

claim never uses Udp.reply except [answer]

data Options is cli.Cli {
  listen: net.Address,  // where senders send their requests
  data: cli.File,       // the folder that holds the CSV files
}

data Datagram { sender: net.Peer, bytes: List<u8> }

fn next_datagram(socket: net.Socket) -> tasks.Next<Datagram> {
  var bytes = List<u8>()
  match Udp.receive(socket, edit bytes, protocol.max_datagram_size) {
    :ok(_, sender) => :ok(Datagram { sender, bytes })
    :refused | :timed_out => :not_yet
    :closed | :canceled | :malformed => :done
  }
}

fn answer(socket: net.Socket, datagram: Datagram) {
  // **One load.** A reply goes to its own sender, and all of it comes from one load of the data and
  // one reading of the clock.
  claim before Udp.reply(_, to, sent) {
    to == datagram.sender
      and any Live.get() returned loaded {
        any Clock.now() returned now {
          protocol.reply(loaded.value, datagram.bytes, now) is some(text) and sent == text
        }
      }
  }

  claim Udp.reply.calls.size == Int(protocol.reply returned some(_))

  // **Privacy.** A request may hold a message's text, which is never logged.
  claim never uses Log
  claim never uses Console

  reply = protocol.reply(Live.get().value, datagram.bytes, Clock.now()) else return

  // A lookup changes nothing, so a sender whose reply is lost just asks again.
  _ = Udp.reply(socket, datagram.sender, reply)
}

// Returns true if it was canceled, and false if the socket failed.
fn serve(socket: net.Socket) -> Bool {
  tasks.workers<Datagram>(
    limits: tasks.request_limits,
    () => next_datagram(socket),
    datagram => answer(socket, datagram),
  )
  tasks.is_canceled()
}

fn reload_until_stopped(folder: Path) {
  _ = tasks.cancel_when(() => Signal.wait_for_term(), () => watcher.keep_fresh(folder))
}

// The exit code is 2 for a bad option or bad data, and 1 for any other failure.
fn main() -> u8 {
  // Signals are caught from `begin` on. Otherwise a SIGHUP would end a server that's still loading.
  claim before live.load(_, _) { serving.begin returned _ }

  options = cli.read<Options>("route-lookup")
  folder = options.data.path()
  _serving = serving.begin()
  with Live = live.load(folder, wait: :skipped) {
    socket = net.listen_udp(options.listen.host, options.listen.port)
    port = LocalPort.of_socket(socket) else panic("an open UDP socket has a port")
    Console.line("listening on {options.listen.line_with_port(port)}")
    was_told_to_stop = tasks.cancel_when(() => serve(socket), () => reload_until_stopped(folder))
    if was_told_to_stop { 0 } else { io.report(1, "the socket failed") }
  }
}
