// How the scripts start, signal, ask and stop the built server. This isn't a script itself.
import exec
import io
import net
import settings
import tasks

pub const max_datagram_size = 65_507

const log_path: Path = "server.log"

pub type Server { process: exec.Child, port: net.Port }

// Returns once the server is listening. Its log starts empty.
pub fn Server.start(
  data: Str,
  working_folder: Path = ".",
  take env: List<exec.Variable> = [],
) -> Server {
  program = Env.get("PROGRAM") else panic("PROGRAM isn't set")
  port = settings.port("PORT") else panic("PORT isn't set")
  io.save(log_path, "")
  command = exec.any_program(program, ["--listen", "127.0.0.1:{port}", "--data", data])
  :started(process) = exec.start(command, exec.Start {
    folder: working_folder,
    output: :pipe,
    error: :file(log_path, :append),
    env,
  }) else panic("the server didn't start")

  if Exec.stream(process, :output)?.next() is none { panic("the server didn't start") }
  Server { process, port }
}

pub fn Server.log(self) -> Text { io.read_text(log_path) }

pub fn Server.hang_up(self) {
  if Exec.signal(@process, :hup, false) is not :done { panic("couldn't send SIGHUP") }
}

pub fn Server.stop(self) {
  if exec.stop(@process, :term, 10s) is not :exited(0) { panic("the server didn't stop cleanly") }
}

pub type Client { socket: net.Socket }

pub fn Server.connect(self) -> Client {
  :ok(socket) = Udp.connect("127.0.0.1", @port) else panic("there's no socket")
  Client { socket }
}

// Sends a datagram, and returns the reply.
pub fn Client.exchange(self, datagram: [u8]) -> List<u8> {
  if Udp.write(@socket, datagram) is not :sent { panic("couldn't send") }
  var bytes = List<u8>()
  received = tasks.limit_waits(20s, () => Udp.receive(@socket, edit bytes, max_datagram_size))
  if received is not :ok(_, _) { panic("there was no reply") }
  bytes
}
