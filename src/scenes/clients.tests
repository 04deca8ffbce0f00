// The clients that a scene can play. Use the first of these that fits.
// - `send` and `refusal_of` send whole lines, and read the replies at once.
// - `send_bytes` uses the same connections, for part of a line, for exact timing, or to see whether
//   the server has hung up.
// - `run_script` sends a whole session on a new connection, and only reads once it has closed its
//   sending side.
// - A `ScriptClient` does that a step at a time, for a test that has to read along the way.
import net
import server/listener
import server/scenarios { wait, write_bytes }

pub const host = "127.0.0.1"
pub const server_port = 8090

pub const unknown_reply = "ERR unknown_command there is no such command"

// Sends one or more lines on the named connection, which is opened if it's new. Returns the lines
// that arrive within a second.
pub fn send(lines: Str, connection: Str = "client") -> List<Text> {
  send_bytes("{lines}\n", 1s, connection).text.lines().map(reply => copy reply)
}

// Sends a line, and returns the code that it's refused with.
pub fn refusal_of(line: Str, connection: Str = "client") -> Text? {
  [reply] = send(line, connection)[..] else return none
  ["ERR", code, ..] = reply.words().list()[..] else return none
  code
}

// The lines that ask for this many steps.
pub fn steps(count: Int) -> Text { List.filled(count, "STEP").join("\n") }

pub data Received { text: Text, is_closed: Bool }

// Sends just these bytes, and waits up to this long for a reply. With 0s, it leaves that unread.
pub fn send_bytes(bytes: [u8], timeout: Duration, connection: Str = "client") -> Received {
  reply = write_bytes(connection, bytes, timeout)
  Received { text: reply.bytes().utf8_lossy(), is_closed: reply.is_closed() }
}

// Reads what has arrived, without sending anything.
pub fn receive() -> Received { send_bytes("", 1s) }

// Returns all the replies. It pauses after each part, and again before it reads.
pub fn run_script(parts: [Text], pause: Duration = 0s) -> Text {
  var client = ScriptClient.connect()
  for part in parts {
    client.connection.send(part)
    wait(pause)
  }

  client.stop_sending()
  wait(pause)
  client.read_to_end()
}

// It keeps the socket, since dropping that would close the connection.
pub type ScriptClient { socket: net.Conn, pub connection: listener.Connection }

pub fn ScriptClient.connect() -> ScriptClient {
  socket = net.connect(host, server_port)
  connection = listener.wrap_outgoing(socket.id(), 60s)
  ScriptClient { socket, connection }
}

pub fn ScriptClient.read_line(edit self) -> Text { @connection.read_line(100).utf8_lossy() }

pub fn ScriptClient.stop_sending(self) { Net.shutdown(@socket) }

// Returns all that the server sends before it closes the connection. A reset fails the test.
pub fn ScriptClient.read_to_end(edit self) -> Text {
  var bytes = List<u8>()
  loop {
    bytes.append(@connection.read_some(1 << 16) catch :closed { return bytes.utf8_lossy() })
  }
}
