// Runs one connection, which has a robot of its own: reads its lines, sends its replies and ends
// it.
import net
import tasks
import server/listener
import ./commands
import ./protocol { Command }
import ./refusal { Refusal }
import ./robot { Robot }

const max_line_size = 64 << 10

// How much a client may send ahead of the replies that it has read. A full robot's trays fit.
const max_sent_ahead = 8 << 20

// A robot ends with its connection, so allow for a client in a debugger.
const longest_pause = 1h

pub const options: listener.Options = listener.Options {
  idle_timeout: longest_pause,
  write_timeout: longest_pause,
  request_read_timeout: 30s,
  shutdown_timeout: 4s,
  files_per_connection: 0,

  // A robot that's full of the largest trays takes about 25 MB, and what was sent ahead can take
  // three times its size.
  memory_per_connection: 52 << 20,
  limits: tasks.Limits { cpu: :per_slice(10s), memory: 96 << 20 },
}

// Whether just one line has been parsed so far, and it was an unknown command.
spec fn is_only_line_unknown() -> Bool {
  protocol.parse.calls.size == 1 and protocol.parse failed Refusal.unknown_command
}

pub fn handle_connection(edit connection: listener.Connection) {
  // The server only chooses to hang up after QUIT, or an unknown command on the first line.
  claim if succeeds { protocol.parse returned :quit or is_only_line_unknown() }

  // Failing ends the connection too, so no refusal may escape that way. It only fails if the
  // connection itself did, in a read, a send or the pause between two actions.
  claim if fails {
    listener.Connection.read_line failed _ or send failed _ or respond failed listener.EndReason(_)
  }

  // Nothing runs on a connection that begins with an unknown command.
  claim before respond(_, _, command) { last protocol.parse returned command }
  claim before protocol.parse(_) { not is_only_line_unknown() }

  // Only a line that has an ending is run.
  claim before protocol.parse(line) { last listener.Connection.read_line returned line }

  var robot = Robot(), is_first_line = true  // Blank lines don't count.
  loop {
    invariant is_first_line == (protocol.parse.calls.size == 0)
    invariant not is_only_line_unknown()

    line = read_line(edit connection)
    if line.trim().is_empty() { continue }

    {
      command = protocol.parse(line)
      respond(edit connection, edit robot, command)
      if command is :quit { return }
    } catch Refusal(refusal) {
      send(edit connection, "ERR {refusal.name} {refusal.explanation}\n")

      // The client may be speaking another protocol, so its later lines mustn't run as commands.
      if refusal is :unknown_command and is_first_line { return }
    }

    is_first_line = false
  }
}

// If the client's next line can't be run, this tells it why and fails.
fn read_line(edit connection: listener.Connection) -> List<u8> {
  connection.mark_idle()  // A shutdown doesn't wait for a connection that is between requests.
  connection.read_line(max_line_size) catch reason {
    if goodbye_for(reason, connection.buffered()) is :after_replies(goodbye) {
      send(edit connection, goodbye)
      connection.mark_idle()  // Failing in the middle of a reply would reset the connection.
    }

    fail reason
  }
}

fn respond(edit connection: listener.Connection, edit robot: Robot, command: Command) {
  claim never fails Refusal.unknown_command

  reply = commands.carry_out(edit robot, command, action_line => {
    send(edit connection, action_line)

    // Connections share one core, so a long run has to give the others their turns.
    if not tasks.yield_now() { fail listener.EndReason.aborted }
  })

  send(edit connection, reply)
}

// It keeps reading, or a client that sends its whole script first would never get to the replies.
fn send(edit connection: listener.Connection, text: Str) {
  connection.send_while_reading(text, max_sent_ahead)
}

// The listener calls this whenever a connection ends, unless handle_connection returned normally.
pub fn send_goodbye(socket: net.Conn, reason: listener.EndReason) {
  if goodbye_for(reason) is :on_closing(goodbye) { _ = Net.write(socket, goodbye) }
}

// What a client is told as its connection ends, and when.
type Goodbye =
  | after_replies(Text)  // Like a reply, it waits for a client that has others still to read.
  | on_closing(Text)     // It's given up after two seconds, if unread replies leave no room for it.
  | silence

// The listener leaves no input if it closed the connection for speaking HTTP or the like.
fn goodbye_for(reason: listener.EndReason, input_left: [u8] = []) -> Goodbye {
  // The listener reads a byte past the limit before it objects, in case that's a carriage return.
  line = input_left.strip_suffix("\r") else input_left
  match reason {
    :too_long => :after_replies("BYE line_too_long\n")
    :closed if line.size > max_line_size => :after_replies("BYE line_too_long\n")
    :closed if not line.trim().is_empty() => :after_replies("BYE unended_line\n")
    :full => :on_closing("BYE busy\n")
    :idle => :on_closing("BYE idle\n")
    :draining => :on_closing("BYE shutting_down\n")
    :closed | :stopped(_) | :aborted => :silence
  }
}
