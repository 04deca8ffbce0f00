// Tries the built server over real sockets, with the largest input that it allows while other
// clients are at work. PROGRAM has its path, and PORT a free port.
import exec
import net
import random
import settings
import tasks
import unix
import server/listener

const tray_count = 100
const longest_name = "n".repeat(32)

// Returns the reply's lines of data.
fn ask(edit connection: listener.Connection, command: Str) -> List<Text> {
  connection.send("{command}\n")
  read_reply(edit connection)
}

fn read_reply(edit connection: listener.Connection) -> List<Text> {
  var lines = List<Text>()
  loop {
    line = connection.read_line(1 << 16).utf8_lossy()
    if line.starts_with("ERR") { panic("a command was refused") }
    if line.starts_with("OK") { return lines }
    lines.push(line)
  }
}

// Half of each tray's seedlings are weak, so exactly half of the trays can be completed.
fn half_weak_tray(edit rng: random.Rng, side: Int) -> Text {
  var cells = List.filled_by(side * side, cell => "{longest_name}:{Int.max_value() - cell % 2}")
  rng.shuffle(edit cells)
  cells.chunks(side).map(row => row.join(" ")).join(" / ")
}

fn run_shift(port: net.Port, side: Int, seed: Int) {
  socket = net.connect("127.0.0.1", port)
  var connection = listener.wrap_outgoing(socket.id(), 60s), rng = random.new(seed)
  _ = ask(edit connection, "SETUP 16 2 50")
  _ = ask(edit connection, "LOT {longest_name} {longest_name} {Int.max_value()} {side} {side}")
  for _ in 0..tray_count {
    _ = ask(edit connection, "TRAY {longest_name} {half_weak_tray(edit rng, side)}")
  }

  _ = ask(edit connection, "FINISH {longest_name}")
  _ = ask(edit connection, "RUN")

  var complete = 0, empty = 0
  for _ in 0..tray_count {
    map = ask(edit connection, "COLLECT")
    if map.size != 1 + side + side * side / 2 { panic("a map has the wrong number of lines") }
    if map[0].contains(" complete ") { complete += 1 }
    if map[0].contains(" empty ") { empty += 1 }
  }

  if complete != tray_count / 2 or empty != tray_count / 2 { panic("the yield is wrong") }
}

// The slowest RUN that's known, which README.md describes.
fn run_patterned_trays(port: net.Port) {
  socket = net.connect("127.0.0.1", port)
  var connection = listener.wrap_outgoing(socket.id(), 60s), rng = random.new(1)
  _ = ask(edit connection, "SETUP 16 1 50")
  _ = ask(edit connection, "LOT P pine 300 32 32")
  for number in 1..=tray_count {
    rows = List.filled_by(32, _ => if number <= 33 {
      var pattern = List.filled(8, "pine:400 ") + List.filled(8, ". ")
      rng.shuffle(edit pattern)
      pattern.join("").repeat(2)
    } else {
      ". pine:400 pine:400 pine:400 ".repeat(8)
    })

    _ = ask(edit connection, "TRAY P {rows.join("/ ")}")
  }

  _ = ask(edit connection, "FINISH P")
  start = Clock.monotonic()
  complete = ask(edit connection, "RUN").count(line => line.ends_with(" complete"))
  Log.line("the patterned RUN took {Clock.monotonic() - start}")
  if complete != (33 * 512 + 67 * 768) / 1024 { panic("the yield is wrong") }
}

// While the robot is full of the largest trays, sends it 8 MB before reading any more replies.
fn send_far_ahead(port: net.Port) {
  socket = net.connect("127.0.0.1", port)
  var connection = listener.wrap_outgoing(socket.id(), 60s), rng = random.new(1)
  _ = ask(edit connection, "LOT {longest_name} {longest_name} {Int.max_value()} 32 32")
  tray = "TRAY {longest_name} {half_weak_tray(edit rng, 32)}"
  for _ in 0..tray_count { _ = ask(edit connection, tray) }

  script = "RUN\n" + "COLLECT\n{tray}\n".repeat(tray_count / 2)
  connection.send(("MAP 1\n".repeat(200) + script).pad_end((8 << 20) - 7, '\n') + "STATUS\n")
  loop {
    line = connection.read_line(1 << 16).utf8_lossy()
    if line.starts_with("ERR") { panic("a command was refused") }
    if line.starts_with("SEEDLINGS fed={150 * 32 * 32} ") { return }
  }
}

// Every gripper slips on every pick, so all but one of a full robot's trays are emptied by drops.
fn drop_every_load(port: net.Port) {
  socket = net.connect("127.0.0.1", port)
  var connection = listener.wrap_outgoing(socket.id(), 60s), rng = random.new(1)
  _ = ask(edit connection, "SETUP 16 2 50")
  _ = ask(edit connection, "LOT {longest_name} {longest_name} {Int.max_value()} 32 32")
  for _ in 0..tray_count {
    _ = ask(edit connection, "TRAY {longest_name} {half_weak_tray(edit rng, 32)}")
  }

  _ = ask(edit connection, "FINISH {longest_name}")
  slips = List.filled_by(16, gripper => "SLIP {gripper + 1}\n").join("")
  loop {
    connection.send("{slips}STEP\n")
    for _ in 0..16 { _ = read_reply(edit connection) }
    if read_reply(edit connection).is_empty() { break }
  }

  dropped = List
    .filled_by(tray_count, _ => ask(edit connection, "COLLECT"))
    .sum(map => map.count(line => line.ends_with(" dropped")))
  if dropped != (tray_count - 1) * 512 { panic("the maps have the wrong number of drops") }

  fed = tray_count * 1024
  totals = "SEEDLINGS fed={fed} trays=0 grippers=0 discarded={fed - 512} collected=512"
  if ask(edit connection, "STATUS").last() != totals { panic("the totals are wrong") }
}

// Every cell of a full robot's trays is culled, while the grippers hold a load.
fn cull_every_cell(port: net.Port) {
  socket = net.connect("127.0.0.1", port)
  var connection = listener.wrap_outgoing(socket.id(), 60s)
  _ = ask(edit connection, "LOT {longest_name} {longest_name} {Int.max_value()} 32 32")

  // Only the last cell is empty, so the load is one seedling, from the second tray's first cell.
  var cells = List.filled(1024, "{longest_name}:{Int.max_value()}")
  cells[1023] = "."
  tray = "TRAY {longest_name} {cells.chunks(32).map(row => row.join(" ")).join(" / ")}"
  for _ in 0..tray_count { _ = ask(edit connection, tray) }
  for _ in 0..tray_count + 2 { _ = ask(edit connection, "STEP") }

  for number in 1..=tray_count {
    first = Int(number == 2)
    for cell in first..1023 {
      connection.send("CULL {number} r{cell / 32 + 1}c{cell % 32 + 1}\n")
    }

    for _ in first..1023 { _ = read_reply(edit connection) }
  }

  _ = ask(edit connection, "FINISH {longest_name}")
  _ = ask(edit connection, "RUN")
  fed = tray_count * 1023
  culled = List
    .filled_by(tray_count, _ => ask(edit connection, "COLLECT"))
    .sum(map => map.count(line => line.ends_with(" culled")))
  if culled != fed - 1 { panic("the maps have the wrong number of culls") }

  totals = "SEEDLINGS fed={fed} trays=0 grippers=0 discarded={fed - 1} collected=1"
  if ask(edit connection, "STATUS").last() != totals { panic("the totals are wrong") }
}

// Leaves 40 complete trays in the robot, and asks for their maps without reading them.
fn collect_forty_trays(edit connection: listener.Connection) {
  _ = ask(edit connection, "LOT P pine 300 16 32")
  tray = "TRAY P {List.filled(16, "pine:400 ".repeat(32)).join("/ ")}"
  for _ in 0..40 { _ = ask(edit connection, tray) }
  _ = ask(edit connection, "RUN")
  connection.send("COLLECT\n".repeat(40))
}

fn read_forty_maps(edit connection: listener.Connection) {
  for _ in 0..40 {
    if read_reply(edit connection).size != 1 + 16 { panic("a map has the wrong number of lines") }
  }
}

// A real socket that's sent more after it has closed is reset, and loses what it hadn't delivered.
fn mistype_before_reading(port: net.Port) {
  socket = net.connect("127.0.0.1", port)
  var connection = listener.wrap_outgoing(socket.id(), 60s)
  collect_forty_trays(edit connection)
  connection.send("status\n")
  _ = tasks.sleep(3s)
  connection.send("STATUS\n")

  read_forty_maps(edit connection)
  if not connection.read_line(100).starts_with("ERR unknown_command ") {
    panic("it wasn't refused")
  }

  totals = "SEEDLINGS fed=20480 trays=0 grippers=0 discarded=0 collected=20480"
  if read_reply(edit connection) != [totals] { panic("the totals are wrong") }
}

fn leave_last_line_unended(port: net.Port) {
  socket = net.connect("127.0.0.1", port)
  var connection = listener.wrap_outgoing(socket.id(), 60s)
  collect_forty_trays(edit connection)
  connection.send("STATUS")
  Net.shutdown(socket)
  _ = tasks.sleep(3s)

  read_forty_maps(edit connection)
  if connection.read_line(100) != "BYE unended_line".bytes { panic("the goodbye is wrong") }
}

fn main() {
  program = Env.get("PROGRAM") else panic("PROGRAM isn't set")
  port = settings.port("PORT") else panic("PORT isn't set")
  command = exec.any_program(program, ["--listen", "127.0.0.1:{port}"])
  :started(server) = exec.start(command, exec.Start { output: :pipe, error: :inherit })
    else panic("the server didn't start")
  if Exec.stream(server, :output)?.next() is none { panic("the server didn't start") }

  tasks.each_index(16, client => run_shift(port, if client == 0 { 32 } else { 8 }, client))
  send_far_ahead(port)
  drop_every_load(port)
  cull_every_cell(port)
  _ = tasks.all(
    () => run_patterned_trays(port),
    () => mistype_before_reading(port),
    () => leave_last_line_unended(port),
  )

  // On Windows, :term is a kill.
  stopped = exec.stop(server, :term, 10s)
  if stopped is not :exited(0) and Process.system() is not :windows {
    panic("the server didn't stop cleanly")
  }
}
