// Tries the built server over real sockets, for what a scene can't show:
// - a robot that's full of the largest trays, while other clients are at work, and then with all
//   that may be sent ahead, with every load dropped and with every cell culled
// - the slowest RUN that's known, whose time it logs
// - that a mistyped command or an unended line costs no reply that's still unread.
//
// PROGRAM has the server's path, and PORT a free port.
import exec
import net
import random
import settings
import tasks
import unix
import server/listener

// These are the limits that README.md gives.
const max_trays = 100
const max_side = 32
const max_cells = max_side * max_side
const max_grippers = 16
const max_sent_ahead = 8 << 20
const longest_name = "n".repeat(32)

const set_up_largest_bar = "SETUP {max_grippers} 2 50"

// It keeps the socket, since dropping that would close the connection.
type Client { socket: net.Conn, connection: listener.Connection }

fn Client.connect(port: net.Port) -> Client {
  socket = net.connect("127.0.0.1", port)
  connection = listener.wrap_outgoing(socket.id(), 60s)
  Client { socket, connection }
}

fn Client.send(edit self, text: Str) { @connection.send(text) }

fn Client.read_line(edit self) -> Text { @connection.read_line(1 << 16).utf8_lossy() }

// Returns the reply's lines of data.
fn Client.read_reply(edit self) -> List<Text> {
  var lines = List<Text>()
  loop {
    line = @read_line()
    if line.starts_with("ERR") { panic("a command was refused") }
    if line.starts_with("OK") { return lines }
    lines.push(line)
  }
}

fn Client.ask(edit self, command: Str) -> List<Text> {
  @send("{command}\n")
  @read_reply()
}

// Declares a lot of square trays, with the longest names and leaf area, and fills the robot with
// it.
fn Client.fill_robot(edit self, side: Int, next_tray: fn() -> Text) {
  _ = @ask("LOT {longest_name} {longest_name} {Int.max_value()} {side} {side}")
  for _ in 0..max_trays { _ = @ask(next_tray()) }
}

// The command that feeds in a tray of that lot.
fn tray_command(cells: [Text], side: Int) -> Text {
  "TRAY {longest_name} {cells.chunks(side).map(row => row.join(" ")).join(" / ")}"
}

// Half of each tray's seedlings are weak, so exactly half of the trays can be completed.
fn half_weak_tray(edit rng: random.Rng, side: Int) -> Text {
  var cells = List.filled_by(side * side, cell => "{longest_name}:{Int.max_value() - cell % 2}")
  rng.shuffle(edit cells)
  tray_command(cells, side)
}

// Collects a full robot's trays, and returns how many of their discards have this cause.
fn Client.collect_and_count(edit self, cause: Str) -> Int {
  maps = List.filled_by(max_trays, _ => @ask("COLLECT"))
  maps.sum(map => map.count(line => line.ends_with(" {cause}")))
}

// The robot has to be empty, so that every seedling that wasn't collected was discarded.
fn Client.check_totals(edit self, fed: Int, collected: Int) {
  if @ask("STATUS").last() != final_totals(fed, collected) { panic("the totals are wrong") }
}

fn final_totals(fed: Int, collected: Int) -> Text {
  "SEEDLINGS fed={fed} trays=0 grippers=0 discarded={fed - collected} collected={collected}"
}

fn run_shift(port: net.Port, side: Int, seed: Int) {
  var client = Client.connect(port), rng = random.new(seed)
  _ = client.ask(set_up_largest_bar)
  client.fill_robot(side, () => half_weak_tray(edit rng, side))
  _ = client.ask("FINISH {longest_name}")
  _ = client.ask("RUN")

  var complete = 0, empty = 0
  for _ in 0..max_trays {
    map = client.ask("COLLECT")
    if map.size != 1 + side + side * side / 2 { panic("a map has the wrong number of lines") }
    if map[0].contains(" complete ") { complete += 1 }
    if map[0].contains(" empty ") { empty += 1 }
  }

  if complete != max_trays / 2 or empty != max_trays / 2 { panic("the yield is wrong") }
}

// The slowest RUN that's known, which README.md describes.
fn run_patterned_trays(port: net.Port) {
  var client = Client.connect(port), rng = random.new(1)
  _ = client.ask("SETUP 16 1 50")
  _ = client.ask("LOT P pine 300 32 32")
  for number in 1..=max_trays {
    rows = List.filled_by(32, _ => if number <= 33 {
      var pattern = List.filled(8, "pine:400 ") + List.filled(8, ". ")
      rng.shuffle(edit pattern)
      pattern.join("").repeat(2)
    } else {
      ". pine:400 pine:400 pine:400 ".repeat(8)
    })

    _ = client.ask("TRAY P {rows.join("/ ")}")
  }

  _ = client.ask("FINISH P")
  start = Clock.monotonic()
  complete = client.ask("RUN").count(line => line.ends_with(" complete"))
  Log.line("the patterned RUN took {Clock.monotonic() - start}")

  seedlings = 33 * max_cells / 2 + 67 * max_cells * 3 / 4
  if complete != seedlings / max_cells { panic("the yield is wrong") }
}

// While the robot is full of the largest trays, sends all that it may before it reads any more.
fn send_far_ahead(port: net.Port) {
  var client = Client.connect(port), rng = random.new(1)
  tray = half_weak_tray(edit rng, max_side)
  client.fill_robot(max_side, () => tray)

  // The maps are more than the sockets hold, so the server has to keep the rest while it waits.
  // Blank lines pad the script to exactly the limit.
  more_trays = max_trays / 2
  script = "MAP 1\n".repeat(200) + "RUN\n" + "COLLECT\n{tray}\n".repeat(more_trays)
  last_line = "STATUS\n"
  client.send(script.pad_end(max_sent_ahead - last_line.size, '\n') + last_line)
  loop {
    line = client.read_line()
    if line.starts_with("ERR") { panic("a command was refused") }
    if line.starts_with("SEEDLINGS fed={(max_trays + more_trays) * max_cells} ") { return }
  }
}

// Every gripper slips on every pick, so all but one of a full robot's trays are emptied by drops.
fn drop_every_load(port: net.Port) {
  var client = Client.connect(port), rng = random.new(1)
  _ = client.ask(set_up_largest_bar)
  client.fill_robot(max_side, () => half_weak_tray(edit rng, max_side))
  _ = client.ask("FINISH {longest_name}")

  slips = List.filled_by(max_grippers, gripper => "SLIP {gripper + 1}\n").join("")
  loop {
    client.send("{slips}STEP\n")
    for _ in 0..max_grippers { _ = client.read_reply() }
    if client.read_reply().is_empty() { break }
  }

  good_per_tray = max_cells / 2
  if client.collect_and_count("dropped") != (max_trays - 1) * good_per_tray {
    panic("the maps have the wrong number of drops")
  }

  client.check_totals(fed: max_trays * max_cells, collected: good_per_tray)
}

// Every cell of a full robot's trays is culled, while the grippers hold a load.
fn cull_every_cell(port: net.Port) {
  var client = Client.connect(port)

  // Only the last cell is empty, so the load is one seedling, from the second tray's first cell.
  sown = max_cells - 1
  tray = tray_command(List.filled(sown, "{longest_name}:{Int.max_value()}") + ["."], max_side)
  client.fill_robot(max_side, () => tray)

  // It takes a step to grade each tray, one to choose the donor and one to pick.
  for _ in 0..max_trays + 2 { _ = client.ask("STEP") }

  for number in 1..=max_trays {
    first = Int(number == 2)
    for cell in first..sown {
      client.send("CULL {number} r{cell / max_side + 1}c{cell % max_side + 1}\n")
    }

    for _ in first..sown { _ = client.read_reply() }
  }

  _ = client.ask("FINISH {longest_name}")
  _ = client.ask("RUN")
  fed = max_trays * sown
  if client.collect_and_count("culled") != fed - 1 {
    panic("the maps have the wrong number of culls")
  }

  client.check_totals(fed, collected: 1)
}

// Leaves 40 complete trays of 16 by 32 in the robot, and asks for their maps without reading them.
fn collect_forty_trays(edit client: Client) {
  _ = client.ask("LOT P pine 300 16 32")
  tray = "TRAY P {List.filled(16, "pine:400 ".repeat(32)).join("/ ")}"
  for _ in 0..40 { _ = client.ask(tray) }
  _ = client.ask("RUN")
  client.send("COLLECT\n".repeat(40))
}

fn read_forty_maps(edit client: Client) {
  for _ in 0..40 {
    if client.read_reply().size != 1 + 16 { panic("a map has the wrong number of lines") }
  }
}

// A real socket that's sent more after it has closed is reset, and loses what it hadn't delivered.
fn mistype_before_reading(port: net.Port) {
  var client = Client.connect(port)
  collect_forty_trays(edit client)
  client.send("status\n")
  _ = tasks.sleep(3s)  // A server that was closing would only wait 2 seconds for more input.
  client.send("STATUS\n")

  read_forty_maps(edit client)
  if not client.read_line().starts_with("ERR unknown_command ") { panic("it wasn't refused") }

  fed = 40 * 16 * 32
  if client.read_reply() != [final_totals(fed, collected: fed)] { panic("the totals are wrong") }
}

fn leave_last_line_unended(port: net.Port) {
  var client = Client.connect(port)
  collect_forty_trays(edit client)
  client.send("STATUS")
  Net.shutdown(client.socket)
  _ = tasks.sleep(3s)

  read_forty_maps(edit client)
  if client.read_line() != "BYE unended_line" { panic("the goodbye is wrong") }
}

fn main() {
  program = Env.get("PROGRAM") else panic("PROGRAM isn't set")
  port = settings.port("PORT") else panic("PORT isn't set")
  command = exec.any_program(program, ["--listen", "127.0.0.1:{port}"])
  :started(server) = exec.start(command, exec.Start { output: :pipe, error: :inherit })
    else panic("the server didn't start")
  if Exec.stream(server, :output)?.next() is none { panic("the server didn't start") }

  tasks.each_index(16, client => run_shift(port, if client == 0 { max_side } else { 8 }, client))
  send_far_ahead(port)
  drop_every_load(port)
  cull_every_cell(port)
  _ = tasks.all(
    () => run_patterned_trays(port),
    () => mistype_before_reading(port),
    () => leave_last_line_unended(port),
  )

  // On Windows, :term is a kill.
  stopped = exec.stop(server, :term, 10s)
  if stopped is not :exited(0) and Process.system() is not :windows {
    panic("the server didn't stop cleanly")
  }
}
