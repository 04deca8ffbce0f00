// These tests run the real main on a simulated network and clock.
import sim
import tasks
import server/scenarios { checkpoint, close, send_sigterm, wait }
import ./scenes/clients { ScriptClient, receive, refusal_of, run_script, send, send_bytes }

pub fn with_server(scenario: fn()) {
  scenarios.run(main, settings: ["--listen", "{clients.host}:{clients.server_port}"], scenario)
}

test "each connection has a robot of its own" with scenarios {
  with_server(() => {
    lot = "LOT P27 pine 300 2 4"
    replies = simulate(only: [], () => tasks.map_index(3, i => send(lot, "client-{i}")))
    expect replies.all(reply => reply == ["OK"])

    close("client-0")
    expect send(lot, "client-0") == ["OK"]
  })
}

// Returns all the replies to a session whose lot has the same name, whatever its species.
fn session(species: Str, connection: Str) -> List<Text> {
  commands = [
    "LOT P27 # 1 2 3",
    "TRAY P27 #:1 . #:2 / . #:3 .",
    "TRAY P27 . #:4 #:5 / #:6 . #:0",
    "TRAY P27 #:7 #:8 . / . #:9 #:10",
    "FINISH P27\nRUN",
    "STATUS\nCOLLECT\nCOLLECT\nCOLLECT",
  ]
  commands.flat_map(command => send(command.replace("#", species), connection))
}

test "clients that run at the same time get the replies that they would alone" with scenarios {
  with_server(() => {
    species = ["pine", "fir", "birch"]
    alone = species.map(name => session(name, "{name}-alone"))
    expect alone.all(replies => replies.has("RELEASE 3 complete"))
    expect simulate(only: [], () => tasks.map(species, name => session(name, name))) == alone
  })
}

// The real server takes as many clients as fit in memory, which a scene doesn't limit.
fn serve_two_clients() -> u8 {
  _ = listener.serve(
    clients.host,
    clients.server_port,
    listener.Options { ..talk.options, max_connections: 2 },
    _ => {},
    connection => talk.handle_connection(edit connection),
    talk.send_goodbye,
  )
  0
}

test "a client that there's no room for is told so, and takes nobody's robot" with scenarios {
  scenarios.run(serve_two_clients, scene: () => {
    for name in ["first", "second"] { expect send("LOT P27 pine 300 1 1", name) == ["OK"] }
    wait(1m)
    refused = send_bytes("STEP\n", 10s, "third")
    expect refused.text == "BYE busy\n" and refused.is_closed

    for name in ["first", "second"] { expect send("TRAY P27 .", name) == ["OK 1"] }
    close("first")
    expect send("STEP", "fourth") == ["OK idle"]
  })
}

test "a line has 30 seconds to arrive, and none of it runs if it's late" with scenarios {
  with_server(() => {
    expect send_bytes("LOT P27 pine", 1s).text.is_empty()
    wait(27s)
    expect send(" 300 1 1") == ["OK"]

    // More of the line doesn't buy more time.
    expect send_bytes("TRAY P27", 20s).text.is_empty()
    late = send_bytes(" pine:4", 12s)
    expect late.is_closed
    expect late.text == "BYE idle\n"
  })
}

test "a name that isn't UTF-8 is refused like any other bad name" with scenarios {
  with_server(() => {
    expect send("LOT P27 pine 300 1 1\nTRAY P27 pine:420") == ["OK", "OK 1"]
    expect refusal_of("TRAY P27 björk:900") == "bad_name"

    in_latin_1 = concat(["TRAY P27 bj", [0xf6], "rk:900\n"])
    expect send_bytes(in_latin_1, 1s).text.starts_with("ERR bad_name ")
    expect send("MAP 1") == ["TRAY 1 P27 ungraded 1/1", "ROW 1 pine:420", "OK"]
  })
}

test "a blank line is ignored" with scenarios {
  with_server(() => {
    expect send("LOT P27 pine 300 1 1\n\n \r\nTRAY P27 .") == ["OK", "OK 1"]
  })
}

const unknown = "ERR unknown_command there is no such command"

test "a mistyped command doesn't cost the client its robot" with scenarios {
  with_server(() => {
    _ = send("LOT P pine 300 1 2\nTRAY P pine:410 pine:420\nRUN")
    for line in ["status", "HELLO 1"] { expect send(line) == [unknown] }
    expect send("COLLECT") == ["TRAY 1 P complete 2/2", "ROW 1 pine:410 pine:420", "OK"]
  })
}

test "a first command that's refused still shows that the client speaks the protocol"
    with scenarios {
  with_server(() => {
    expect refusal_of("MAP") == "bad_arguments"
    expect send("status\nSTEP") == [unknown, "OK idle"]
  })
}

const full_row = List.filled(32, "pine:400").join(" ")

// Leaves 40 complete trays in the robot, whose maps are more than the scene's network holds.
fn complete_forty_trays(edit client: ScriptClient) {
  tray = "TRAY P {List.filled(16, full_row).join(" / ")}\n"
  client.connection.send("LOT P pine 300 16 32\n{tray.repeat(40)}RUN\n")
  while client.read_line() != "OK idle" {}
}

fn forty_maps() -> Text {
  rows = List.filled_by(16, row => "ROW {row + 1} {full_row}\n").join("")
  List.filled_by(40, i => "TRAY {i + 1} P complete 512/512\n{rows}OK\n").join("")
}

test "a mistyped command doesn't cost the client the replies that it hasn't read" with scenarios {
  with_server(() => {
    var client = ScriptClient.connect()
    complete_forty_trays(edit client)
    client.connection.send("{"COLLECT\n".repeat(40)}status\n")
    wait(3s)
    client.connection.send("STATUS\n")
    client.stop_sending()

    totals = "SEEDLINGS fed=20480 trays=0 grippers=0 discarded=0 collected=20480"
    expect client.read_to_end() == "{forty_maps()}{unknown}\n{totals}\nOK\n"
  })
}

// What a script's lines are drawn from. Whether a command is accepted depends on those before it.
type LineKind = command | unknown | blank

table Line   | kind: LineKind | content: Str {
  set_up     | :command       | "SETUP 2 1 50"
  lot        | :command       | "LOT P pine 300 1 2"
  full_tray  | :command       | "TRAY P pine:410 pine:420"
  half_tray  | :command       | " TRAY P pine:430 .\r"
  finish     | :command       | "FINISH P"
  break_one  | :command       | "BREAK 3"
  cull       | :command       | "CULL 1 r1c1"
  map        | :command       | "MAP 1"
  step       | :command       | "STEP"
  run        | :command       | "RUN"
  collect    | :command       | "COLLECT"
  too_few    | :command       | "MAP"
  too_many   | :command       | "QUIT now"
  bad_name   | :command       | "FINISH P!"
  bad_number | :command       | "SLIP x"
  bad_cell   | :command       | "TRAY P pine:440 pine"
  bad_shape  | :command       | "TRAY P pine:450"
  bad_spot   | :command       | "CULL 1 pine"
  lower_case | :unknown       | "quit"
  longer     | :unknown       | "STEPS 2"
  not_first  | :unknown       | "1 RUN"
  not_ascii  | :unknown       | "é"
  empty      | :blank         | ""
  spaces     | :blank         | " \t\r"
}

fn script_of(lines: [Line]) -> Text { lines.map(line => "{line.content}\n").join("") }

test "after the first command, a refused line adds its ERR and changes no other reply" (
  drawn: List<Line>,
  is_paused: Bool,
) with scenarios {
  first_command = drawn.find_where(line => line.kind is :command) else drawn.size
  lines = drawn[first_command..]
  with_server(() => {
    // This client is never refused. A line joins its script if a trial shows that it's accepted.
    var accepted = "", accepted_replies = "", expected = ""
    for line in lines {
      if line.kind is :blank { continue }
      if line.kind is :unknown {
        expected.add("{unknown}\n")
        continue
      }

      trial = run_script(["{accepted}{line.content}\n"])
      reply = trial.strip_prefix(accepted_replies) else panic("an earlier reply changed")
      expected.add(reply)
      if reply.starts_with("ERR ") {
        expect reply.count("\n") == 1 and reply != "{unknown}\n"
      } else {
        expect reply.lines().last() is some(last) and last.starts_with("OK")
        accepted.add("{line.content}\n")
        accepted_replies.add(reply)
      }
    }

    // The last lines show what's left in the robot.
    audit = "STATUS\nMAP 1\nMAP 2\nRUN\n"
    expected.add(run_script([accepted + audit])[accepted_replies.size..])
    parts = lines.map(line => "{line.content}\n") + [audit]
    expect run_script(parts, if is_paused { 3s } else { 0s }) == expected
  })
}

test "whatever follows an unknown first command is ignored" (lines: List<Line>) with scenarios {
  blanks = script_of(lines.filter(line => line.kind is :blank))
  first = lines.first_where(line => line.kind is :unknown)?.content else "HELLO"
  with_server(() => {
    expect run_script(["{blanks}{first}\n{script_of(lines)}STATUS\nSTEP"]) == "{unknown}\n"
  })
}

test "an HTTP request gets no reply if it comes first, and is refused like any line later"
    with scenarios {
  with_server(() => {
    request = "POST / HTTP/1.1\r\n\r\nSTEP\n"
    expect run_script([request + each("", "STEP")]) == ""
    expect run_script(["STEP\n", request], each(0s, 1s)) == "OK idle\n{unknown}\nOK idle\n"
  })
}

test "nothing runs after QUIT, an unknown first command or an overlong line" with scenarios {
  with_server(() => {
    endings: List<(Text, Text)> = [
      ("QUIT", "OK\n"),
      ("HELLO", "ERR unknown_command there is no such command\n"),
      ("LOT {"a".repeat(70_000)}", "BYE line_too_long\n"),
    ]
    for i, (line, goodbye) in endings {
      reply = send_bytes("{line}\nLOT P27 pine 300 2 4\n", 5s, "client-{i}")
      expect reply.text == goodbye
      expect reply.is_closed
    }
  })
}

test "a script with no final newline is told that its last command wasn't run" with scenarios {
  with_server(() => {
    expect run_script(["LOT P pine 300 1 1\nTRAY P pine:400\nRUN\nCOLLECT"])
      == "OK\nOK 1\nGRADE 1 kept=1 discarded=0\nRELEASE 1 complete\nOK idle\nBYE unended_line\n"
    expect run_script(["QUIT"]) == "BYE unended_line\n"
  })
}

test "an unended line isn't reported as one if it's blank, too long or ignored" with scenarios {
  with_server(() => {
    expect run_script(["STEP\n \r"]) == "OK idle\n"
    expect run_script(["STEP\n{"a".repeat(70_000)}"]) == "OK idle\nBYE line_too_long\n"
    expect run_script(["QUIT\nSTATUS"]) == "OK\n"
    expect run_script(["\n\nHELLO\nSTATUS\nSTEP"]) == "{unknown}\n"
  })
}

test "an unended line is reported after the replies that haven't been read" with scenarios {
  with_server(() => {
    var client = ScriptClient.connect()
    complete_forty_trays(edit client)
    client.connection.send("{"COLLECT\n".repeat(40)}STATUS")
    client.stop_sending()
    wait(3s)
    expect client.read_to_end() == "{forty_maps()}BYE unended_line\n"
  })
}

test "wherever a script is cut, its whole lines are answered and the rest is reported" (
  lines: List<Line>,
  is_paused: Bool,
) with scenarios {
  whole_lines = "STEP\n{script_of(lines)}"
  last = sim.one_of(Line.all).content
  rest = last.first_bytes(Sim.below(last.size + 1))
  goodbye = if rest.chars.all(c => c is ' ' | '\t' | '\r') { "" } else { "BYE unended_line\n" }
  with_server(() => {
    expect run_script([whole_lines, rest], if is_paused { 3s } else { 0s })
      == run_script([whole_lines]) + goodbye
  })
}

test "a line is too long at the same size, whether or not it has an ending" with scenarios {
  with_server(() => {
    size = each(65_535..=65_538)
    line = each("STEP", "").pad_end(size) + each("", "\r")
    is_refused = run_script(["{line}\n"]) == "BYE line_too_long\n"
    expect is_refused == (size > 65_536)

    goodbye = if line.is_blank() { "" } else { "BYE unended_line\n" }
    expect run_script([line]) == if is_refused { "BYE line_too_long\n" } else { goodbye }
  })
}

// These replies have 8 bytes each, so they come to about the 64 KB that the scene's network holds.
test "an unended line is reported even if unread replies leave no room for that" with scenarios {
  with_server(() => {
    count = each(8_189..=8_194)
    (rest, reason) = each(("STEP", "unended_line"), ("STEP".pad_end(70_000), "line_too_long"))
    expect run_script(["STEP\n".repeat(count) + rest], 10s)
      == "{"OK idle\n".repeat(count)}BYE {reason}\n"
  })
}

test "a client that's silent for an hour is told why it's dropped" with scenarios {
  with_server(() => {
    expect send("LOT P27 pine 300 2 4") == ["OK"]
    wait(59m, jumps: 2)
    expect receive().text == ""
    wait(2m)
    expect receive().text == "BYE idle\n"
  })
}

// The scene's network holds 64 KB of replies that haven't been read, and 100 of these maps are
// more.
const wide_tray = "LOT P27 pine 300 1 32\nTRAY P27{" pine:80".repeat(32)}\nRUN"

test "a client that pauses in the middle of a long reply keeps its robot" with scenarios {
  with_server(() => {
    _ = send(wide_tray)
    map = send("MAP 1")
    first = send_bytes("MAP 1\n".repeat(200), 0s).text
    wait(2m)
    expect first + receive().text == "{map.join("\n")}\n".repeat(200)
    expect send("MAP 1") == map
  })
}

// Its RUN has a reply of over 64 KB.
fn long_shift() -> List<Text> {
  tray = "TRAY P27 {List.filled(32, "pine:420 . ".repeat(16)).join("/ ")}"
  setup = "SETUP 1 1 50\nLOT P27 pine 300 32 32\n{"{tray}\n".repeat(10)}FINISH P27\n"
  ["\n", setup, "RUN\n", "COLLECT\n".repeat(10), "STATUS\n"]
}

test "a pause of under an hour changes no reply, whatever is unread" with scenarios {
  with_server(() => {
    parts = long_shift()
    unpaused = send_bytes(parts.join(""), 1s, "steady").text
    expect unpaused.ends_with(" collected=5120\nOK\n")

    sent = each(1..=parts.size)
    expect send_bytes(parts[..sent].join(""), 0s).text.is_empty()
    wait(each(45s, 59m), jumps: 2)
    expect send_bytes(parts[sent..].join(""), 1s).text == unpaused
  })
}

test "a client that stops reading is cut off after an hour" with scenarios {
  with_server(() => {
    _ = send_bytes(long_shift().join(""), 0s)
    wait(61m, jumps: 2)
    late = receive()
    expect late.is_closed and not late.text.contains("OK idle")
  })
}

test "a client can send a long script before it reads any reply" with scenarios {
  with_server(() => {
    round = "TRAY P27{" pine:80".repeat(32)}\nRUN\nCOLLECT\n"
    var client = ScriptClient.connect()
    client.connection.send("LOT P27 pine 300 1 32\n{round.repeat(1_000)}STATUS\n")
    client.connection.flush()

    // A round's replies have 39 lines, of which 32 are discards.
    replies = List.filled_by(1 + 1_000 * 39 + 2, _ => client.read_line())
    expect replies.last_items(2)
      == ["SEEDLINGS fed=32000 trays=0 grippers=0 discarded=32000 collected=0", "OK"]
  })
}

test "a shutdown doesn't wait for an idle client" with scenarios {
  with_server(() => {
    expect send("LOT P27 pine 300 2 4") == ["OK"]
    since = checkpoint()
    send_sigterm()
    expect since.exit_codes() == [0]
    elapsed_ms = checkpoint().at - since.at
    expect elapsed_ms < 1000
    expect receive().text == "BYE shutting_down\n"
  })
}
