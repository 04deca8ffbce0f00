// Clients that pause, fall silent or leave their replies unread.
import server/scenarios { wait }
import ../main { with_server }
import ./clients { ScriptClient, receive, run_script, send, send_bytes, unknown_reply }

test "a line has 30 seconds to arrive, and none of it runs if it's late" with scenarios {
  with_server(() => {
    expect send_bytes("LOT P27 pine", 1s).text.is_empty()
    wait(27s)
    expect send(" 300 1 1") == ["OK"]

    // More of the line doesn't buy more time.
    expect send_bytes("TRAY P27", 20s).text.is_empty()
    late = send_bytes(" pine:4", 12s)
    expect late.is_closed
    expect late.text == "BYE idle\n"
  })
}

test "a client that's silent for an hour is told why it's dropped" with scenarios {
  with_server(() => {
    expect send("LOT P27 pine 300 2 4") == ["OK"]
    wait(59m, jumps: 2)
    expect receive().text == ""
    wait(2m)
    expect receive().text == "BYE idle\n"
  })
}

// The scene's network holds 64 KB of replies that haven't been read, and 100 of these maps are
// more.
const wide_tray = "LOT P27 pine 300 1 32\nTRAY P27{" pine:80".repeat(32)}\nRUN"

test "a client that pauses in the middle of a long reply keeps its robot" with scenarios {
  with_server(() => {
    _ = send(wide_tray)
    map = send("MAP 1")
    first = send_bytes("MAP 1\n".repeat(200), 0s).text
    wait(2m)
    expect first + receive().text == "{map.join("\n")}\n".repeat(200)
    expect send("MAP 1") == map
  })
}

// Its RUN has a reply of over 64 KB.
fn long_shift() -> List<Text> {
  tray = "TRAY P27 {List.filled(32, "pine:420 . ".repeat(16)).join("/ ")}"
  setup = "SETUP 1 1 50\nLOT P27 pine 300 32 32\n{"{tray}\n".repeat(10)}FINISH P27\n"
  ["\n", setup, "RUN\n", "COLLECT\n".repeat(10), "STATUS\n"]
}

test "a pause of under an hour changes no reply, whatever is unread" with scenarios {
  with_server(() => {
    parts = long_shift()
    unpaused = send_bytes(parts.join(""), 1s, "steady").text
    expect unpaused.ends_with(" collected=5120\nOK\n")

    sent = each(1..=parts.size)
    expect send_bytes(parts[..sent].join(""), 0s).text.is_empty()
    wait(each(45s, 59m), jumps: 2)
    expect send_bytes(parts[sent..].join(""), 1s).text == unpaused
  })
}

test "a client that stops reading is cut off after an hour" with scenarios {
  with_server(() => {
    _ = send_bytes(long_shift().join(""), 0s)
    wait(61m, jumps: 2)
    late = receive()
    expect late.is_closed and not late.text.contains("OK idle")
  })
}

test "a client can send a long script before it reads any reply" with scenarios {
  with_server(() => {
    round = "TRAY P27{" pine:80".repeat(32)}\nRUN\nCOLLECT\n"
    var client = ScriptClient.connect()
    client.connection.send("LOT P27 pine 300 1 32\n{round.repeat(1_000)}STATUS\n")
    client.connection.flush()

    // A round's replies have 39 lines, of which 32 are discards.
    replies = List.filled_by(1 + 1_000 * 39 + 2, _ => client.read_line())
    expect replies.last_items(2)
      == ["SEEDLINGS fed=32000 trays=0 grippers=0 discarded=32000 collected=0", "OK"]
  })
}

const full_row = List.filled(32, "pine:400").join(" ")

// Leaves 40 complete trays in the robot, whose maps are more than the scene's network holds.
fn complete_forty_trays(edit client: ScriptClient) {
  tray = "TRAY P {List.filled(16, full_row).join(" / ")}\n"
  client.connection.send("LOT P pine 300 16 32\n{tray.repeat(40)}RUN\n")
  while client.read_line() != "OK idle" {}
}

fn forty_maps() -> Text {
  rows = List.filled_by(16, row => "ROW {row + 1} {full_row}\n").join("")
  List.filled_by(40, i => "TRAY {i + 1} P complete 512/512\n{rows}OK\n").join("")
}

test "a mistyped command doesn't cost the client the replies that it hasn't read" with scenarios {
  with_server(() => {
    var client = ScriptClient.connect()
    complete_forty_trays(edit client)
    client.connection.send("{"COLLECT\n".repeat(40)}status\n")
    wait(3s)
    client.connection.send("STATUS\n")
    client.stop_sending()

    totals = "SEEDLINGS fed=20480 trays=0 grippers=0 discarded=0 collected=20480"
    expect client.read_to_end() == "{forty_maps()}{unknown_reply}\n{totals}\nOK\n"
  })
}

test "an unended line is reported after the replies that haven't been read" with scenarios {
  with_server(() => {
    var client = ScriptClient.connect()
    complete_forty_trays(edit client)
    client.connection.send("{"COLLECT\n".repeat(40)}STATUS")
    client.stop_sending()
    wait(3s)
    expect client.read_to_end() == "{forty_maps()}BYE unended_line\n"
  })
}

// These replies have 8 bytes each, so they come to about the 64 KB that the scene's network holds.
test "an unended line is reported even if unread replies leave no room for that" with scenarios {
  with_server(() => {
    count = each(8_189..=8_194)
    (rest, reason) = each(("STEP", "unended_line"), ("STEP".pad_end(70_000), "line_too_long"))
    expect run_script(["STEP\n".repeat(count) + rest], 10s)
      == "{"OK idle\n".repeat(count)}BYE {reason}\n"
  })
}
