// A scene is a test that runs the real main on a simulated network and clock. Those here are about
// the server as a whole: several clients at once, a full server and a shutdown. Those about one
// client are in scenes/, which has a file for each subject.
import tasks
import server/scenarios { checkpoint, close, send_sigterm, wait }
import ./scenes/clients { receive, send, send_bytes }

pub fn with_server(scenario: fn()) {
  scenarios.run(main, settings: ["--listen", "{clients.host}:{clients.server_port}"], scenario)
}

test "each connection has a robot of its own" with scenarios {
  with_server(() => {
    lot = "LOT P27 pine 300 2 4"
    replies = simulate(only: [], () => tasks.map_index(3, i => send(lot, "client-{i}")))
    expect replies.all(reply => reply == ["OK"])

    close("client-0")
    expect send(lot, "client-0") == ["OK"]
  })
}

// Returns all the replies to a session whose lot has the same name, whatever its species.
fn session(species: Str, connection: Str) -> List<Text> {
  commands = [
    "LOT P27 # 1 2 3",
    "TRAY P27 #:1 . #:2 / . #:3 .",
    "TRAY P27 . #:4 #:5 / #:6 . #:0",
    "TRAY P27 #:7 #:8 . / . #:9 #:10",
    "FINISH P27\nRUN",
    "STATUS\nCOLLECT\nCOLLECT\nCOLLECT",
  ]
  commands.flat_map(command => send(command.replace("#", species), connection))
}

test "clients that run at the same time get the replies that they would alone" with scenarios {
  with_server(() => {
    species = ["pine", "fir", "birch"]
    alone = species.map(name => session(name, "{name}-alone"))
    expect alone.all(replies => replies.has("RELEASE 3 complete"))
    expect simulate(only: [], () => tasks.map(species, name => session(name, name))) == alone
  })
}

// The real server takes as many clients as fit in memory, which a scene doesn't limit.
fn serve_two_clients() -> u8 {
  _ = listener.serve(
    clients.host,
    clients.server_port,
    listener.Options { ..talk.options, max_connections: 2 },
    _ => {},
    connection => talk.handle_connection(edit connection),
    talk.send_goodbye,
  )
  0
}

test "a client that there's no room for is told so, and takes nobody's robot" with scenarios {
  scenarios.run(serve_two_clients, scene: () => {
    for name in ["first", "second"] { expect send("LOT P27 pine 300 1 1", name) == ["OK"] }
    wait(1m)
    refused = send_bytes("STEP\n", 10s, "third")
    expect refused.text == "BYE busy\n" and refused.is_closed

    for name in ["first", "second"] { expect send("TRAY P27 .", name) == ["OK 1"] }
    close("first")
    expect send("STEP", "fourth") == ["OK idle"]
  })
}

test "a shutdown doesn't wait for an idle client" with scenarios {
  with_server(() => {
    expect send("LOT P27 pine 300 2 4") == ["OK"]
    since = checkpoint()
    send_sigterm()
    expect since.exit_codes() == [0]
    elapsed_ms = checkpoint().at - since.at
    expect elapsed_ms < 1000
    expect receive().text == "BYE shutting_down\n"
  })
}
