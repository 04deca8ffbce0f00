// These tests run the real main on a simulated network and clock.
import sim
import tasks
import server/scenarios { checkpoint, close, send_sigterm, wait }
import ./scenes/clients { ScriptClient, receive, refusal_of, run_script, send, send_bytes }

fn with_server(scenario: fn()) {
  scenarios.run(main, settings: ["--listen", "{clients.host}:{clients.server_port}"], scenario)
}

test "a lot is declared once" with scenarios {
  with_server(() => {
    expect send("LOT P27 pine 300 2 4") == ["OK"]
    expect send("LOT P27 fir 100 1 1") == ["ERR lot_exists a lot already has that name"]
    expect refusal_of("LOT P28 pine") == "bad_arguments"
    expect send("LOT P28 pine 300 2 4\r") == ["OK"]
  })
}

test "a robot has room for a thousand lots" with scenarios {
  with_server(() => {
    lines = List.filled_by(1_000, i => "LOT L{i} pine 300 2 4")
    expect send(lines.join("\n")).count(reply => reply == "OK") == 1_000
    expect refusal_of("LOT more pine 300 2 4") == "too_many_lots"
  })
}

test "trays are numbered as they're fed in, and their maps show what was described" with scenarios {
  with_server(() => {
    expect send("LOT P27 pine 300 2 2") == ["OK"]
    expect send("TRAY P27 . . / . .") == ["OK 1"]
    expect send("TRAY P27 pine:420 . / birch:900 pine:80") == ["OK 2"]
    expect send("MAP 2")
      == ["TRAY 2 P27 ungraded 3/4", "ROW 1 pine:420 .", "ROW 2 birch:900 pine:80", "OK"]
    expect refusal_of("MAP 3") == "no_such_tray"
  })
}

test "a tray that doesn't fit a lot is refused, and takes no number" with scenarios {
  with_server(() => {
    expect refusal_of("TRAY P27 . . / . .") == "no_such_lot"
    expect send("LOT P27 pine 300 2 2") == ["OK"]
    for cells in [". . . .", ". / . . .", ". . / . . /", ". . / . . / . .", "/"] {
      expect refusal_of("TRAY P27 {cells}") == "wrong_shape"
    }

    expect send("TRAY P27 . . / . .") == ["OK 1"]
  })
}

test "a robot has room for a hundred trays" with scenarios {
  with_server(() => {
    expect send("LOT P27 pine 300 1 1") == ["OK"]
    expect send(List.filled(100, "TRAY P27 pine:420").join("\n")).last() == "OK 100"
    expect refusal_of("TRAY P27 pine:420") == "too_many_trays"
  })
}

test "a released tray takes up room until it's collected" with scenarios {
  with_server(() => {
    _ = send("LOT P27 pine 300 1 1\n{List.filled(100, "TRAY P27 pine:420").join("\n")}")
    expect send("RUN").count(line => line.starts_with("RELEASE")) == 100
    expect refusal_of("TRAY P27 pine:420") == "too_many_trays"
    expect send("COLLECT").first() == "TRAY 1 P27 complete 1/1"
    expect send("TRAY P27 pine:420") == ["OK 101"]
  })
}

test "a full robot doesn't wait for a sparse tray that it has no room for" with scenarios {
  with_server(() => {
    _ = send(List.filled_by(34, i => "LOT L{i} pine 300 1 4").join("\n"))

    // No lot has more than three trays, and none of those is sparse.
    trays = List.filled_by(100, i => "TRAY L{i / 3} pine:420 pine:420 pine:420 .")
    expect send(trays.join("\n")).last() == "OK 100"
    expect send("RUN").filter(line => not line.starts_with("GRADE")) == [
      "DONOR 2 crowded", "PICK 2 g4=r1c1", "PLANT 1 g4=r1c4", "RELEASE 1 complete",
      "PICK 2 g4=r1c2", "PLANT 3 g4=r1c4", "RELEASE 3 complete", "OK idle",
    ]
    expect send("COLLECT").first() == "TRAY 1 L0 complete 4/4"
    expect send("TRAY L33 pine:420 . . .") == ["OK 101"]
  })
}

test "grading blows out weak seedlings and other species, and records why" with scenarios {
  with_server(() => {
    expect send("LOT P27 pine 300 2 3") == ["OK"]
    expect send("TRAY P27 pine:300 pine:299 . / birch:900 Pine:1 pine:0") == ["OK 1"]
    expect send("RUN") == ["GRADE 1 kept=1 discarded=4", "OK idle"]
    expect send("MAP 1") == [
      "TRAY 1 P27 waiting 1/6",
      "ROW 1 pine:300 . .",
      "ROW 2 . . .",
      "DISCARD r1c2 pine:299 weak",
      "DISCARD r2c1 birch:900 wrong_species",
      "DISCARD r2c2 Pine:1 wrong_species",
      "DISCARD r2c3 pine:0 weak",
      "OK",
    ]
    expect send("COLLECT") == ["OK none"]
  })
}

test "a full or an empty tray is released, and is collected once" with scenarios {
  with_server(() => {
    expect send("LOT P27 pine 300 1 2") == ["OK"]
    expect send("TRAY P27 pine:420 pine:510\nTRAY P27 . pine:80") == ["OK 1", "OK 2"]
    expect send("STEP") == ["GRADE 1 kept=2 discarded=0", "OK"]
    expect send("COLLECT") == ["OK none"]
    expect send("RUN")
      == ["RELEASE 1 complete", "GRADE 2 kept=0 discarded=1", "RELEASE 2 empty", "OK idle"]
    expect send("STEP") == ["OK idle"]

    expect send("COLLECT") == ["TRAY 1 P27 complete 2/2", "ROW 1 pine:420 pine:510", "OK"]
    expect send("COLLECT")
      == ["TRAY 2 P27 empty 0/2", "ROW 1 . .", "DISCARD r1c2 pine:80 weak", "OK"]
    expect send("COLLECT") == ["OK none"]
    expect refusal_of("MAP 1") == "no_such_tray"
    expect send("TRAY P27 . .") == ["OK 3"]
  })
}

test "the status accounts for seedlings after their tray has left" with scenarios {
  with_server(() => {
    expect send("LOT P27 pine 300 1 2") == ["OK"]
    for cells in ["pine:420 pine:510", ". pine:80", "pine:90 pine:330"] {
      _ = send("TRAY P27 {cells}")
    }

    _ = send("RUN\nCOLLECT\nCOLLECT")
    expect send("STATUS") == [
      "TRAY 3 P27 waiting 1/2",
      "SEEDLINGS fed=5 trays=1 grippers=0 discarded=2 collected=2",
      "OK",
    ]
  })
}

test "one trip fills three gaps, and the map says where each seedling came from" with scenarios {
  with_server(() => {
    _ = send("LOT P27 pine 300 2 4")
    _ = send("TRAY P27 pine:410 pine:80 pine:430 . / pine:450 pine:460 birch:900 pine:480")
    _ = send("TRAY P27 pine:510 . . pine:20 / pine:550 pine:560 pine:570 .")
    expect send("STEP\nSTEP\nSTEP\nSTEP").filter(line => line != "OK") == [
      "GRADE 1 kept=5 discarded=2",
      "GRADE 2 kept=4 discarded=1",
      "DONOR 2 sparse",
      "PICK 2 g2=r2c1 g3=r2c2 g4=r2c3",
    ]
    expect send("STATUS") == [
      "TRAY 1 P27 waiting 5/8",
      "TRAY 2 P27 donor 1/8",
      "GRIPPER 2 pine:550@t2r2c1",
      "GRIPPER 3 pine:560@t2r2c2",
      "GRIPPER 4 pine:570@t2r2c3",
      "SEEDLINGS fed=12 trays=6 grippers=3 discarded=3 collected=0",
      "OK",
    ]
    expect send("RUN")
      == ["PLANT 1 g2=r1c2 g4=r1c4", "PLANT 1 g3=r2c3", "RELEASE 1 complete", "OK idle"]
    expect send("COLLECT") == [
      "TRAY 1 P27 complete 8/8",
      "ROW 1 pine:410 pine:550@t2r2c1 pine:430 pine:570@t2r2c3",
      "ROW 2 pine:450 pine:460 pine:560@t2r2c2 pine:480",
      "DISCARD r1c2 pine:80 weak",
      "DISCARD r2c3 birch:900 wrong_species",
      "OK",
    ]
  })
}

test "a finished lot gives up its last tray, and takes no more" with scenarios {
  with_server(() => {
    expect refusal_of("FINISH P27") == "no_such_lot"
    _ = send("LOT P27 pine 300 1 2\nTRAY P27 pine:420 .\nRUN")
    expect send("FINISH P27\nFINISH P27") == ["OK", "OK"]
    expect refusal_of("TRAY P27 . pine:420") == "lot_finished"
    expect send("RUN") == ["RELEASE 1 partial", "OK idle"]
    expect send("COLLECT") == ["TRAY 1 P27 partial 1/2", "ROW 1 pine:420 .", "OK"]
  })
}

test "the bar and the meaning of sparse can be set until the first tray" with scenarios {
  with_server(() => {
    expect send("LOT P27 pine 1 1 7\nSETUP 2 4 60") == ["OK", "OK"]
    _ = send("TRAY P27 . pine:1 pine:1 pine:1 . pine:1 pine:1")
    _ = send("TRAY P27 pine:1 pine:1 pine:1 . pine:1 . .")  // 57% full
    expect refusal_of("SETUP 4 1 50") == "already_started"
    expect send("RUN")[2..] == [
      "DONOR 2 sparse",
      "PICK 2 g1=r1c1 g2=r1c5",
      "PLANT 1 g1=r1c1 g2=r1c5",
      "RELEASE 1 complete",
      "OK idle",
    ]
  })
}

const no_seedlings = "SEEDLINGS fed=0 trays=0 grippers=0 discarded=0 collected=0"

test "a fault or a repair is refused unless it names a gripper on the bar" with scenarios {
  with_server(() => {
    for line in ["BREAK 5", "SLIP 0", "REPAIR 9223372036854775807"] {
      expect refusal_of(line) == "no_such_gripper"
    }

    expect refusal_of("REPAIR x") == "bad_number"
    expect refusal_of("BREAK") == "bad_arguments"
    expect send("STATUS") == [no_seedlings, "OK"]
    expect send("SETUP 5 1 50\nBREAK 5") == ["OK", "OK"]
  })
}

test "the status lists each fault, until a repair or a new bar" with scenarios {
  with_server(() => {
    expect send("SLIP 4\nBREAK 2\nSLIP 2\nREPAIR 1") == ["OK", "OK", "OK", "OK"]
    expect send("STATUS") == ["FAULT 2 broken", "FAULT 4 slipping", no_seedlings, "OK"]
    expect send("STATUS", "other") == [no_seedlings, "OK"]

    _ = send("REPAIR 2\nBREAK 4")
    expect send("STATUS") == ["FAULT 4 broken", no_seedlings, "OK"]

    expect send("SLIP 1\nSETUP 2 1 50") == ["OK", "OK"]
    expect send("STATUS") == [no_seedlings, "OK"]
    expect send("BREAK 1\nBREAK 2\nRUN") == ["OK", "OK", "OK idle"]

    _ = send("LOT P pine 300 1 1\nTRAY P .")
    expect refusal_of("SETUP 2 1 50") == "already_started"
    expect send("STATUS")
      == ["TRAY 1 P ungraded 0/1", "FAULT 1 broken", "FAULT 2 broken", no_seedlings, "OK"]
  })
}

const two_trays = """
  LOT P pine 300 1 6
  TRAY P pine:410 . . pine:440 pine:450 pine:460
  TRAY P pine:510 pine:520 pine:530 . . pine:80
  """

const opening: List<Text> = [
  "GRADE 1 kept=4 discarded=0",
  "GRADE 2 kept=3 discarded=1",
  "DONOR 2 sparse",
]

test "a pick is chosen as though the broken grippers were missing" with scenarios {
  with_server(() => {
    _ = send(two_trays, "sound")
    expect send("RUN", "sound")
      == opening
        + ["PICK 2 g3=r1c1 g4=r1c2", "PLANT 1 g3=r1c2 g4=r1c3", "RELEASE 1 complete", "OK idle"]

    _ = send("{two_trays}\nBREAK 3", "one")
    expect send("RUN", "one")
      == opening
        + ["PICK 2 g1=r1c1 g2=r1c2", "PLANT 1 g1=r1c2 g2=r1c3", "RELEASE 1 complete", "OK idle"]

    _ = send("{two_trays}\nBREAK 3\nBREAK 2", "two")
    expect send("RUN", "two")
      == opening + [
        "PICK 2 g4=r1c1", "PLANT 1 g4=r1c2", "PICK 2 g4=r1c2", "PLANT 1 g4=r1c3",
        "RELEASE 1 complete", "OK idle",
      ]
  })
}

test "with every gripper broken, it does all but the picks until a repair" with scenarios {
  with_server(() => {
    _ = send("SETUP 1 1 50\n{two_trays}\nBREAK 1\nFINISH P")
    _ = send("LOT Q fir 300 1 2\nTRAY Q fir:400 .\nFINISH Q")
    expect send("RUN") == [
      "GRADE 1 kept=4 discarded=0",
      "GRADE 2 kept=3 discarded=1",
      "GRADE 3 kept=1 discarded=0",
      "DONOR 2 sparse",
      "RELEASE 3 partial",
      "OK stalled",
    ]
    expect send("STEP") == ["OK stalled"]
    expect send("REPAIR 1") == ["OK"]
    expect send("RUN") == [
      "PICK 2 g1=r1c1", "PLANT 1 g1=r1c2", "PICK 2 g1=r1c2", "PLANT 1 g1=r1c3",
      "RELEASE 1 complete", "RELEASE 2 partial", "OK idle",
    ]
  })
}

test "a donor that's waiting for a fuller tray isn't a stall" with scenarios {
  with_server(() => {
    _ = send("SETUP 1 1 50\nLOT P pine 1 1 4\nTRAY P pine:1 pine:1 pine:1 .")
    _ = send("TRAY P pine:1 pine:1 . .\nRUN\nBREAK 1\nTRAY P pine:1 pine:1 . .")
    expect send("RUN") == ["GRADE 3 kept=2 discarded=0", "OK idle"]
    expect send("FINISH P\nRUN") == ["OK", "OK stalled"]
  })
}

const four_steps = "STEP\nSTEP\nSTEP\nSTEP"

test "a slipping gripper drops one seedling, which goes on the donor's map" with scenarios {
  with_server(() => {
    _ = send("{two_trays}\nSLIP 4\nSLIP 4")
    expect send("RUN")
      == opening + [
        "PICK 2 g3=r1c1 g4=r1c2",
        "DROP 2 g4=r1c2",
        "PLANT 1 g3=r1c2",
        "PICK 2 g4=r1c3",
        "PLANT 1 g4=r1c3",
        "RELEASE 1 complete",
        "RELEASE 2 empty",
        "OK idle",
      ]
    expect send("MAP 2") == [
      "TRAY 2 P empty 0/6",
      "ROW 1 . . . . . .",
      "DISCARD r1c6 pine:80 weak",
      "DISCARD r1c2 pine:520 dropped",
      "OK",
    ]
    expect send("STATUS") == [
      "TRAY 1 P complete 6/6",
      "TRAY 2 P empty 0/6",
      "SEEDLINGS fed=8 trays=6 grippers=0 discarded=2 collected=0",
      "OK",
    ]
  })
}

test "a gripper that breaks during a trip drops its seedling at the next action" with scenarios {
  with_server(() => {
    _ = send("{two_trays}\n{four_steps}\nBREAK 3")
    expect send("STATUS") == [
      "TRAY 1 P waiting 4/6",
      "TRAY 2 P donor 1/6",
      "GRIPPER 3 pine:510@t2r1c1",
      "GRIPPER 4 pine:520@t2r1c2",
      "FAULT 3 broken",
      "SEEDLINGS fed=8 trays=5 grippers=2 discarded=1 collected=0",
      "OK",
    ]
    expect send("RUN") == [
      "DROP 2 g3=r1c1", "PLANT 1 g4=r1c2", "PICK 2 g4=r1c3", "PLANT 1 g4=r1c3",
      "RELEASE 1 complete", "RELEASE 2 empty", "OK idle",
    ]
    expect send("STATUS").has("FAULT 3 broken")
  })
}

test "a gripper that's repaired in time keeps its seedling" with scenarios {
  with_server(() => {
    _ = send("{two_trays}\n{four_steps}\nBREAK 3\nSLIP 4\nREPAIR 3\nREPAIR 4")
    expect send("RUN") == ["PLANT 1 g3=r1c2 g4=r1c3", "RELEASE 1 complete", "OK idle"]
  })
}

test "a trip is over if its whole load is dropped" with scenarios {
  with_server(() => {
    _ = send("{two_trays}\nSLIP 3\nSLIP 4\nFINISH P")
    expect send("RUN")
      == opening + [
        "PICK 2 g3=r1c1 g4=r1c2",
        "DROP 2 g3=r1c1 g4=r1c2",
        "PICK 2 g4=r1c3",
        "PLANT 1 g4=r1c2",
        "RELEASE 2 empty",
        "RELEASE 1 partial",
        "OK idle",
      ]
    _ = send("COLLECT\nCOLLECT")
    expect send("STATUS") == ["SEEDLINGS fed=8 trays=0 grippers=0 discarded=3 collected=5", "OK"]
  })
}

test "a seedling that's dropped on its second move shows its origin" with scenarios {
  with_server(() => {
    _ = send("SETUP 1 1 25\nLOT P pine 300 1 5\nTRAY P . pine:420 pine:430 . .")
    _ = send("TRAY P . . . . pine:550\nRUN")
    _ = send("TRAY P pine:610 pine:620 pine:630 pine:640 .\nFINISH P\nSLIP 1")
    expect send("RUN") == [
      "GRADE 3 kept=4 discarded=0",
      "DONOR 1 finishing",
      "PICK 1 g1=r1c1",
      "DROP 1 g1=r1c1",
      "PICK 1 g1=r1c2",
      "PLANT 3 g1=r1c5",
      "RELEASE 3 complete",
      "RELEASE 1 partial",
      "OK idle",
    ]
    expect send("MAP 1") == [
      "TRAY 1 P partial 1/5",
      "ROW 1 . . pine:430 . .",
      "DISCARD r1c1 pine:550@t2r1c5 dropped",
      "OK",
    ]
  })
}

test "a drop finds its emptied donor, though an older tray left during the trip" with scenarios {
  with_server(() => {
    _ = send("LOT P pine 1 1 4\nTRAY P . . . .\nRUN")
    _ = send("TRAY P pine:1 pine:2 . .\nTRAY P pine:3 pine:4 . .\nFINISH P")
    expect send(four_steps).has("PICK 3 g3=r1c1 g4=r1c2")
    expect send("COLLECT").first() == "TRAY 1 P empty 0/4"
    expect send("SLIP 4\nSTEP") == ["OK", "DROP 3 g4=r1c2", "OK"]
    expect send("BREAK 3\nRUN")
      == ["OK", "DROP 3 g3=r1c1", "RELEASE 3 empty", "RELEASE 2 partial", "OK idle"]
    expect send("MAP 3")[2..]
      == ["DISCARD r1c2 pine:4 dropped", "DISCARD r1c1 pine:3 dropped", "OK"]
  })
}

// The first of these has one gap, so it takes a cull to give it a second.
const inspected_trays = """
  LOT P pine 300 1 6
  TRAY P pine:410 pine:420 . pine:440 pine:450 pine:460
  TRAY P pine:510 pine:520 pine:530 . . pine:80
  """

fn steps(count: Int) -> Text { List.filled(count, "STEP").join("\n") }

test "a culled seedling is discarded, and its gap is filled like any other" with scenarios {
  with_server(() => {
    _ = send("{inspected_trays}\n{steps(2)}")
    expect send("CULL 1 r1c5") == ["OK"]
    expect send("STATUS") == [
      "TRAY 1 P waiting 4/6",
      "TRAY 2 P waiting 3/6",
      "SEEDLINGS fed=9 trays=7 grippers=0 discarded=2 collected=0",
      "OK",
    ]
    expect send("RUN") == [
      "DONOR 2 sparse",
      "PICK 2 g2=r1c1 g4=r1c3",
      "PLANT 1 g2=r1c3 g4=r1c5",
      "RELEASE 1 complete",
      "OK idle",
    ]
    expect send("COLLECT") == [
      "TRAY 1 P complete 6/6",
      "ROW 1 pine:410 pine:420 pine:510@t2r1c1 pine:440 pine:530@t2r1c3 pine:460",
      "DISCARD r1c5 pine:450 culled",
      "OK",
    ]
  })
}

test "a donor that's emptied by culls is released" with scenarios {
  with_server(() => {
    _ = send("{inspected_trays}\n{steps(3)}")
    expect send("CULL 2 r1c3\nCULL 2 r1c1\nCULL 2 r1c2") == ["OK", "OK", "OK"]
    expect send("RUN") == ["RELEASE 2 empty", "OK idle"]
    expect send("MAP 2") == [
      "TRAY 2 P empty 0/6",
      "ROW 1 . . . . . .",
      "DISCARD r1c6 pine:80 weak",
      "DISCARD r1c3 pine:530 culled",
      "DISCARD r1c1 pine:510 culled",
      "DISCARD r1c2 pine:520 culled",
      "OK",
    ]
  })
}

test "a seedling that's culled after a move shows its origin" with scenarios {
  with_server(() => {
    _ = send("SETUP 1 1 50\n{inspected_trays}\n{steps(2)}")
    expect send("CULL 1 r1c5") == ["OK"]
    _ = send(steps(3))
    expect send("CULL 1 r1c3") == ["OK"]
    expect send("RUN") == [
      "PICK 2 g1=r1c2", "PLANT 1 g1=r1c3", "PICK 2 g1=r1c3", "PLANT 1 g1=r1c5",
      "RELEASE 1 complete", "RELEASE 2 empty", "OK idle",
    ]
    expect send("MAP 1") == [
      "TRAY 1 P complete 6/6",
      "ROW 1 pine:410 pine:420 pine:520@t2r1c2 pine:440 pine:530@t2r1c3 pine:460",
      "DISCARD r1c5 pine:450 culled",
      "DISCARD r1c3 pine:510@t2r1c1 culled",
      "OK",
    ]
  })
}

test "culls and drops are listed in the order that they happened" with scenarios {
  with_server(() => {
    _ = send("{inspected_trays}\nSLIP 4\n{steps(3)}")
    expect send("CULL 2 r1c3\nSTEP") == ["OK", "PICK 2 g4=r1c1", "OK"]
    expect refusal_of("CULL 2 r1c1") == "cannot_cull"
    expect send("STEP\nCULL 2 r1c2") == ["DROP 2 g4=r1c1", "OK", "OK"]
    expect send("MAP 2") == [
      "TRAY 2 P donor 0/6",
      "ROW 1 . . . . . .",
      "DISCARD r1c6 pine:80 weak",
      "DISCARD r1c3 pine:530 culled",
      "DISCARD r1c1 pine:510 dropped",
      "DISCARD r1c2 pine:520 culled",
      "OK",
    ]
  })
}

test "a cull during a trip turns it to the tray that's now the fullest" with scenarios {
  with_server(() => {
    _ = send("{inspected_trays}\nTRAY P pine:610 pine:620 pine:630 pine:640 pine:650 .")
    expect send(steps(5)).last_items(2) == ["PICK 2 g4=r1c1", "OK"]
    expect send("CULL 1 r1c1") == ["OK"]
    expect send("RUN") == [
      "PLANT 3 g4=r1c6",
      "RELEASE 3 complete",
      "PICK 2 g3=r1c2 g4=r1c3",
      "PLANT 1 g4=r1c1",
      "PLANT 1 g3=r1c3",
      "RELEASE 1 complete",
      "RELEASE 2 empty",
      "OK idle",
    ]
  })
}

test "a culled seedling doesn't count toward its lot's yield" with scenarios {
  with_server(() => {
    _ = send("LOT Q fir 300 2 2\nTRAY Q fir:410 fir:420 / fir:430 .\nTRAY Q fir:510 . / . .")
    _ = send(steps(2))
    expect send("CULL 1 r2c1\nFINISH Q") == ["OK", "OK"]
    expect send("RUN") == [
      "DONOR 2 sparse", "PICK 2 g4=r1c1", "PLANT 1 g4=r2c1", "RELEASE 2 empty", "RELEASE 1 partial",
      "OK idle",
    ]
    expect send("COLLECT") == [
      "TRAY 1 Q partial 3/4",
      "ROW 1 fir:410 fir:420",
      "ROW 2 fir:510@t2r1c1 .",
      "DISCARD r2c1 fir:430 culled",
      "OK",
    ]
  })
}

test "a cull is refused for its tray, then for its cell, and then if it can't be done"
    with scenarios {
  with_server(() => {
    _ = send(inspected_trays)
    expect refusal_of("CULL 1 r1c1") == "cannot_cull"
    _ = send("STEP")
    expect refusal_of("CULL 1 r1c3") == "cannot_cull"
    for cell in ["r1c7", "r0c1", "pine", "r2c0", "r2c1", "r9223372036854775807c1"] {
      for tray in 1..=2 { expect refusal_of("CULL {tray} {cell}") == "no_such_cell" }
    }

    for cell in ["r1c1", "pine"] { expect refusal_of("CULL 3 {cell}") == "no_such_tray" }
    expect refusal_of("CULL x r1c1") == "bad_number"
    expect refusal_of("CULL 1") == "bad_arguments"
    expect send("STATUS") == [
      "TRAY 1 P waiting 5/6",
      "TRAY 2 P ungraded 4/6",
      "SEEDLINGS fed=9 trays=9 grippers=0 discarded=0 collected=0",
      "OK",
    ]
  })
}

test "a full tray can be culled until it's released" with scenarios {
  with_server(() => {
    _ = send("LOT P pine 1 1 2\nTRAY P pine:1 pine:2\nTRAY P pine:3 pine:4\n{steps(3)}")
    expect refusal_of("CULL 1 r1c1") == "cannot_cull"
    expect send("CULL 2 r1c1\nRUN") == ["OK", "OK idle"]
    expect send("COLLECT") == ["TRAY 1 P complete 2/2", "ROW 1 pine:1 pine:2", "OK"]
    expect refusal_of("CULL 1 r1c1") == "no_such_tray"
  })
}

test "a partial tray can be culled, down to its last seedling" with scenarios {
  with_server(() => {
    _ = send("LOT P pine 1 1 3\nTRAY P pine:1 pine:2 .\nFINISH P\nRUN")
    expect send("CULL 1 r1c2") == ["OK"]
    expect refusal_of("CULL 1 r1c1") == "cannot_cull"
    expect send("COLLECT")
      == ["TRAY 1 P partial 1/3", "ROW 1 pine:1 . .", "DISCARD r1c2 pine:2 culled", "OK"]
    expect send("STATUS") == ["SEEDLINGS fed=2 trays=0 grippers=0 discarded=1 collected=1", "OK"]
  })
}

test "a seedling that's moved back to its first cell still shows its origin" with scenarios {
  with_server(() => {
    _ = send("SETUP 1 1 50\nLOT P pine 1 1 6\nTRAY P . . . pine:1 pine:2 pine:3")
    _ = send("TRAY P pine:4 pine:5 pine:6 . . .\nFINISH P\n{steps(5)}")
    expect send("CULL 1 r1c4\nCULL 1 r1c5\nCULL 1 r1c6") == ["OK", "OK", "OK"]
    expect send("RUN") == [
      "REQUEUE 2", "DONOR 1 sparse", "PICK 1 g1=r1c1", "PLANT 2 g1=r1c1", "RELEASE 1 empty",
      "RELEASE 2 partial", "OK idle",
    ]
    expect send("MAP 2")
      == ["TRAY 2 P partial 3/6", "ROW 1 pine:4@t2r1c1 pine:5 pine:6 . . .", "OK"]
    expect send("CULL 2 r1c1\nMAP 2").last_items(2) == ["DISCARD r1c1 pine:4@t2r1c1 culled", "OK"]
  })
}

test "each connection has a robot of its own" with scenarios {
  with_server(() => {
    lot = "LOT P27 pine 300 2 4"
    replies = simulate(only: [], () => tasks.map_index(3, i => send(lot, "client-{i}")))
    expect replies.all(reply => reply == ["OK"])

    close("client-0")
    expect send(lot, "client-0") == ["OK"]
  })
}

// Returns all the replies to a session whose lot has the same name, whatever its species.
fn session(species: Str, connection: Str) -> List<Text> {
  commands = [
    "LOT P27 # 1 2 3",
    "TRAY P27 #:1 . #:2 / . #:3 .",
    "TRAY P27 . #:4 #:5 / #:6 . #:0",
    "TRAY P27 #:7 #:8 . / . #:9 #:10",
    "FINISH P27\nRUN",
    "STATUS\nCOLLECT\nCOLLECT\nCOLLECT",
  ]
  commands.flat_map(command => send(command.replace("#", species), connection))
}

test "clients that run at the same time get the replies that they would alone" with scenarios {
  with_server(() => {
    species = ["pine", "fir", "birch"]
    alone = species.map(name => session(name, "{name}-alone"))
    expect alone.all(replies => replies.has("RELEASE 3 complete"))
    expect simulate(only: [], () => tasks.map(species, name => session(name, name))) == alone
  })
}

// The real server takes as many clients as fit in memory, which a scene doesn't limit.
fn serve_two_clients() -> u8 {
  _ = listener.serve(
    clients.host,
    clients.server_port,
    listener.Options { ..talk.options, max_connections: 2 },
    _ => {},
    connection => talk.handle_connection(edit connection),
    talk.send_goodbye,
  )
  0
}

test "a client that there's no room for is told so, and takes nobody's robot" with scenarios {
  scenarios.run(serve_two_clients, scene: () => {
    for name in ["first", "second"] { expect send("LOT P27 pine 300 1 1", name) == ["OK"] }
    wait(1m)
    refused = send_bytes("STEP\n", 10s, "third")
    expect refused.text == "BYE busy\n" and refused.is_closed

    for name in ["first", "second"] { expect send("TRAY P27 .", name) == ["OK 1"] }
    close("first")
    expect send("STEP", "fourth") == ["OK idle"]
  })
}

test "a line has 30 seconds to arrive, and none of it runs if it's late" with scenarios {
  with_server(() => {
    expect send_bytes("LOT P27 pine", 1s).text.is_empty()
    wait(27s)
    expect send(" 300 1 1") == ["OK"]

    // More of the line doesn't buy more time.
    expect send_bytes("TRAY P27", 20s).text.is_empty()
    late = send_bytes(" pine:4", 12s)
    expect late.is_closed
    expect late.text == "BYE idle\n"
  })
}

test "a name that isn't UTF-8 is refused like any other bad name" with scenarios {
  with_server(() => {
    expect send("LOT P27 pine 300 1 1\nTRAY P27 pine:420") == ["OK", "OK 1"]
    expect refusal_of("TRAY P27 björk:900") == "bad_name"

    in_latin_1 = concat(["TRAY P27 bj", [0xf6], "rk:900\n"])
    expect send_bytes(in_latin_1, 1s).text.starts_with("ERR bad_name ")
    expect send("MAP 1") == ["TRAY 1 P27 ungraded 1/1", "ROW 1 pine:420", "OK"]
  })
}

test "a blank line is ignored" with scenarios {
  with_server(() => {
    expect send("LOT P27 pine 300 1 1\n\n \r\nTRAY P27 .") == ["OK", "OK 1"]
  })
}

const unknown = "ERR unknown_command there is no such command"

test "a mistyped command doesn't cost the client its robot" with scenarios {
  with_server(() => {
    _ = send("LOT P pine 300 1 2\nTRAY P pine:410 pine:420\nRUN")
    for line in ["status", "HELLO 1"] { expect send(line) == [unknown] }
    expect send("COLLECT") == ["TRAY 1 P complete 2/2", "ROW 1 pine:410 pine:420", "OK"]
  })
}

test "a first command that's refused still shows that the client speaks the protocol"
    with scenarios {
  with_server(() => {
    expect refusal_of("MAP") == "bad_arguments"
    expect send("status\nSTEP") == [unknown, "OK idle"]
  })
}

const full_row = List.filled(32, "pine:400").join(" ")

// Leaves 40 complete trays in the robot, whose maps are more than the scene's network holds.
fn complete_forty_trays(edit client: ScriptClient) {
  tray = "TRAY P {List.filled(16, full_row).join(" / ")}\n"
  client.connection.send("LOT P pine 300 16 32\n{tray.repeat(40)}RUN\n")
  while client.read_line() != "OK idle" {}
}

fn forty_maps() -> Text {
  rows = List.filled_by(16, row => "ROW {row + 1} {full_row}\n").join("")
  List.filled_by(40, i => "TRAY {i + 1} P complete 512/512\n{rows}OK\n").join("")
}

test "a mistyped command doesn't cost the client the replies that it hasn't read" with scenarios {
  with_server(() => {
    var client = ScriptClient.connect()
    complete_forty_trays(edit client)
    client.connection.send("{"COLLECT\n".repeat(40)}status\n")
    wait(3s)
    client.connection.send("STATUS\n")
    client.stop_sending()

    totals = "SEEDLINGS fed=20480 trays=0 grippers=0 discarded=0 collected=20480"
    expect client.read_to_end() == "{forty_maps()}{unknown}\n{totals}\nOK\n"
  })
}

// What a script's lines are drawn from. Whether a command is accepted depends on those before it.
type LineKind = command | unknown | blank

table Line   | kind: LineKind | content: Str {
  set_up     | :command       | "SETUP 2 1 50"
  lot        | :command       | "LOT P pine 300 1 2"
  full_tray  | :command       | "TRAY P pine:410 pine:420"
  half_tray  | :command       | " TRAY P pine:430 .\r"
  finish     | :command       | "FINISH P"
  break_one  | :command       | "BREAK 3"
  cull       | :command       | "CULL 1 r1c1"
  map        | :command       | "MAP 1"
  step       | :command       | "STEP"
  run        | :command       | "RUN"
  collect    | :command       | "COLLECT"
  too_few    | :command       | "MAP"
  too_many   | :command       | "QUIT now"
  bad_name   | :command       | "FINISH P!"
  bad_number | :command       | "SLIP x"
  bad_cell   | :command       | "TRAY P pine:440 pine"
  bad_shape  | :command       | "TRAY P pine:450"
  bad_spot   | :command       | "CULL 1 pine"
  lower_case | :unknown       | "quit"
  longer     | :unknown       | "STEPS 2"
  not_first  | :unknown       | "1 RUN"
  not_ascii  | :unknown       | "é"
  empty      | :blank         | ""
  spaces     | :blank         | " \t\r"
}

fn script_of(lines: [Line]) -> Text { lines.map(line => "{line.content}\n").join("") }

test "after the first command, a refused line adds its ERR and changes no other reply" (
  drawn: List<Line>,
  is_paused: Bool,
) with scenarios {
  first_command = drawn.find_where(line => line.kind is :command) else drawn.size
  lines = drawn[first_command..]
  with_server(() => {
    // This client is never refused. A line joins its script if a trial shows that it's accepted.
    var accepted = "", accepted_replies = "", expected = ""
    for line in lines {
      if line.kind is :blank { continue }
      if line.kind is :unknown {
        expected.add("{unknown}\n")
        continue
      }

      trial = run_script(["{accepted}{line.content}\n"])
      reply = trial.strip_prefix(accepted_replies) else panic("an earlier reply changed")
      expected.add(reply)
      if reply.starts_with("ERR ") {
        expect reply.count("\n") == 1 and reply != "{unknown}\n"
      } else {
        expect reply.lines().last() is some(last) and last.starts_with("OK")
        accepted.add("{line.content}\n")
        accepted_replies.add(reply)
      }
    }

    // The last lines show what's left in the robot.
    audit = "STATUS\nMAP 1\nMAP 2\nRUN\n"
    expected.add(run_script([accepted + audit])[accepted_replies.size..])
    parts = lines.map(line => "{line.content}\n") + [audit]
    expect run_script(parts, if is_paused { 3s } else { 0s }) == expected
  })
}

test "whatever follows an unknown first command is ignored" (lines: List<Line>) with scenarios {
  blanks = script_of(lines.filter(line => line.kind is :blank))
  first = lines.first_where(line => line.kind is :unknown)?.content else "HELLO"
  with_server(() => {
    expect run_script(["{blanks}{first}\n{script_of(lines)}STATUS\nSTEP"]) == "{unknown}\n"
  })
}

test "an HTTP request gets no reply if it comes first, and is refused like any line later"
    with scenarios {
  with_server(() => {
    request = "POST / HTTP/1.1\r\n\r\nSTEP\n"
    expect run_script([request + each("", "STEP")]) == ""
    expect run_script(["STEP\n", request], each(0s, 1s)) == "OK idle\n{unknown}\nOK idle\n"
  })
}

test "nothing runs after QUIT, an unknown first command or an overlong line" with scenarios {
  with_server(() => {
    endings: List<(Text, Text)> = [
      ("QUIT", "OK\n"),
      ("HELLO", "ERR unknown_command there is no such command\n"),
      ("LOT {"a".repeat(70_000)}", "BYE line_too_long\n"),
    ]
    for i, (line, goodbye) in endings {
      reply = send_bytes("{line}\nLOT P27 pine 300 2 4\n", 5s, "client-{i}")
      expect reply.text == goodbye
      expect reply.is_closed
    }
  })
}

test "a script with no final newline is told that its last command wasn't run" with scenarios {
  with_server(() => {
    expect run_script(["LOT P pine 300 1 1\nTRAY P pine:400\nRUN\nCOLLECT"])
      == "OK\nOK 1\nGRADE 1 kept=1 discarded=0\nRELEASE 1 complete\nOK idle\nBYE unended_line\n"
    expect run_script(["QUIT"]) == "BYE unended_line\n"
  })
}

test "an unended line isn't reported as one if it's blank, too long or ignored" with scenarios {
  with_server(() => {
    expect run_script(["STEP\n \r"]) == "OK idle\n"
    expect run_script(["STEP\n{"a".repeat(70_000)}"]) == "OK idle\nBYE line_too_long\n"
    expect run_script(["QUIT\nSTATUS"]) == "OK\n"
    expect run_script(["\n\nHELLO\nSTATUS\nSTEP"]) == "{unknown}\n"
  })
}

test "an unended line is reported after the replies that haven't been read" with scenarios {
  with_server(() => {
    var client = ScriptClient.connect()
    complete_forty_trays(edit client)
    client.connection.send("{"COLLECT\n".repeat(40)}STATUS")
    client.stop_sending()
    wait(3s)
    expect client.read_to_end() == "{forty_maps()}BYE unended_line\n"
  })
}

test "wherever a script is cut, its whole lines are answered and the rest is reported" (
  lines: List<Line>,
  is_paused: Bool,
) with scenarios {
  whole_lines = "STEP\n{script_of(lines)}"
  last = sim.one_of(Line.all).content
  rest = last.first_bytes(Sim.below(last.size + 1))
  goodbye = if rest.chars.all(c => c is ' ' | '\t' | '\r') { "" } else { "BYE unended_line\n" }
  with_server(() => {
    expect run_script([whole_lines, rest], if is_paused { 3s } else { 0s })
      == run_script([whole_lines]) + goodbye
  })
}

test "a line is too long at the same size, whether or not it has an ending" with scenarios {
  with_server(() => {
    size = each(65_535..=65_538)
    line = each("STEP", "").pad_end(size) + each("", "\r")
    is_refused = run_script(["{line}\n"]) == "BYE line_too_long\n"
    expect is_refused == (size > 65_536)

    goodbye = if line.is_blank() { "" } else { "BYE unended_line\n" }
    expect run_script([line]) == if is_refused { "BYE line_too_long\n" } else { goodbye }
  })
}

// These replies have 8 bytes each, so they come to about the 64 KB that the scene's network holds.
test "an unended line is reported even if unread replies leave no room for that" with scenarios {
  with_server(() => {
    count = each(8_189..=8_194)
    (rest, reason) = each(("STEP", "unended_line"), ("STEP".pad_end(70_000), "line_too_long"))
    expect run_script(["STEP\n".repeat(count) + rest], 10s)
      == "{"OK idle\n".repeat(count)}BYE {reason}\n"
  })
}

test "a client that's silent for an hour is told why it's dropped" with scenarios {
  with_server(() => {
    expect send("LOT P27 pine 300 2 4") == ["OK"]
    wait(59m, jumps: 2)
    expect receive().text == ""
    wait(2m)
    expect receive().text == "BYE idle\n"
  })
}

// The scene's network holds 64 KB of replies that haven't been read, and 100 of these maps are
// more.
const wide_tray = "LOT P27 pine 300 1 32\nTRAY P27{" pine:80".repeat(32)}\nRUN"

test "a client that pauses in the middle of a long reply keeps its robot" with scenarios {
  with_server(() => {
    _ = send(wide_tray)
    map = send("MAP 1")
    first = send_bytes("MAP 1\n".repeat(200), 0s).text
    wait(2m)
    expect first + receive().text == "{map.join("\n")}\n".repeat(200)
    expect send("MAP 1") == map
  })
}

// Its RUN has a reply of over 64 KB.
fn long_shift() -> List<Text> {
  tray = "TRAY P27 {List.filled(32, "pine:420 . ".repeat(16)).join("/ ")}"
  setup = "SETUP 1 1 50\nLOT P27 pine 300 32 32\n{"{tray}\n".repeat(10)}FINISH P27\n"
  ["\n", setup, "RUN\n", "COLLECT\n".repeat(10), "STATUS\n"]
}

test "a pause of under an hour changes no reply, whatever is unread" with scenarios {
  with_server(() => {
    parts = long_shift()
    unpaused = send_bytes(parts.join(""), 1s, "steady").text
    expect unpaused.ends_with(" collected=5120\nOK\n")

    sent = each(1..=parts.size)
    expect send_bytes(parts[..sent].join(""), 0s).text.is_empty()
    wait(each(45s, 59m), jumps: 2)
    expect send_bytes(parts[sent..].join(""), 1s).text == unpaused
  })
}

test "a client that stops reading is cut off after an hour" with scenarios {
  with_server(() => {
    _ = send_bytes(long_shift().join(""), 0s)
    wait(61m, jumps: 2)
    late = receive()
    expect late.is_closed and not late.text.contains("OK idle")
  })
}

test "a client can send a long script before it reads any reply" with scenarios {
  with_server(() => {
    round = "TRAY P27{" pine:80".repeat(32)}\nRUN\nCOLLECT\n"
    var client = ScriptClient.connect()
    client.connection.send("LOT P27 pine 300 1 32\n{round.repeat(1_000)}STATUS\n")
    client.connection.flush()

    // A round's replies have 39 lines, of which 32 are discards.
    replies = List.filled_by(1 + 1_000 * 39 + 2, _ => client.read_line())
    expect replies.last_items(2)
      == ["SEEDLINGS fed=32000 trays=0 grippers=0 discarded=32000 collected=0", "OK"]
  })
}

test "a shutdown doesn't wait for an idle client" with scenarios {
  with_server(() => {
    expect send("LOT P27 pine 300 2 4") == ["OK"]
    since = checkpoint()
    send_sigterm()
    expect since.exit_codes() == [0]
    elapsed_ms = checkpoint().at - since.at
    expect elapsed_ms < 1000
    expect receive().text == "BYE shutting_down\n"
  })
}
