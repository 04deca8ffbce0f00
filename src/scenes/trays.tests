// Lots and trays, from when they're declared and fed in until they're collected.
import server/scenarios
import ../main { with_server }
import ./clients { refusal_of, send, steps }

test "a lot is declared once" with scenarios {
  with_server(() => {
    expect send("LOT P27 pine 300 2 4") == ["OK"]
    expect send("LOT P27 fir 100 1 1") == ["ERR lot_exists a lot already has that name"]
    expect refusal_of("LOT P28 pine") == "bad_arguments"
    expect send("LOT P28 pine 300 2 4\r") == ["OK"]
  })
}

test "a robot has room for a thousand lots" with scenarios {
  with_server(() => {
    lines = List.filled_by(1_000, i => "LOT L{i} pine 300 2 4")
    expect send(lines.join("\n")).count(reply => reply == "OK") == 1_000
    expect refusal_of("LOT more pine 300 2 4") == "too_many_lots"
  })
}

test "trays are numbered as they're fed in, and their maps show what was described" with scenarios {
  with_server(() => {
    expect send("LOT P27 pine 300 2 2") == ["OK"]
    expect send("TRAY P27 . . / . .") == ["OK 1"]
    expect send("TRAY P27 pine:420 . / birch:900 pine:80") == ["OK 2"]
    expect send("MAP 2")
      == ["TRAY 2 P27 ungraded 3/4", "ROW 1 pine:420 .", "ROW 2 birch:900 pine:80", "OK"]
    expect refusal_of("MAP 3") == "no_such_tray"
  })
}

test "a tray that doesn't fit a lot is refused, and takes no number" with scenarios {
  with_server(() => {
    expect refusal_of("TRAY P27 . . / . .") == "no_such_lot"
    expect send("LOT P27 pine 300 2 2") == ["OK"]
    for cells in [". . . .", ". / . . .", ". . / . . /", ". . / . . / . .", "/"] {
      expect refusal_of("TRAY P27 {cells}") == "wrong_shape"
    }

    expect send("TRAY P27 . . / . .") == ["OK 1"]
  })
}

test "a robot has room for a hundred trays" with scenarios {
  with_server(() => {
    expect send("LOT P27 pine 300 1 1") == ["OK"]
    expect send(List.filled(100, "TRAY P27 pine:420").join("\n")).last() == "OK 100"
    expect refusal_of("TRAY P27 pine:420") == "too_many_trays"
  })
}

test "a released tray takes up room until it's collected" with scenarios {
  with_server(() => {
    _ = send("LOT P27 pine 300 1 1\n{List.filled(100, "TRAY P27 pine:420").join("\n")}")
    expect send("RUN").count(line => line.starts_with("RELEASE")) == 100
    expect refusal_of("TRAY P27 pine:420") == "too_many_trays"
    expect send("COLLECT").first() == "TRAY 1 P27 complete 1/1"
    expect send("TRAY P27 pine:420") == ["OK 101"]
  })
}

test "a full robot doesn't wait for a sparse tray that it has no room for" with scenarios {
  with_server(() => {
    _ = send(List.filled_by(34, i => "LOT L{i} pine 300 1 4").join("\n"))

    // No lot has more than three trays, and none of those is sparse.
    trays = List.filled_by(100, i => "TRAY L{i / 3} pine:420 pine:420 pine:420 .")
    expect send(trays.join("\n")).last() == "OK 100"
    expect send("RUN").filter(line => not line.starts_with("GRADE")) == [
      "DONOR 2 crowded", "PICK 2 g4=r1c1", "PLANT 1 g4=r1c4", "RELEASE 1 complete",
      "PICK 2 g4=r1c2", "PLANT 3 g4=r1c4", "RELEASE 3 complete", "OK idle",
    ]
    expect send("COLLECT").first() == "TRAY 1 L0 complete 4/4"
    expect send("TRAY L33 pine:420 . . .") == ["OK 101"]
  })
}

test "grading blows out weak seedlings and other species, and records why" with scenarios {
  with_server(() => {
    expect send("LOT P27 pine 300 2 3") == ["OK"]
    expect send("TRAY P27 pine:300 pine:299 . / birch:900 Pine:1 pine:0") == ["OK 1"]
    expect send("RUN") == ["GRADE 1 kept=1 discarded=4", "OK idle"]
    expect send("MAP 1") == [
      "TRAY 1 P27 waiting 1/6",
      "ROW 1 pine:300 . .",
      "ROW 2 . . .",
      "DISCARD r1c2 pine:299 weak",
      "DISCARD r2c1 birch:900 wrong_species",
      "DISCARD r2c2 Pine:1 wrong_species",
      "DISCARD r2c3 pine:0 weak",
      "OK",
    ]
    expect send("COLLECT") == ["OK none"]
  })
}

test "a full or an empty tray is released, and is collected once" with scenarios {
  with_server(() => {
    expect send("LOT P27 pine 300 1 2") == ["OK"]
    expect send("TRAY P27 pine:420 pine:510\nTRAY P27 . pine:80") == ["OK 1", "OK 2"]
    expect send("STEP") == ["GRADE 1 kept=2 discarded=0", "OK"]
    expect send("COLLECT") == ["OK none"]
    expect send("RUN")
      == ["RELEASE 1 complete", "GRADE 2 kept=0 discarded=1", "RELEASE 2 empty", "OK idle"]
    expect send("STEP") == ["OK idle"]

    expect send("COLLECT") == ["TRAY 1 P27 complete 2/2", "ROW 1 pine:420 pine:510", "OK"]
    expect send("COLLECT")
      == ["TRAY 2 P27 empty 0/2", "ROW 1 . .", "DISCARD r1c2 pine:80 weak", "OK"]
    expect send("COLLECT") == ["OK none"]
    expect refusal_of("MAP 1") == "no_such_tray"
    expect send("TRAY P27 . .") == ["OK 3"]
  })
}

test "the status accounts for seedlings after their tray has left" with scenarios {
  with_server(() => {
    expect send("LOT P27 pine 300 1 2") == ["OK"]
    for cells in ["pine:420 pine:510", ". pine:80", "pine:90 pine:330"] {
      _ = send("TRAY P27 {cells}")
    }

    _ = send("RUN\nCOLLECT\nCOLLECT")
    expect send("STATUS") == [
      "TRAY 3 P27 waiting 1/2",
      "SEEDLINGS fed=5 trays=1 grippers=0 discarded=2 collected=2",
      "OK",
    ]
  })
}

test "one trip fills three gaps, and the map says where each seedling came from" with scenarios {
  with_server(() => {
    _ = send("LOT P27 pine 300 2 4")
    _ = send("TRAY P27 pine:410 pine:80 pine:430 . / pine:450 pine:460 birch:900 pine:480")
    _ = send("TRAY P27 pine:510 . . pine:20 / pine:550 pine:560 pine:570 .")
    expect send(steps(4)).filter(line => line != "OK") == [
      "GRADE 1 kept=5 discarded=2",
      "GRADE 2 kept=4 discarded=1",
      "DONOR 2 sparse",
      "PICK 2 g2=r2c1 g3=r2c2 g4=r2c3",
    ]
    expect send("STATUS") == [
      "TRAY 1 P27 waiting 5/8",
      "TRAY 2 P27 donor 1/8",
      "GRIPPER 2 pine:550@t2r2c1",
      "GRIPPER 3 pine:560@t2r2c2",
      "GRIPPER 4 pine:570@t2r2c3",
      "SEEDLINGS fed=12 trays=6 grippers=3 discarded=3 collected=0",
      "OK",
    ]
    expect send("RUN")
      == ["PLANT 1 g2=r1c2 g4=r1c4", "PLANT 1 g3=r2c3", "RELEASE 1 complete", "OK idle"]
    expect send("COLLECT") == [
      "TRAY 1 P27 complete 8/8",
      "ROW 1 pine:410 pine:550@t2r2c1 pine:430 pine:570@t2r2c3",
      "ROW 2 pine:450 pine:460 pine:560@t2r2c2 pine:480",
      "DISCARD r1c2 pine:80 weak",
      "DISCARD r2c3 birch:900 wrong_species",
      "OK",
    ]
  })
}

test "a finished lot gives up its last tray, and takes no more" with scenarios {
  with_server(() => {
    expect refusal_of("FINISH P27") == "no_such_lot"
    _ = send("LOT P27 pine 300 1 2\nTRAY P27 pine:420 .\nRUN")
    expect send("FINISH P27\nFINISH P27") == ["OK", "OK"]
    expect refusal_of("TRAY P27 . pine:420") == "lot_finished"
    expect send("RUN") == ["RELEASE 1 partial", "OK idle"]
    expect send("COLLECT") == ["TRAY 1 P27 partial 1/2", "ROW 1 pine:420 .", "OK"]
  })
}

test "the bar and the meaning of sparse can be set until the first tray" with scenarios {
  with_server(() => {
    expect send("LOT P27 pine 1 1 7\nSETUP 2 4 60") == ["OK", "OK"]
    _ = send("TRAY P27 . pine:1 pine:1 pine:1 . pine:1 pine:1")
    _ = send("TRAY P27 pine:1 pine:1 pine:1 . pine:1 . .")  // 57% full
    expect refusal_of("SETUP 4 1 50") == "already_started"
    expect send("RUN")[2..] == [
      "DONOR 2 sparse",
      "PICK 2 g1=r1c1 g2=r1c5",
      "PLANT 1 g1=r1c1 g2=r1c5",
      "RELEASE 1 complete",
      "OK idle",
    ]
  })
}

test "a setup keeps the lots that were declared and finished before it" with scenarios {
  with_server(() => {
    expect send("LOT P pine 300 1 1\nFINISH P\nSETUP 2 1 50") == ["OK", "OK", "OK"]
    expect refusal_of("TRAY P .") == "lot_finished"
    expect refusal_of("LOT P fir 1 1 1") == "lot_exists"
  })
}

test "a tray or a setup is refused for its words before the robot looks at it" with scenarios {
  with_server(() => {
    _ = send("LOT P pine 300 1 2\nTRAY P . .\nFINISH P")
    expect refusal_of("TRAY Q pine") == "bad_cell"
    expect refusal_of("TRAY Q .") == "no_such_lot"
    expect refusal_of("TRAY P .") == "lot_finished"  // It has the wrong shape too.
    expect refusal_of("SETUP 0 1 50") == "bad_number"
    expect refusal_of("SETUP 4 1 50") == "already_started"
  })
}

test "a lot can be named OK, and a map leaves out a number's leading zeros" with scenarios {
  with_server(() => {
    _ = send("LOT OK pine 0 1 2\nTRAY OK pine:0 pine:007\nRUN")
    expect send("MAP 01") == ["TRAY 1 OK complete 2/2", "ROW 1 pine:0 pine:7", "OK"]
  })
}

test "if every tray counts as sparse, two of them wait until their lot is finished" with scenarios {
  with_server(() => {
    _ = send("SETUP 1 1 100\nLOT P pine 300 1 3\nTRAY P pine:410 pine:420 .\nTRAY P pine:510 . .")
    expect send("RUN") == ["GRADE 1 kept=2 discarded=0", "GRADE 2 kept=1 discarded=0", "OK idle"]
    expect send("FINISH P") == ["OK"]
    expect send("RUN") == [
      "DONOR 2 sparse", "PICK 2 g1=r1c1", "PLANT 1 g1=r1c3", "RELEASE 1 complete",
      "RELEASE 2 empty", "OK idle",
    ]
  })
}
