// Seedlings that the client culls by hand.
import server/scenarios
import ../main { with_server }
import ./clients { refusal_of, send, steps }

// The first tray has one gap, so it takes a cull to give it a second.
const one_gap_and_a_donor = """
  LOT P pine 300 1 6
  TRAY P pine:410 pine:420 . pine:440 pine:450 pine:460
  TRAY P pine:510 pine:520 pine:530 . . pine:80
  """

test "a culled seedling is discarded, and its gap is filled like any other" with scenarios {
  with_server(() => {
    _ = send("{one_gap_and_a_donor}\n{steps(2)}")
    expect send("CULL 1 r1c5") == ["OK"]
    expect send("STATUS") == [
      "TRAY 1 P waiting 4/6",
      "TRAY 2 P waiting 3/6",
      "SEEDLINGS fed=9 trays=7 grippers=0 discarded=2 collected=0",
      "OK",
    ]
    expect send("RUN") == [
      "DONOR 2 sparse",
      "PICK 2 g2=r1c1 g4=r1c3",
      "PLANT 1 g2=r1c3 g4=r1c5",
      "RELEASE 1 complete",
      "OK idle",
    ]
    expect send("COLLECT") == [
      "TRAY 1 P complete 6/6",
      "ROW 1 pine:410 pine:420 pine:510@t2r1c1 pine:440 pine:530@t2r1c3 pine:460",
      "DISCARD r1c5 pine:450 culled",
      "OK",
    ]
  })
}

test "a donor that's emptied by culls is released" with scenarios {
  with_server(() => {
    _ = send("{one_gap_and_a_donor}\n{steps(3)}")
    expect send("CULL 2 r1c3\nCULL 2 r1c1\nCULL 2 r1c2") == ["OK", "OK", "OK"]
    expect send("RUN") == ["RELEASE 2 empty", "OK idle"]
    expect send("MAP 2") == [
      "TRAY 2 P empty 0/6",
      "ROW 1 . . . . . .",
      "DISCARD r1c6 pine:80 weak",
      "DISCARD r1c3 pine:530 culled",
      "DISCARD r1c1 pine:510 culled",
      "DISCARD r1c2 pine:520 culled",
      "OK",
    ]
  })
}

test "a seedling that's culled after a move shows its origin" with scenarios {
  with_server(() => {
    _ = send("SETUP 1 1 50\n{one_gap_and_a_donor}\n{steps(2)}")
    expect send("CULL 1 r1c5") == ["OK"]
    _ = send(steps(3))
    expect send("CULL 1 r1c3") == ["OK"]
    expect send("RUN") == [
      "PICK 2 g1=r1c2", "PLANT 1 g1=r1c3", "PICK 2 g1=r1c3", "PLANT 1 g1=r1c5",
      "RELEASE 1 complete", "RELEASE 2 empty", "OK idle",
    ]
    expect send("MAP 1") == [
      "TRAY 1 P complete 6/6",
      "ROW 1 pine:410 pine:420 pine:520@t2r1c2 pine:440 pine:530@t2r1c3 pine:460",
      "DISCARD r1c5 pine:450 culled",
      "DISCARD r1c3 pine:510@t2r1c1 culled",
      "OK",
    ]
  })
}

test "culls and drops are listed in the order that they happened" with scenarios {
  with_server(() => {
    _ = send("{one_gap_and_a_donor}\nSLIP 4\n{steps(3)}")
    expect send("CULL 2 r1c3\nSTEP") == ["OK", "PICK 2 g4=r1c1", "OK"]
    expect refusal_of("CULL 2 r1c1") == "cannot_cull"
    expect send("STEP\nCULL 2 r1c2") == ["DROP 2 g4=r1c1", "OK", "OK"]
    expect send("MAP 2") == [
      "TRAY 2 P donor 0/6",
      "ROW 1 . . . . . .",
      "DISCARD r1c6 pine:80 weak",
      "DISCARD r1c3 pine:530 culled",
      "DISCARD r1c1 pine:510 dropped",
      "DISCARD r1c2 pine:520 culled",
      "OK",
    ]
  })
}

test "a cull during a trip turns it to the tray that's now the fullest" with scenarios {
  with_server(() => {
    _ = send("{one_gap_and_a_donor}\nTRAY P pine:610 pine:620 pine:630 pine:640 pine:650 .")
    expect send(steps(5)).last_items(2) == ["PICK 2 g4=r1c1", "OK"]
    expect send("CULL 1 r1c1") == ["OK"]
    expect send("RUN") == [
      "PLANT 3 g4=r1c6",
      "RELEASE 3 complete",
      "PICK 2 g3=r1c2 g4=r1c3",
      "PLANT 1 g4=r1c1",
      "PLANT 1 g3=r1c3",
      "RELEASE 1 complete",
      "RELEASE 2 empty",
      "OK idle",
    ]
  })
}

test "a culled seedling doesn't count toward its lot's yield" with scenarios {
  with_server(() => {
    _ = send("LOT Q fir 300 2 2\nTRAY Q fir:410 fir:420 / fir:430 .\nTRAY Q fir:510 . / . .")
    _ = send(steps(2))
    expect send("CULL 1 r2c1\nFINISH Q") == ["OK", "OK"]
    expect send("RUN") == [
      "DONOR 2 sparse", "PICK 2 g4=r1c1", "PLANT 1 g4=r2c1", "RELEASE 2 empty", "RELEASE 1 partial",
      "OK idle",
    ]
    expect send("COLLECT") == [
      "TRAY 1 Q partial 3/4",
      "ROW 1 fir:410 fir:420",
      "ROW 2 fir:510@t2r1c1 .",
      "DISCARD r2c1 fir:430 culled",
      "OK",
    ]
  })
}

test "a cull is refused for its tray, then for its cell, and then if it can't be done"
    with scenarios {
  with_server(() => {
    _ = send(one_gap_and_a_donor)
    expect refusal_of("CULL 1 r1c1") == "cannot_cull"
    _ = send("STEP")
    expect refusal_of("CULL 1 r1c3") == "cannot_cull"
    for cell in ["r1c7", "r0c1", "pine", "r2c0", "r2c1", "r9223372036854775807c1"] {
      for tray in 1..=2 { expect refusal_of("CULL {tray} {cell}") == "no_such_cell" }
    }

    for cell in ["r1c1", "pine"] { expect refusal_of("CULL 3 {cell}") == "no_such_tray" }
    expect refusal_of("CULL x r1c1") == "bad_number"
    expect refusal_of("CULL 1") == "bad_arguments"
    expect send("STATUS") == [
      "TRAY 1 P waiting 5/6",
      "TRAY 2 P ungraded 4/6",
      "SEEDLINGS fed=9 trays=9 grippers=0 discarded=0 collected=0",
      "OK",
    ]
  })
}

test "a full tray can be culled until it's released" with scenarios {
  with_server(() => {
    _ = send("LOT P pine 1 1 2\nTRAY P pine:1 pine:2\nTRAY P pine:3 pine:4\n{steps(3)}")
    expect refusal_of("CULL 1 r1c1") == "cannot_cull"
    expect send("CULL 2 r1c1\nRUN") == ["OK", "OK idle"]
    expect send("COLLECT") == ["TRAY 1 P complete 2/2", "ROW 1 pine:1 pine:2", "OK"]
    expect refusal_of("CULL 1 r1c1") == "no_such_tray"
  })
}

test "a partial tray can be culled, down to its last seedling" with scenarios {
  with_server(() => {
    _ = send("LOT P pine 1 1 3\nTRAY P pine:1 pine:2 .\nFINISH P\nRUN")
    expect send("CULL 1 r1c2") == ["OK"]
    expect refusal_of("CULL 1 r1c1") == "cannot_cull"
    expect send("COLLECT")
      == ["TRAY 1 P partial 1/3", "ROW 1 pine:1 . .", "DISCARD r1c2 pine:2 culled", "OK"]
    expect send("STATUS") == ["SEEDLINGS fed=2 trays=0 grippers=0 discarded=1 collected=1", "OK"]
  })
}

test "a seedling that's moved back to its first cell still shows its origin" with scenarios {
  with_server(() => {
    _ = send("SETUP 1 1 50\nLOT P pine 1 1 6\nTRAY P . . . pine:1 pine:2 pine:3")
    _ = send("TRAY P pine:4 pine:5 pine:6 . . .\nFINISH P\n{steps(5)}")
    expect send("CULL 1 r1c4\nCULL 1 r1c5\nCULL 1 r1c6") == ["OK", "OK", "OK"]
    expect send("RUN") == [
      "REQUEUE 2", "DONOR 1 sparse", "PICK 1 g1=r1c1", "PLANT 2 g1=r1c1", "RELEASE 1 empty",
      "RELEASE 2 partial", "OK idle",
    ]
    expect send("MAP 2")
      == ["TRAY 2 P partial 3/6", "ROW 1 pine:4@t2r1c1 pine:5 pine:6 . . .", "OK"]
    expect send("CULL 2 r1c1\nMAP 2").last_items(2) == ["DISCARD r1c1 pine:4@t2r1c1 culled", "OK"]
  })
}

test "a culled seedling isn't shown as moved when another is planted in its cell" with scenarios {
  with_server(() => {
    _ = send("SETUP 1 1 50\nLOT P pine 300 1 5\nTRAY P pine:410 pine:420 pine:430 pine:440 .")
    _ = send("TRAY P pine:510 . . . .\n{steps(2)}\nCULL 1 r1c1\nRUN")
    expect send("MAP 1") == [
      "TRAY 1 P waiting 4/5",
      "ROW 1 pine:510@t2r1c1 pine:420 pine:430 pine:440 .",
      "DISCARD r1c1 pine:410 culled",
      "OK",
    ]
  })
}

test "one map lists all four kinds of discard, and the totals keep them" with scenarios {
  with_server(() => {
    _ = send("SETUP 1 1 50\nLOT P pine 300 1 5\nTRAY P pine:410 pine:420 pine:430 pine:440 .")
    _ = send("TRAY P pine:510 pine:520 . fir:900 pine:80\nSLIP 1\n{steps(2)}\nCULL 2 r1c2\nRUN")
    expect send("COLLECT") == [
      "TRAY 2 P empty 0/5",
      "ROW 1 . . . . .",
      "DISCARD r1c4 fir:900 wrong_species",
      "DISCARD r1c5 pine:80 weak",
      "DISCARD r1c2 pine:520 culled",
      "DISCARD r1c1 pine:510 dropped",
      "OK",
    ]
    expect send("STATUS") == [
      "TRAY 1 P waiting 4/5",
      "SEEDLINGS fed=8 trays=4 grippers=0 discarded=4 collected=0",
      "OK",
    ]
  })
}
