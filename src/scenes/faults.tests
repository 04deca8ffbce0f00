// Grippers that break or slip, and the drops and stalls that follow.
import server/scenarios
import ../main { with_server }
import ./clients { refusal_of, send, steps }

// The first tray has two gaps, so a load is two seedlings, and a fault can cost part of it.
const two_gaps_and_a_donor = """
  LOT P pine 300 1 6
  TRAY P pine:410 . . pine:440 pine:450 pine:460
  TRAY P pine:510 pine:520 pine:530 . . pine:80
  """

// What the robot does with those trays, whatever the faults.
const before_first_pick: List<Text> = [
  "GRADE 1 kept=4 discarded=0",
  "GRADE 2 kept=3 discarded=1",
  "DONOR 2 sparse",
]

const no_seedlings = "SEEDLINGS fed=0 trays=0 grippers=0 discarded=0 collected=0"

test "a fault or a repair is refused unless it names a gripper on the bar" with scenarios {
  with_server(() => {
    for line in ["BREAK 5", "SLIP 0", "REPAIR 9223372036854775807"] {
      expect refusal_of(line) == "no_such_gripper"
    }

    expect refusal_of("REPAIR x") == "bad_number"
    expect refusal_of("BREAK") == "bad_arguments"
    expect send("STATUS") == [no_seedlings, "OK"]
    expect send("SETUP 5 1 50\nBREAK 5") == ["OK", "OK"]
  })
}

test "the status lists each fault, until a repair or a new bar" with scenarios {
  with_server(() => {
    expect send("SLIP 4\nBREAK 2\nSLIP 2\nREPAIR 1") == ["OK", "OK", "OK", "OK"]
    expect send("STATUS") == ["FAULT 2 broken", "FAULT 4 slipping", no_seedlings, "OK"]
    expect send("STATUS", "other") == [no_seedlings, "OK"]

    _ = send("REPAIR 2\nBREAK 4")
    expect send("STATUS") == ["FAULT 4 broken", no_seedlings, "OK"]

    expect send("SLIP 1\nSETUP 2 1 50") == ["OK", "OK"]
    expect send("STATUS") == [no_seedlings, "OK"]
    expect send("BREAK 1\nBREAK 2\nRUN") == ["OK", "OK", "OK idle"]

    _ = send("LOT P pine 300 1 1\nTRAY P .")
    expect refusal_of("SETUP 2 1 50") == "already_started"
    expect send("STATUS")
      == ["TRAY 1 P ungraded 0/1", "FAULT 1 broken", "FAULT 2 broken", no_seedlings, "OK"]
  })
}

test "a pick is chosen as though the broken grippers were missing" with scenarios {
  with_server(() => {
    _ = send(two_gaps_and_a_donor, "sound")
    expect send("RUN", "sound")
      == before_first_pick
        + ["PICK 2 g3=r1c1 g4=r1c2", "PLANT 1 g3=r1c2 g4=r1c3", "RELEASE 1 complete", "OK idle"]

    _ = send("{two_gaps_and_a_donor}\nBREAK 3", "one")
    expect send("RUN", "one")
      == before_first_pick
        + ["PICK 2 g1=r1c1 g2=r1c2", "PLANT 1 g1=r1c2 g2=r1c3", "RELEASE 1 complete", "OK idle"]

    _ = send("{two_gaps_and_a_donor}\nBREAK 3\nBREAK 2", "two")
    expect send("RUN", "two")
      == before_first_pick + [
        "PICK 2 g4=r1c1", "PLANT 1 g4=r1c2", "PICK 2 g4=r1c2", "PLANT 1 g4=r1c3",
        "RELEASE 1 complete", "OK idle",
      ]
  })
}

test "with every gripper broken, it does all but the picks until a repair" with scenarios {
  with_server(() => {
    _ = send("SETUP 1 1 50\n{two_gaps_and_a_donor}\nBREAK 1\nFINISH P")
    _ = send("LOT Q fir 300 1 2\nTRAY Q fir:400 .\nFINISH Q")
    expect send("RUN") == [
      "GRADE 1 kept=4 discarded=0",
      "GRADE 2 kept=3 discarded=1",
      "GRADE 3 kept=1 discarded=0",
      "DONOR 2 sparse",
      "RELEASE 3 partial",
      "OK stalled",
    ]
    expect send("STEP") == ["OK stalled"]
    expect send("REPAIR 1") == ["OK"]
    expect send("RUN") == [
      "PICK 2 g1=r1c1", "PLANT 1 g1=r1c2", "PICK 2 g1=r1c2", "PLANT 1 g1=r1c3",
      "RELEASE 1 complete", "RELEASE 2 partial", "OK idle",
    ]
  })
}

test "a donor that's waiting for a fuller tray isn't a stall" with scenarios {
  with_server(() => {
    _ = send("SETUP 1 1 50\nLOT P pine 1 1 4\nTRAY P pine:1 pine:1 pine:1 .")
    _ = send("TRAY P pine:1 pine:1 . .\nRUN\nBREAK 1\nTRAY P pine:1 pine:1 . .")
    expect send("RUN") == ["GRADE 3 kept=2 discarded=0", "OK idle"]
    expect send("FINISH P\nRUN") == ["OK", "OK stalled"]
  })
}

test "a slipping gripper drops one seedling, which goes on the donor's map" with scenarios {
  with_server(() => {
    _ = send("{two_gaps_and_a_donor}\nSLIP 4\nSLIP 4")
    expect send("RUN")
      == before_first_pick + [
        "PICK 2 g3=r1c1 g4=r1c2",
        "DROP 2 g4=r1c2",
        "PLANT 1 g3=r1c2",
        "PICK 2 g4=r1c3",
        "PLANT 1 g4=r1c3",
        "RELEASE 1 complete",
        "RELEASE 2 empty",
        "OK idle",
      ]
    expect send("MAP 2") == [
      "TRAY 2 P empty 0/6",
      "ROW 1 . . . . . .",
      "DISCARD r1c6 pine:80 weak",
      "DISCARD r1c2 pine:520 dropped",
      "OK",
    ]
    expect send("STATUS") == [
      "TRAY 1 P complete 6/6",
      "TRAY 2 P empty 0/6",
      "SEEDLINGS fed=8 trays=6 grippers=0 discarded=2 collected=0",
      "OK",
    ]
  })
}

test "a gripper that breaks during a trip drops its seedling at the next action" with scenarios {
  with_server(() => {
    _ = send("{two_gaps_and_a_donor}\n{steps(4)}\nBREAK 3")
    expect send("STATUS") == [
      "TRAY 1 P waiting 4/6",
      "TRAY 2 P donor 1/6",
      "GRIPPER 3 pine:510@t2r1c1",
      "GRIPPER 4 pine:520@t2r1c2",
      "FAULT 3 broken",
      "SEEDLINGS fed=8 trays=5 grippers=2 discarded=1 collected=0",
      "OK",
    ]
    expect send("RUN") == [
      "DROP 2 g3=r1c1", "PLANT 1 g4=r1c2", "PICK 2 g4=r1c3", "PLANT 1 g4=r1c3",
      "RELEASE 1 complete", "RELEASE 2 empty", "OK idle",
    ]
    expect send("STATUS").has("FAULT 3 broken")
  })
}

test "a gripper that's repaired in time keeps its seedling" with scenarios {
  with_server(() => {
    _ = send("{two_gaps_and_a_donor}\n{steps(4)}\nBREAK 3\nSLIP 4\nREPAIR 3\nREPAIR 4")
    expect send("RUN") == ["PLANT 1 g3=r1c2 g4=r1c3", "RELEASE 1 complete", "OK idle"]
  })
}

test "a trip is over if its whole load is dropped" with scenarios {
  with_server(() => {
    _ = send("{two_gaps_and_a_donor}\nSLIP 3\nSLIP 4\nFINISH P")
    expect send("RUN")
      == before_first_pick + [
        "PICK 2 g3=r1c1 g4=r1c2",
        "DROP 2 g3=r1c1 g4=r1c2",
        "PICK 2 g4=r1c3",
        "PLANT 1 g4=r1c2",
        "RELEASE 2 empty",
        "RELEASE 1 partial",
        "OK idle",
      ]
    _ = send("COLLECT\nCOLLECT")
    expect send("STATUS") == ["SEEDLINGS fed=8 trays=0 grippers=0 discarded=3 collected=5", "OK"]
  })
}

test "a seedling that's dropped on its second move shows its origin" with scenarios {
  with_server(() => {
    _ = send("SETUP 1 1 25\nLOT P pine 300 1 5\nTRAY P . pine:420 pine:430 . .")
    _ = send("TRAY P . . . . pine:550\nRUN")
    _ = send("TRAY P pine:610 pine:620 pine:630 pine:640 .\nFINISH P\nSLIP 1")
    expect send("RUN") == [
      "GRADE 3 kept=4 discarded=0",
      "DONOR 1 finishing",
      "PICK 1 g1=r1c1",
      "DROP 1 g1=r1c1",
      "PICK 1 g1=r1c2",
      "PLANT 3 g1=r1c5",
      "RELEASE 3 complete",
      "RELEASE 1 partial",
      "OK idle",
    ]
    expect send("MAP 1") == [
      "TRAY 1 P partial 1/5",
      "ROW 1 . . pine:430 . .",
      "DISCARD r1c1 pine:550@t2r1c5 dropped",
      "OK",
    ]
  })
}

test "a drop finds its emptied donor, though an older tray left during the trip" with scenarios {
  with_server(() => {
    _ = send("LOT P pine 1 1 4\nTRAY P . . . .\nRUN")
    _ = send("TRAY P pine:1 pine:2 . .\nTRAY P pine:3 pine:4 . .\nFINISH P")
    expect send(steps(4)).has("PICK 3 g3=r1c1 g4=r1c2")
    expect send("COLLECT").first() == "TRAY 1 P empty 0/4"
    expect send("SLIP 4\nSTEP") == ["OK", "DROP 3 g4=r1c2", "OK"]
    expect send("BREAK 3\nRUN")
      == ["OK", "DROP 3 g3=r1c1", "RELEASE 3 empty", "RELEASE 2 partial", "OK idle"]
    expect send("MAP 3")[2..]
      == ["DISCARD r1c2 pine:4 dropped", "DISCARD r1c1 pine:3 dropped", "OK"]
  })
}
