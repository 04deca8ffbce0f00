// Lines that can't be run, as they're blank, mistyped, unended, too long or in another protocol.
import server/scenarios
import ../main { with_server }
import ./clients { refusal_of, run_script, send, send_bytes, unknown_reply }

test "a name that isn't UTF-8 is refused like any other bad name" with scenarios {
  with_server(() => {
    expect send("LOT P27 pine 300 1 1\nTRAY P27 pine:420") == ["OK", "OK 1"]
    expect refusal_of("TRAY P27 björk:900") == "bad_name"

    in_latin_1 = concat(["TRAY P27 bj", [0xf6], "rk:900\n"])
    expect send_bytes(in_latin_1, 1s).text.starts_with("ERR bad_name ")
    expect send("MAP 1") == ["TRAY 1 P27 ungraded 1/1", "ROW 1 pine:420", "OK"]
  })
}

test "a blank line is ignored" with scenarios {
  with_server(() => {
    expect send("LOT P27 pine 300 1 1\n\n \r\nTRAY P27 .") == ["OK", "OK 1"]
  })
}

test "a mistyped command doesn't cost the client its robot" with scenarios {
  with_server(() => {
    _ = send("LOT P pine 300 1 2\nTRAY P pine:410 pine:420\nRUN")
    for line in ["status", "HELLO 1"] { expect send(line) == [unknown_reply] }
    expect send("COLLECT") == ["TRAY 1 P complete 2/2", "ROW 1 pine:410 pine:420", "OK"]
  })
}

test "a first command that's refused still shows that the client speaks the protocol"
    with scenarios {
  with_server(() => {
    expect refusal_of("MAP") == "bad_arguments"
    expect send("status\nSTEP") == [unknown_reply, "OK idle"]
  })
}

test "an HTTP request gets no reply if it comes first, and is refused like any line later"
    with scenarios {
  with_server(() => {
    request = "POST / HTTP/1.1\r\n\r\nSTEP\n"
    expect run_script([request + each("", "STEP")]) == ""
    expect run_script(["STEP\n", request], each(0s, 1s)) == "OK idle\n{unknown_reply}\nOK idle\n"
  })
}

test "nothing runs after QUIT, an unknown first command or an overlong line" with scenarios {
  with_server(() => {
    endings: List<(Text, Text)> = [
      ("QUIT", "OK\n"),
      ("HELLO", "{unknown_reply}\n"),
      ("LOT {"a".repeat(70_000)}", "BYE line_too_long\n"),
    ]
    for i, (line, goodbye) in endings {
      reply = send_bytes("{line}\nLOT P27 pine 300 2 4\n", 5s, "client-{i}")
      expect reply.text == goodbye
      expect reply.is_closed
    }
  })
}

test "a script with no final newline is told that its last command wasn't run" with scenarios {
  with_server(() => {
    expect run_script(["LOT P pine 300 1 1\nTRAY P pine:400\nRUN\nCOLLECT"])
      == "OK\nOK 1\nGRADE 1 kept=1 discarded=0\nRELEASE 1 complete\nOK idle\nBYE unended_line\n"
    expect run_script(["QUIT"]) == "BYE unended_line\n"
  })
}

test "an unended line isn't reported as one if it's blank, too long or ignored" with scenarios {
  with_server(() => {
    expect run_script(["STEP\n \r"]) == "OK idle\n"
    expect run_script(["STEP\n{"a".repeat(70_000)}"]) == "OK idle\nBYE line_too_long\n"
    expect run_script(["QUIT\nSTATUS"]) == "OK\n"
    expect run_script(["\n\nHELLO\nSTATUS\nSTEP"]) == "{unknown_reply}\n"
  })
}

test "a line is too long at the same size, whether or not it has an ending" with scenarios {
  with_server(() => {
    size = each(65_535..=65_538)
    line = each("STEP", "").pad_end(size) + each("", "\r")
    is_refused = run_script(["{line}\n"]) == "BYE line_too_long\n"
    expect is_refused == (size > 65_536)

    goodbye = if line.is_blank() { "" } else { "BYE unended_line\n" }
    expect run_script([line]) == if is_refused { "BYE line_too_long\n" } else { goodbye }
  })
}

test "each command's word keeps the connection open, even with the wrong arguments" with scenarios {
  with_server(() => {
    too_few = ["SETUP", "LOT", "TRAY", "FINISH", "MAP", "BREAK", "SLIP", "REPAIR", "CULL"]
    too_many = ["STEP x", "RUN x", "COLLECT x", "STATUS x", "QUIT x"]
    for line in too_few[..] + too_many {
      expect refusal_of(line, connection: line) == "bad_arguments"
      expect send("status\nSTEP", connection: line) == [unknown_reply, "OK idle"]
    }
  })
}
