// Random scripts of good and bad lines, for the rules that hold whatever a client sends.
import sim
import server/scenarios
import ../main { with_server }
import ./clients { run_script, unknown_reply }

// What a script's lines are drawn from. Whether a command is accepted depends on those before it.
type LineKind = command | unknown | blank

table Line   | kind: LineKind | content: Str {
  set_up     | :command       | "SETUP 2 1 50"
  lot        | :command       | "LOT P pine 300 1 2"
  full_tray  | :command       | "TRAY P pine:410 pine:420"
  half_tray  | :command       | " TRAY P pine:430 .\r"
  finish     | :command       | "FINISH P"
  break_one  | :command       | "BREAK 3"
  cull       | :command       | "CULL 1 r1c1"
  map        | :command       | "MAP 1"
  step       | :command       | "STEP"
  run        | :command       | "RUN"
  collect    | :command       | "COLLECT"
  too_few    | :command       | "MAP"
  too_many   | :command       | "QUIT now"
  bad_name   | :command       | "FINISH P!"
  bad_number | :command       | "SLIP x"
  bad_cell   | :command       | "TRAY P pine:440 pine"
  bad_shape  | :command       | "TRAY P pine:450"
  bad_spot   | :command       | "CULL 1 pine"
  lower_case | :unknown       | "quit"
  longer     | :unknown       | "STEPS 2"
  not_first  | :unknown       | "1 RUN"
  not_ascii  | :unknown       | "é"
  empty      | :blank         | ""
  spaces     | :blank         | " \t\r"
}

fn script_of(lines: [Line]) -> Text { lines.map(line => "{line.content}\n").join("") }

test "after the first command, a refused line adds its ERR and changes no other reply" (
  drawn: List<Line>,
  is_paused: Bool,
) with scenarios {
  first_command = drawn.find_where(line => line.kind is :command) else drawn.size
  lines = drawn[first_command..]
  with_server(() => {
    // This client is never refused. A line joins its script if a trial shows that it's accepted.
    var accepted = "", accepted_replies = "", expected = ""
    for line in lines {
      if line.kind is :blank { continue }
      if line.kind is :unknown {
        expected.add("{unknown_reply}\n")
        continue
      }

      trial = run_script(["{accepted}{line.content}\n"])
      reply = trial.strip_prefix(accepted_replies) else panic("an earlier reply changed")
      expected.add(reply)
      if reply.starts_with("ERR ") {
        expect reply.count("\n") == 1 and reply != "{unknown_reply}\n"
      } else {
        expect reply.lines().last() is some(last) and last.starts_with("OK")
        accepted.add("{line.content}\n")
        accepted_replies.add(reply)
      }
    }

    // The last lines show what's left in the robot.
    audit = "STATUS\nMAP 1\nMAP 2\nRUN\n"
    expected.add(run_script([accepted + audit])[accepted_replies.size..])
    parts = lines.map(line => "{line.content}\n") + [audit]
    expect run_script(parts, if is_paused { 3s } else { 0s }) == expected
  })
}

test "whatever follows an unknown first command is ignored" (lines: List<Line>) with scenarios {
  blanks = script_of(lines.filter(line => line.kind is :blank))
  first = lines.first_where(line => line.kind is :unknown)?.content else "HELLO"
  with_server(() => {
    expect run_script(["{blanks}{first}\n{script_of(lines)}STATUS\nSTEP"]) == "{unknown_reply}\n"
  })
}

test "wherever a script is cut, its whole lines are answered and the rest is reported" (
  lines: List<Line>,
  is_paused: Bool,
) with scenarios {
  whole_lines = "STEP\n{script_of(lines)}"
  last = sim.one_of(Line.all).content
  rest = last.first_bytes(Sim.below(last.size + 1))
  goodbye = if rest.chars.all(c => c is ' ' | '\t' | '\r') { "" } else { "BYE unended_line\n" }
  with_server(() => {
    expect run_script([whole_lines, rest], if is_paused { 3s } else { 0s })
      == run_script([whole_lines]) + goodbye
  })
}
