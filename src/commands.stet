// Passes a command to the robot, and words its reply. A reply is any number of lines of data, and
// then a line that begins with OK. A command that's refused fails with its Refusal instead.
import ./protocol { Command }
import ./replies
import ./robot { Robot }
import ./schedule { Pause }

// Each action's line goes to `report` as it happens, since a run can be long. Returns the rest of
// the reply.
pub fn carry_out<E>(edit robot: Robot, command: Command, report: fn(Str) fails E) -> Text {
  match command {
    :set_up(bar, sparse_percent) => {
      robot.set_up(bar, sparse_percent)
      "OK\n"
    }
    :declare_lot(lot) => {
      robot.declare_lot(lot)
      "OK\n"
    }
    :feed(lot, rows) => "OK {robot.feed(lot, rows)}\n"
    :finish_lot(lot) => {
      robot.finish_lot(lot)
      "OK\n"
    }
    :set_condition(gripper, condition) => {
      robot.set_condition(gripper, condition)
      "OK\n"
    }
    :cull(tray, spot) => {
      robot.cull(tray, spot)
      "OK\n"
    }
    :map(tray) => "{replies.tray_map(robot.tray(tray))}OK\n"
    :step => if step(edit robot, report) is some(pause) { "OK {pause.name}\n" } else { "OK\n" }
    :run => "OK {run(edit robot, report).name}\n"
    :collect => if robot.collect() is some(tray) {
      "{replies.tray_map(tray)}OK\n"
    } else {
      "OK none\n"
    }
    :status => "{replies.status(robot.machine)}OK\n"
    :quit => "OK\n"
  }
}

fn run<E>(edit robot: Robot, report: fn(Str) fails E) -> Pause {
  loop {
    if step(edit robot, report) is some(pause) { return pause }
  }
}

// Has the robot do one thing, and reports it. If it did nothing, returns why.
fn step<E>(edit robot: Robot, report: fn(Str) fails E) -> Pause? {
  match robot.step() {
    :acted(event) => {
      report(replies.event_line(robot.machine, event))
      none
    }
    :paused(pause) => pause
  }
}
