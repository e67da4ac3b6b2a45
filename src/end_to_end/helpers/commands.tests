// How the end-to-end tests run the program.
import time
import server/scenarios { CommandResult, HostProcess, run_command, start_command }
import /src/samples { at }

with scenarios

// A command line, which leaves out each option that's none. The usual roster's regular sites can
// just meet the default target.
pub data Command {
  roster: Text = "roster.json",
  history: Text = "history",
  name: Text = "heat",
  target: Int? = 500,
  deadline: Moment? = at("09:01"),
  start: Moment? = at("12:00"),
  end: Moment? = at("13:00"),
  release_to: Int? = none,
  options: Text = "",
}

pub fn release_to(kw: Int, take name: Text = "heat", take options: Text = "") -> Command {
  Command { name, target: none, deadline: none, start: none, end: none, release_to: kw, options }
}

pub fn from_now(time_left: Duration) -> Moment { Clock.now() + time_left }

fn Command.arguments(self) -> Text {
  var arguments = "{@roster} --history {@history} --name {@name}"
  for (option, value) in [("--target", @target), ("--release-to", @release_to)] {
    if value is some(kw) { arguments += " {option} {kw}" }
  }

  // A whole second is written as --help shows it, with no fraction.
  for (option, value) in [("--deadline", @deadline), ("--start", @start), ("--end", @end)] {
    if value is some(moment) {
      arguments += " {option} {time.format(moment).replace(".000Z", "Z")}"
    }
  }

  "{arguments} {@options}"
}

pub fn Command.run(self) -> CommandResult { run_command(@arguments()) }

// Returns as soon as the program has started.
pub fn Command.launch(self) -> HostProcess { start_command(@arguments()) }
