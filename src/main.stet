// brownout run TRACK FOLDER --within METRES
import cli
import io
import ./geometry { max_centimetres }
import ./job
import ./report
import ./track { Metres }

// Simplifies an animal's track in saved steps. It can be killed at any moment and run again.
type Command =
  | run(track: cli.File, folder: cli.File, Run)  // start or resume a job, and publish its track

data Run {
  within: Distance,  // how far a dropped point may be from the simplified track
}

type Distance = Metres where 0 <= it.units <= max_centimetres, "must be from 0 to 10000000"

Command is cli.Cli
Run is cli.Cli { within as "--within METRES" }

fn carry_out(command: Command) -> Text {
  match command {
    :run(track, folder, options) =>
      report.published(job.run(track.path(), folder.path(), options.within.units))
  }
}

fn main() -> u8 {
  command = cli.read<Command>("brownout") catch e { return cli.report(e) }
  answer = carry_out(command) catch e { return io.report(1, "brownout: {e}") }
  Console.print(answer)
  0
}
