// brownout run TRACK FOLDER --within METRES
// brownout status FOLDER
import cli
import io
import ./geometry { max_centimetres }
import ./job
import ./notes
import ./report
import ./steps
import ./track { Metres }

// Simplifies an animal's track in saved steps. It can be killed at any moment and run again.
type Command =
  | run(track: cli.File, folder: cli.File, Run)  // start or resume a job, and publish its track
  | status(folder: cli.File)                     // say how far a job has got, and how often it died

data Run {
  within: Distance,  // how far a dropped point may be from the simplified track
  verbose: Bool,     // describe each step on standard error
}

type Distance = Metres where 0 <= it.units <= max_centimetres, "must be from 0 to 10000000"

Command is cli.Cli
Run is cli.Cli { within as "--within METRES", verbose as "-v --verbose" }

// Steps are only taken, and notes only written, where the claims about them apply.
claim never uses steps.Work.take_step except [job.take_steps]
claim never uses notes.Notebook.write except [job.take_steps]

fn carry_out(command: Command) -> Text {
  match command {
    :run(track, folder, options) =>
      report.published(job.run(track.path(), folder.path(), options.within.units, options.verbose))
    :status(folder) => {
      status = job.status(folder.path())
      report.status(status.note, status.is_running)
    }
  }
}

fn main() -> u8 {
  command = cli.read<Command>("brownout") catch e { return cli.report(e) }
  answer = carry_out(command) catch e { return io.report(1, "brownout: {e}") }
  Console.print(answer)
  0
}
