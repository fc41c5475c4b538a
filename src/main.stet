// brownout run TRACK FOLDER --within METRES
// brownout run TRACK FOLDER --max-bytes N [--finest METRES] [--within METRES]
// brownout status FOLDER
import cli
import io
import ./geometry { Metres, max_centimetres }
import ./job
import ./notes
import ./options { Budget, MaxBytes, Options }
import ./report
import ./steps
import ./track

// Simplifies an animal's track in saved steps. It can be killed at any moment and run again.
type Command =
  | run(track: cli.File, folder: cli.File, Run)  // start or resume a job, and publish its track
  | status(folder: cli.File)                     // say how far a job has got, and how often it died

data Run {
  within: Distance?,     // how far a dropped point may be from the simplified track
  max_bytes: MaxBytes?,  // choose the smallest distance whose result has at most N bytes
  finest: Distance?,     // the least distance that --max-bytes may choose
  verbose: Bool,         // describe each step on standard error
}
  where within is not none or max_bytes is not none, "give --within, --max-bytes or both",
    finest is none or max_bytes is not none, "--finest needs --max-bytes",
    (finest?.units else 0) <= (within?.units else max_centimetres), "--finest is above --within"

fn Run.options(self) -> Options {
  within = @within?.units else max_centimetres
  max_bytes = @max_bytes else return :plain(within)
  :fitted(Budget { max_bytes, finest: @finest?.units else 0, coarsest: within })
}

type Distance = Metres where 0 <= it.units <= max_centimetres, "must be from 0 to 10000000"

Command is cli.Cli

Run is cli.Cli {
  within as "--within METRES"
  max_bytes as "--max-bytes N"
  finest as "--finest METRES"
  verbose as "-v --verbose"
}

// Steps are only taken, and notes only written, where the claims about them apply.
claim never uses steps.Work.take_step except [job.take_steps]
claim never uses notes.Notebook.write except [job.take_steps]

// A folder's name can go to another job at any moment. So only the first four of these take a path,
// and the rest go through what's already open.
claim never uses files except [
  track.open,
  job.make_folder,
  io.Folder.open_to_edit,
  io.Folder.open_to_read,
  io.File.read_exact,
  io.File.reader,
  io.File.resize,
  io.File.size,
  io.File.stat,
  io.File.sync,
  io.File.write_at,
  io.Folder.exists,
  io.Folder.list_names,
  io.Folder.lock,
  io.Folder.open,
  io.Folder.open_to_write,
  io.Folder.remove,
  io.Folder.rename,
  io.Folder.save,
  io.Folder.sync,
  io.Reader.fill,
  io.Reader.read_until,
]

fn carry_out(command: Command) -> Text {
  claim io.Folder.open_to_edit.calls.size + io.Folder.open_to_read.calls.size <= 1

  match command {
    :run(track, folder, run) =>
      report.published(job.run(track.path(), folder.path(), run.options(), run.verbose))
    :status(folder) => {
      status = job.status(folder.path())
      report.status(status.note, status.is_running)
    }
  }
}

// Returns the exit code. A boot script waits for a run's 0, which a full log mustn't hold up.
fn print_answer(answer: Str, is_run: Bool) -> u8 {
  io.write_stdout("{answer}\n") catch e {
    return io.report(if is_run { 0 } else { 1 }, "brownout: {e}")
  }

  0
}

fn main() -> u8 {
  command = cli.read<Command>("brownout", prints_help: false) catch e {
    if e.reason is not :help { return cli.report(e) }
    return print_answer(e.help.map(line => "{line}").join("\n"), is_run: e.command == "run")
  }

  answer = carry_out(command) catch e { return io.report(1, "brownout: {e}") }
  print_answer(answer, is_run: command is :run(_, _, _))
}
