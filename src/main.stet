// follow plan BEFORE AFTER TRANSLATION
import cli
import io
import system
import ./commands { Trees }

// Rearranges a translation in the way that its original was rearranged.
type Command =
  | plan(before: cli.File, after: cli.File, translation: cli.File)  // show what would move

Command is cli.Cli

fn run(command: Command) -> Text {
  match command {
    :plan(before, after, translation) => commands.plan(Trees {
      before: before.path(),
      after: after.path(),
      translation: translation.path(),
    })
  }
}

fn main() -> u8 {
  command = cli.read<Command>("follow") catch e { return cli.report(e) }
  io.write_stdout(run(command)) catch e {
    return io.report(1, "follow: {system.unquoted_line("{e}")}")
  }

  0
}
