// follow plan|apply BEFORE AFTER TRANSLATION
import cli
import io
import system
import ./commands { Trees }

// Rearranges a translation in the way that its original was rearranged.
type Command =
  | plan(before: cli.File, after: cli.File, translation: cli.File)   // show what would move
  | apply(before: cli.File, after: cli.File, translation: cli.File)  // move the translation's files

Command is cli.Cli

fn run(command: Command) -> Text {
  match command {
    :plan(before, after, translation) => commands.plan(operands(before, after, translation))
    :apply(before, after, translation) => commands.apply(operands(before, after, translation))
  }
}

fn operands(before: cli.File, after: cli.File, translation: cli.File) -> Trees {
  Trees { before: before.path(), after: after.path(), translation: translation.path() }
}

fn main() -> u8 {
  command = cli.read<Command>("follow") catch e { return cli.report(e) }
  io.write_stdout(run(command)) catch e {
    return io.report(1, "follow: {system.unquoted_line("{e}")}")
  }

  0
}
