// follow plan|apply|links BEFORE AFTER TRANSLATION [--put FROM=TO]...
import cli
import file_details
import io
import system
import ./commands
import ./journal
import ./mover
import ./names
import ./planning { Puts }
import ./trees { Trees }

// No file is changed or lost. These are the only ways in which the program changes the disk, and
// only `set_metadata`, `save` and `remove` can harm a file that's already there.
claim never uses files except [
  files.read,
  io.Folder.open_to_edit,
  io.Folder.lock,
  io.Folder.sync,
  io.Folder.sync_all,
  io.Folder.make_folders,
  io.Folder.remove_folder_if_empty,
  io.Folder.rename_new,
  io.Folder.save_new,
  file_details.set_metadata,
  io.Folder.save,
  io.Folder.remove,
]

// Owners and modes are only set on an open folder, and never on a file or by a path.
claim never uses file_details.set_metadata except [mover.set_access]
claim before file_details.set_metadata(_, path) { path.is_empty() }

// No folder is made without being given an owner and a mode.
claim never uses io.Folder.make_folders except [mover.make_folder]

claim before io.Folder.save(_, path, _, _, _) { path == journal.path }

claim before io.Folder.remove(_, removed, _) {
  last mover.are_one_file(_, removed, _) returned true
}

// Files only move as part of a leg, and a leg is only made under the journal.
claim never uses io.Folder.rename_new except [mover.rename]
claim never uses io.Folder.remove except [mover.rename]
claim never uses mover.rename except [mover.travel]
claim never uses mover.travel except [journal.Journal.finish]

// The originals may be gone by the time that a job is resumed, so nothing looks for them then.
claim before io.is_within(_, _) {
  last journal.load returned saved and saved?.unfinished is none
}

claim before trees.read_original(_) {
  last journal.load returned saved and saved?.unfinished is none
}

claim before trees.may_mirror(_, _, _) {
  last journal.load returned saved and saved?.unfinished is none
}

// Rearranges a translation in the way that its original was rearranged.
data CommandLine {
  puts: List<(Text, Text)>,  // send the extra at FROM to TO, both paths in the translation
  command: Command,
}

type Command =
  | plan(before: cli.File, after: cli.File, translation: cli.File)   // show what would move
  | apply(before: cli.File, after: cli.File, translation: cli.File)  // move the translation's files
  | links(before: cli.File, after: cli.File, translation: cli.File)  // print a patch for its links

CommandLine is cli.Cli { puts as "--put FROM=TO", command as "COMMAND" }

fn read_puts(typed: [(Text, Text)]) -> Puts {
  var puts = Puts()
  for (typed_from, typed_to) in typed {
    // A FROM that can't be tidied is refused later, like any other that's not an extra.
    from = names.tidy(typed_from) else copy typed_from
    if puts.has(from) { fail cli.invalid("follow", "--put names {from} twice") }
    puts[from] = names.tidy(typed_to) else fail cli.invalid(
      "follow",
      "--put's TO has to be a file's path inside the translation, not {typed_to}",
    )
  }

  puts
}

fn run(command: Command, puts: Puts) -> List<u8> {
  match command {
    :plan(before, after, translation) =>
      commands.plan(operands(before, after, translation), puts).into_bytes()
    :apply(before, after, translation) =>
      commands.apply(operands(before, after, translation), puts).into_bytes()
    :links(before, after, translation) => commands.links(operands(before, after, translation), puts)
  }
}

fn operands(before: cli.File, after: cli.File, translation: cli.File) -> Trees {
  Trees { before: before.path(), after: after.path(), translation: translation.path() }
}

fn main() -> u8 {
  line = cli.read<CommandLine>("follow") catch e { return cli.report(e) }
  puts = read_puts(line.puts) catch e { return cli.report(e) }
  io.write_stdout(run(line.command, puts)) catch e {
    return io.report(1, "follow: {system.unquoted_line("{e}")}")
  }

  0
}
