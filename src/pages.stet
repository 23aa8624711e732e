// Reads the translation's pages, before they move, for the links that the job will break.
import cores
import io
import system { FileKind }
import ./formats { Format }
import ./links { Layout, Mending }
import ./names { Move }
import ./planning { Placement }
import ./tracing { Reorganization }

// A page's format goes by its old name, since its contents aren't converted.
data Page { format: Format, move: Move }

// Returns what to mend, and a warning for each page that can't be read. `kinds` has the kind of
// everything in the translation.
pub fn mend_links(
  top: io.Folder,
  top_path: Path,
  kinds: Map<Text, FileKind>,
  change: Reorganization,
  placements: [Placement],
) -> (Mending, List<Text>) {
  files = placements.filter(entry => kinds.get(entry.from) is some(kind) and kind is not :folder)
  layout = Layout(io.real_path(top_path), files, change.fates)
  pages = files
    .filter(file => kinds[file.from] is :file)
    .filter_map(file => Page {
      format: try formats.of(file.from),
      move: Move { from: file.from, to: try file.destination() },
    })
    .sorted_by(page => system.raw_name_bytes(page.move.to))

  var all = Mending {}, warnings = List<Text>()
  for at, reading in cores.map(pages, page => read_page(top, layout, page)) {
    match reading {
      :read(mending) => {
        all.patch.extend(mending.patch)
        all.count += mending.count
        all.doubts.extend(mending.doubts)
      }
      :unreadable(reason) =>
        warnings.push("the links in {pages[at].move.from} weren't checked: {reason}")
    }
  }

  (all, warnings)
}

type Reading = read(Mending) | unreadable(reason: Text)

fn read_page(top: io.Folder, layout: Layout, page: Page) -> Reading {
  contents = top.read(page.move.from) catch e { return :unreadable("{e}") }
  if contents is [0xff, 0xfe, ..] | [0xfe, 0xff, ..] { return :unreadable("it's in UTF-16") }
  :read(layout.mend(page.move, page.format, contents))
}
