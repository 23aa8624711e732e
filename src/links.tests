import ./samples { manual }
import ./stories { Plot, Story, folder_of, folders_above }

fn layout_of(before: Str, after: Str, entries: [Text]) -> Layout {
  change = tracing.learn(manual(before), manual(after))
  Layout("/site/eu", planning.plan(change, entries), change.fates)
}

// Returns a page's only line as the patch leaves it.
fn patched(line: Str, mending: Mending) -> Text {
  patch = mending.patch.utf8_lossy()
  if patch.is_empty() { line } else { patch.lines()[4][1..] }
}

// The page moves from g/ to x/y/. A target that needs a person gets a "?" in front.
fn mended(target: Str) -> Text {
  layout = layout_of(
    "index=I g/p.md=P g/a=A g/b=B g/untranslated=U g/gone=G g/cut=CD g/img=M",
    "index=I x/y/p.md=P x/y/a=A h/b2=B x/y/u=U c=C d=D x/y/m=M",
    ["index", "g/p.md", "g/a", "g/b", "g/gone", "g/img/shot", "g/later/"],
  )

  mending = layout.mend(Move { from: "g/p.md", to: "x/y/p.md" }, :markdown, "[]({target})\n")
  if mending.doubts is [doubt] { return "?{doubt.target}" }
  patched("[]({target})", mending).trim_prefix("[](").trim_suffix(")")
}

test mended {
  "b?q#f"             => "../../h/b2?q#f"
  "./../index"        => "../../index"
  "../g/p.md#top"     => "p.md#top"
  "../g/img/shot"     => "img/shot"
  "untranslated"      => "u"
  "../../logo%2a.png" => "../../../logo%2A.png"
  "../../es/"         => "../../../es/"
  "../.."             => "../../.."
  "../../eu/g/b"      => "../../h/b2"
  "./gone#f"          => "?./gone#f"
  "cut"               => "?cut"
}

test "a link that will still work, or that names no file, is untouched" {
  target = each("./%61", "img/../a", "../g", "../g/later", "b/", "b/.", "..", "../c", "/g/b")
  expect mended(target) == target
}

// This model shares only the stories' helpers. A folder is written with its slash.
fn plain_route(folder: Str, file: Str) -> Text {
  shared = folders_above(file).last_where(above => folder.starts_with(above)) else panic("the top")
  "../".repeat(folder[shared.size..].count("/")) + file[shared.size..]
}

fn plain_lead(folder: Str, link: Str) -> Text {
  rest = link.strip_prefix("../") else return folder + link
  if folder.is_empty() { link } else { plain_lead(folder_of(folder.trim_suffix("/")), rest) }
}

// Returns every file that a link could name, with where it ends, or none if it needs a person.
fn Story.goals(self) -> Map<Text, Text?> {
  var goals = Map<Text, Text?>()
  for (path, _) in samples.pages(@before) {
    goals[path] = match @trails.first_where(((page, _)) => page == path) {
      some((_, [heir])) if @is_main_source(path, heir) => some(copy heir)
      else => none
    }
  }

  for (from, to) in @endings {
    if from.ends_with("/") { continue }
    goals[from] = if to.starts_with("_review/") { none } else { some(copy to) }
  }

  goals["../outside"] = some("../outside")
  goals
}

// A page that took others in comes before them.
fn Story.is_main_source(self, path: Str, heir: Text) -> Bool {
  @trails.first_where(((_, heirs)) => heirs == [heir])?.0 == path
}

test "whatever the story, each link leads where its file went, or is listed" (
  plot: Plot,
  is_roundabout: Bool,
) {
  story = stories.tell(plot)
  (layout, goals) = (layout_of(story.before, story.after, story.entries()), story.goals())
  for (from, to) in story.endings {
    if to.starts_with("_review/") or from.ends_with("/") { continue }
    var page = "", expected = "", count = 0, doubts = List<Doubt>()
    for file, goal in goals {
      link = if is_roundabout {
        "../".repeat(from.count("/")) + file
      } else {
        plain_route(folder_of(from), file)
      }

      var wanted = copy link
      if goal is some(end) and plain_lead(folder_of(to), link) != end {
        wanted = plain_route(folder_of(to), end)
        count += 1
      }

      if goal is none { doubts.push(Doubt { page: to, line: 1, target: "{link}#f" }) }
      page.add("<a href='{link}#f'>{link}</a> ")
      expected.add("<a href='{wanted}#f'>{link}</a> ")
    }

    mending = layout.mend(Move { from, to }, :html, "{page}\n")
    expect patched(page, mending) == expected
    expect mending.count == count and mending.doubts == doubts
  }
}
