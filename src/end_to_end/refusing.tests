// Commands that are refused for their folders, or for what would stop the job halfway.
import file_details
import io
import server/scenarios { main_host, run_command, write_file }
import ../main {
  expect_refusal, expect_wrong_command_line, moved_on, with_basque_manual, with_swap, with_trees,
  write_files,
}
import ../samples { pages }

const overlapping = "the translation and the original can't be inside one another"

test "wrong operands are refused" with scenarios {
  with_basque_manual(() => {
    expect_wrong_command_line("old new", "TRANSLATION")
    expect_refusal("old nowhere eu", `"nowhere": no such file or folder`)
    expect_refusal("nowhere/old new eu", `"nowhere/old": no such file or folder`)
    for operands in ["old new old", "old new new/use", "old new ."] {
      expect_refusal(operands, overlapping)
    }
  })
}

test "an AFTER with none of BEFORE's contents is refused" with scenarios {
  after = each("", "README.md=P g/.keep=", "README.md=P g/a.md=Q")
  with_trees("README.md=A g/a.md=B g/.keep=", after, "README.md g/a.md g/glosategia.md", () => {
    io.make_folders("new") catch e { panic("{e}") }
    expect_refusal("old new eu", "AFTER has none of BEFORE's contents")
  })
}

test "one page that's found by its contents is enough" with scenarios {
  after = each("a=ABC", "x=ABC", "x=ABZ", "a=AYZ", "x=A y=B z=C", "x=ABCDEF", "x=ABC y=ABC")
  with_trees("a=ABC b=DEF", after, "a b", () => {
    expect run_command("apply old new eu").exit_code == 0
  })
}

fn with_move_to_docs(translation: Str, scene: fn()) {
  with_trees(
    "1.md=A 2.md=B .gitignore=G",
    "docs/1.md=A docs/2.md=B .gitignore=G",
    translation,
    scene,
  )
}

test "an unrelated translation is refused" with scenarios {
  with_move_to_docs("photos/cat.jpg taxes.txt .gitignore {each("", "_review/1/1.md")}", () => {
    expect_refusal("old new eu", "TRANSLATION doesn't mirror BEFORE")

    // If AFTER is wrong too, that's said first.
    write_files("other", pages("x=Z"))
    expect_refusal("old other eu", "AFTER has none of BEFORE's contents")
  })
}

test "a translation is accepted if it's empty, or shares any path" with scenarios {
  translation = each(".git/HEAD", "_review/1/x .a", "1.md taxes", "docs/glosategia", "img/bat")
  with_move_to_docs(translation, () => {
    io.make_folders("old/img") catch e { panic("{e}") }
    expect run_command("apply old new eu").exit_code == 0
  })
}

test "a damaged journal stops the run" with scenarios {
  with_swap(() => {
    write_file("eu/.follow/journal", "?")
    expect_refusal("old new eu", "the translation's .follow/journal is damaged")
  })
}

test "a move between disks is refused before anything moves" with scenarios {
  with_swap(() => {
    main_host().edit_disk(disk => disk.mount("eu/d"))
    expect_refusal("old new eu", `"eu/d": the two are on different disks`)
  })
}

test "a folder that can't be written is refused before anything moves" with scenarios {
  with_swap(() => {
    main_host().edit_disk(disk => {
      with Fs, Disk, FileInfo, FileControl = edit disk {
        file_details.chmod("eu/d", 0o555) catch _ { panic("chmod") }
      }
    })

    expect_refusal("old new eu", `"eu/d": access is denied`)
  })
}

// Each command also has the faults of those below it, and an AFTER with none of BEFORE's contents.
test "a command with several faults is refused for the first of them" with scenarios {
  with_trees("a=A d/1.md=B", "x=A d/1.md=B", "a d/1.md", () => {
    expect run_command("apply old new eu").exit_code == 0
    for top in ["other", "eu/other"] { write_files(top, pages("z=Z")) }
    main_host().edit_disk(disk => disk.mount("eu/d"))

    put_a_page = "--put d/1.md=bat.md"
    expect_refusal("old eu/other eu {put_a_page}", overlapping)
    expect_refusal("old other eu {put_a_page}", moved_on)
    expect_refusal("new other eu {put_a_page}", "d/1.md is not an extra")
    expect_refusal("new other eu", `"eu/d": the two are on different disks`)
  })
}
