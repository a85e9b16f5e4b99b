// Which snapshots are refused, since a run would remove or replace them. test/names.sh has the
// names that lead to standard input.
import exec { Script }
import file_details
import io
import system
import server/scenarios { read_file, remove_file, run_command, write_file }
import ../main { with_tool }
import ./helpers { build, folders_in, lists, readable, rows, saved }

with scenarios

// Where a link is put, and how its target begins.
table LinkStyle | is_in_own_folder: Bool | start: Str {
  bare          | false                  | ""
  climbing      | true                   | "../"
  absolute      | true                   | "/here/"
}

// A link to a file, or to the folder that it's in.
data Hop { style: LinkStyle, is_to_folder: Bool }

// Makes a chain of links, and returns a name that leads through them all to the file.
fn name_through(hops: [Hop], folder: Str, file: Str) -> Text {
  var parent = "{folder}/", last = copy file
  for number, hop in hops {
    home = if hop.style.is_in_own_folder { "hop{number}/" } else { "" }
    link = "link{number}"
    target = hop.style.start + if hop.is_to_folder { "{parent}." } else { "{parent}{last}" }
    io.make_folders(system.any_path("./{home}"))
    file_details.make_symlink(
      system.any_path(target.trim_suffix("/.")),
      system.any_path(home + link),
    )
    parent = if hop.is_to_folder { "{home}{link}/" } else { home }
    if not hop.is_to_folder { last = link }
  }

  parent + last
}

// Tries each of a few ways to name the file, with and without a link.
fn each_name_of(folder: Str, file: Str) -> Text {
  match each(0..4) {
    0 => "{folder}/{file}"
    1 => "/here/{folder}/{file}"
    2 => "out/../{folder}/./{file}"
    else => name_through([Hop { style: :bare, is_to_folder: each(false, true) }], folder, file)
  }
}

type ChainEnd = no_output_yet | missing | file | link_out | broken_link

test "a snapshot in the scratch folder is refused, and not removed" {
  with_tool(() => {
    rescued = "out/.galaxy-trees.scratch/7/h"
    write_file(rescued, "particles")
    result = build("a {rescued}")
    expect result.exit_code == 2 and result.stderr.contains("can't be in a scratch folder")
    expect read_file(rescued) == "particles"
  })
}

test "a link to a snapshot in the scratch folder is refused too" {
  with_tool(() => {
    rescued = "out/.galaxy-trees.scratch/7/h"
    write_file(rescued, "particles")
    file_details.make_symlink("out/.galaxy-trees.scratch/7/h", "h")
    lists("h", "1: 1\n")
    result = build("h")
    expect read_file(rescued) == "particles"
    expect result.exit_code == 2 and result.stderr.contains("h is among the files that a run")
  })
}

test "a snapshot is refused if it's a kept link, or a copy that this run might keep" {
  name = each("0/link", "0/link/h", "1/b")
  with_tool(() => {
    write_file("archive/h", "particles")
    if name != "1/b" {
      io.make_folders("out/galaxy-trees.kept/0")
      file_details.make_symlink("/here/archive", "out/galaxy-trees.kept/0/link")
    }

    result = build("a b out/galaxy-trees.kept/{name}")
    expect result.exit_code == 2 and result.stderr.contains("is among the files that a run")
    expect io.exists("out/galaxy-trees.kept/0/link") == (name != "1/b")
  })
}

test "a snapshot that's the output's trees.txt is refused, and not replaced" {
  with_tool(() => {
    lists("out/trees.txt", "1: 1\n")
    result = build("out/trees.txt")
    expect saved() == "old trees" and result.exit_code == 2
  })
}

test "a snapshot is kept if trees.txt is a link to it" {
  with_tool(() => {
    write_file("archive/h", "particles")
    remove_file("out/trees.txt")
    file_details.make_symlink("../archive/h", "out/trees.txt")
    Exec.register("fof", readable())
    result = build(each_name_of("archive", "h"))
    expect read_file("archive/h") == "particles" and result.exit_code == 2
  })
}

test "wherever a snapshot is and however it's named, it's kept, and only refused if it has to be" {
  (folder, file, exit_code) = each(
    ("out/.galaxy-trees.scratch", "h", 2),
    ("out/.galaxy-trees.scratch/1", "h", 2),
    ("out/galaxy-trees.kept", "h", 2),
    ("out/galaxy-trees.kept/1", "h", 2),
    ("other/galaxy-trees.kept/1", "h", 0),
    ("out/galaxy-trees.kept-1", "h", 0),
    ("out", "trees.txt", 2),
    ("out", "trees.txt.1", 0),
    ("out/.galaxy-trees.scratch-1", "h", 0),
    ("archive", "trees.txt", 0),
  )
  options = each("--out out", "--out out-link --fetch get")
  with_tool(() => {
    write_file("out/.galaxy-trees.scratch/0/a", "a killed run's copy")
    write_file("{folder}/{file}", "particles")
    file_details.make_symlink("out", "out-link")
    Exec.register("get", Script {})
    Exec.register("fof", readable())
    result = run_command("--finder fof {options} a {each_name_of(folder, file)} b")
    expect read_file("{folder}/{file}") == "particles" and result.exit_code == exit_code
  })
}

test "a chain of links is refused just if it enters a folder that the run removes" (
  hops: List<Hop>,
  end: ChainEnd,
  is_output_linked: Bool,
) {
  (folder, is_removed) = each(
    ("new/galaxy-trees.kept/0", true),
    ("new/.galaxy-trees.scratch/0", true),
    ("new/galaxy-trees.kept-1/0", false),
    ("other/galaxy-trees.kept/0", false),
  )
  with_tool(() => {
    write_file("a", "particles")
    last = system.any_path("{folder}/h")
    if end is not :no_output_yet { write_file("new/trees.txt", "old trees") }
    if end is :file { write_file("{folder}/h", "particles") }
    if end is :link_out | :broken_link {
      io.make_folders(system.any_path(folder))
      file_details.make_symlink(if end is :link_out { "/here/a" } else { "/here/nowhere" }, last)
    }

    file_details.make_symlink(".", "same")
    name = name_through(hops.first_items(5), folder, "h")
    before = (io.stat_no_follow(last), folders_in("new"), read_file("new/trees.txt"))
    lists("a", "1: 1\n")
    Exec.register("fof", Script { code: 1 }, [name])
    out = if is_output_linked { "same/new" } else { "new" }
    result = run_command("--finder fof --out {out} a {name} a")
    expect result.exit_code == if is_removed { 2 } else { 3 }
    if is_removed {
      expect Exec.calls.is_empty()
      expect (io.stat_no_follow(last), folders_in("new"), read_file("new/trees.txt")) == before
    }
  })
}

test "a snapshot whose name can't be followed is still bridged" {
  name = each("circle", "closed/b", "a/b", "b".repeat(5000))
  with_tool(() => {
    write_file("a", "particles")
    write_file("closed/b", "particles")
    file_details.chmod("closed", 0)
    file_details.make_symlink("circle", "circle")
    lists("a", "1: 1\n")
    Exec.register("fof", Script { code: 1 }, [name])
    expect build("a {name} a").exit_code == 3
    expect rows() == ["0 2 1 1 -1 -1 0 -", "0 0 1 1 2 1 1 unreadable"]
  })
}
