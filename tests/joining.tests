import purepath { Dialect, Problem, parse }
import ./samples { posix, windows }

fn joined(dialect: Dialect, base: Str, other: Str) -> Text {
  parse(dialect, base).join(parse(dialect, other)).text()
}

test joined {
  :posix, "/a", "b/c"                  => "/a/b/c"
  :posix, "/", "b"                     => "/b"
  :posix, ".", "b"                     => "b"
  :posix, "a", "."                     => "a"
  :posix, "a", "../b"                  => "a/../b"
  :posix, "a", "/b"                    => "/b"
  :windows, `C:\a`, "b"                => `C:\a\b`
  :windows, "C:", "b"                  => "C:b"
  :windows, `\`, "b"                   => `\b`
  :windows, `\\host\docs`, "b"         => `\\host\docs\b`
  :windows, `C:\a`, `\b`               => `C:\b`
  :windows, "C:a", `\b`                => `C:\b`
  :windows, "a", `\b`                  => `\b`
  :windows, `\a`, `\b`                 => `\b`
  :windows, `\\host\docs\a`, `\b`      => `\\host\docs\b`
  :windows, `C:\a`, "c:b"              => `C:\a\b`
  :windows, "C:a", "C:b"               => `C:a\b`
  :windows, `C:\a`, "D:b"              => "D:b"
  :windows, "a", "C:b"                 => "C:b"
  :windows, `\\host\docs\a`, "C:b"     => "C:b"
  :windows, `\a`, "C:b"                => "C:b"
  :windows, `\\host\docs\c`, `\a\..\b` => `\\host\docs\a\..\b`
  :windows, `C:\a`, `C:\b`             => `C:\b`
  :windows, `C:\a`, `\\host\docs\b`    => `\\host\docs\b`
  :windows, `\`, `??\C:\b`             => `\.\??\C:\b`
}

test "simplify and join take a flawed name as it's written, where join_inside refuses it" {
  base = windows(`\\?\C:\out`)
  expect base.join(windows("b.")).text() == `\\?\C:\out\b.`
  expect base.join_inside(windows("b.")) fails :component(_)

  expect windows(`1:\..\a`).simplify() == windows("a")
  expect base.join_inside(windows(`1:\..\a`)) fails :component(_)
}

// A model of a Windows shell, which has a current volume, and a current folder on each volume.
data Shell { volume: Text, folders: Map<Text, Text> }

fn Shell.change_folder(edit self, path: Str) {
  var rest: Text = path.replace(`\\?\UNC`, `\`).trim_prefix(`\\?\`)
  if @folders.keys().first_where(volume => rest.starts_with(volume)) is some(volume) {
    @volume = volume
    rest = rest.trim_prefix(volume)
  }

  var folder: Text = if rest.starts_with(`\`) { "" } else { @folders[@volume] }
  for step in rest.split('\\').filter(step => step is not "" | ".") {
    folder = if step == ".." { folder.cut_last('\\').0 } else { folder + `\` + step }
  }

  @folders[@volume] = folder
}

// Returns where a shell that starts on a volume is, after it goes to each path in turn.
fn after_going(volume: Str, paths: [Text]) -> Text {
  var shell = Shell {
    volume,
    folders: Map.of_pairs([
      ("C:", `\1\2\3`),
      ("D:", `\4\5`),
      (`\\host\docs`, `\6`),
      ("Z:", `\7\8`),
    ]),
  }

  for path in paths { shell.change_folder(path) }
  shell.volume + shell.folders[shell.volume]
}

test "a joined path leads a shell where the two paths would in turn" {
  roots = [`.\`, `\`, "C:", "D:", `C:\`, `D:\`, `\\host\docs\`, `\\?\C:\`, `\\?\UNC\host\docs\`]
  paths = samples.paths_of(:windows, roots, [`a\`, `b\`, `..\`], 2)

  // No path names Z:, since text can't show whether C:b goes on from a base with no drive.
  volume = each("Z:", `\\host\docs`)
  for base in paths {
    for other in paths {
      in_one = after_going(volume, [base.join(other).text()])
      expect (base, other, in_one)
        == (base, other, after_going(volume, [base.text(), other.text()]))
    }
  }
}

test "a path in another dialect is converted before it's joined" {
  expect windows(`C:\a`).join(posix("b/c")) == windows(`C:\a\b\c`)
  expect windows(`C:\a`).join(posix(`..\b`)) fails :component(_)
  expect posix("/a").join(windows(`C:\b`)) fails :root(:drive('C'))
}

test "join_inside gives the base and then ordinary names" {
  expect posix("/srv").join_inside(posix("a/../b/c")) == posix("/srv/b/c")
  expect posix("/srv").join_inside(posix("/tmp/../srv/a")) == posix("/srv/a")
  expect posix("/srv").join_inside(posix(".")) == posix("/srv")
  expect posix("../a/../a").join_inside(posix("b")) == posix("../a/../a/b")
  expect windows(`C:\Out`).join_inside(windows(`\OUT\a`)) == windows(`C:\Out\a`)
  expect windows(`C:\out`).join_inside(posix("a/b")) == windows(`C:\out\a\b`)
}

test "join_inside reads a path in the other dialect as it would one of its own" {
  base = each(posix("/srv"), posix(".."), windows(`C:\out`), windows("."), windows(`\\?\C:\out`))
  for steps in samples.texts_of(["a/", "B/", "../"], 4) {
    from_posix = base.join_inside(posix("./" + steps)).text() catch e { "{e}" }
    from_windows = base.join_inside(windows("./" + steps)).text() catch e { "{e}" }
    expect (steps, from_posix) == (steps, from_windows)
  }

  expect posix("/srv").join_inside(windows(`a\..\b\c`)) == posix("/srv/b/c")
  expect posix("/srv").join_inside(windows(`a\..\..\srv`)) fails :escapes
  expect posix("/srv").join_inside(windows(`\srv\a`)) fails :different_root
  expect posix("/srv").join_inside(windows(`a\nul`)) fails :component(_)
}

test "join_inside refuses the usual attacks" {
  out = windows(`C:\out`)
  expect out.join_inside(windows(each(`..\out2`, "a/../../b", "C:.."))) fails :escapes
  expect out.join_inside(windows(each(`\Windows`, `C:\out2`))) fails :outside
  expect out.join_inside(windows(each("D:a", "a:b", `\\evil\share\a`))) fails :different_root
  expect out.join_inside(windows(each(`.. \a`, "CON", "ab:c"))) fails :component(_)
  expect out.join_inside(posix(each(`..\a`, "C:/a", "aux.c"))) fails :component(_)
  expect out.join_inside(posix("/out/a")) fails :different_root
}

test "the text of whatever join_inside accepts is under the base" {
  base = each(posix("/c"), windows(`C:\c`), windows("C:"), windows(`\\c\c`), windows("."))
  dialect = each(Dialect.all)
  for other in samples.awkward_paths(dialect) {
    inside = base.join_inside(other) catch _ { continue }
    read_back = parse(base.dialect, inside.text())
    expect read_back.root == base.root and read_back.components.starts_with(base.components)
    expect not read_back.components.has("..") and read_back.problems(base.dialect).is_empty()
  }
}

test "rebase moves a path between folders and dialects" {
  home = posix("/home/ann")
  backup = windows(`\\nas\backup\ann`)
  expect posix("/home/ann/a/b.txt").rebase(home, backup) == windows(`\\nas\backup\ann\a\b.txt`)
  expect windows(`\\NAS\backup\Ann\B`).rebase(backup, home) == posix("/home/ann/B")
  expect posix("/usr/lib").rebase(posix("/"), windows(`\`)) == windows(`\usr\lib`)
  expect posix("/home/anna/a").rebase(home, backup) fails :outside
  expect posix("/home/ann/../bo").rebase(home, backup) fails :escapes
  expect posix(`/home/ann/a\b`).rebase(home, backup) fails :component(Problem {
    component: `a\b`,
    dialect: :windows,
    flaw: :separator,
  })
}
