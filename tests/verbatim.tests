import purepath { Problem, Share, parse }
import ./samples { posix, windows }

test "a verbatim path has the root and components of its plain form" {
  drive = windows(`\\?\c:\a\b\`)
  expect drive.is_verbatim and drive.root == :drive('C') and drive.components == ["a", "b"]
  expect drive.text() == `\\?\C:\a\b`

  share = windows(`\\?\unc\host\docs\a`)
  expect share.root == :share(Share { server: "host", name: "docs" }) and share.components == ["a"]
  expect share.text() == `\\?\UNC\host\docs\a`
}

expect not windows(`C:\a`).is_verbatim
expect posix(`\\?\C:\a`).components == [`\\?\C:\a`]

test "a verbatim path can't have what only the plain form would tidy" {
  component = each("", ".", "..", "a/b")
  expect parse(:windows, `\\?\C:\` + component + `\c`) fails :bad_verbatim_component(component)
}

test "a verbatim path's names have the same flaws as in the plain form" {
  expect windows(each(`\\?\C:\nul\ok\a.`, `\\?\UNC\host\docs\nul\ok\a.`)).problems(:windows) == [
    Problem { component: "nul", dialect: :windows, flaw: :reserved_name },
    Problem { component: "a.", dialect: :windows, flaw: :trailing_dot_or_space },
  ]
}

test "a verbatim path has to be on a drive or a share" {
  text = each(`\\?\C:`, `\\?\C:a\b`, `\\?\GLOBALROOT\Device`, `\\?\Volume{1}\a`, `\\?\UNC\?\C:\a`)
  expect parse(:windows, text) fails :device_path
  expect parse(:windows, `\\?\UNC\host`) fails :incomplete_share
}

test "a join stays verbatim, and leaves no parent step for Windows to misread" {
  base = windows(`\\?\C:\a\b`)
  expect base.join(windows("../c")).text() == `\\?\C:\a\c`
  expect base.join(windows(`\..\c`)).text() == `\\?\C:\c`
  expect base.join(windows(`D:\..\c`)).text() == `D:\..\c`
  expect base.join_inside(windows("c/../d")).text() == `\\?\C:\a\b\d`
  expect base.join_inside(windows("../c")) fails :escapes
}

test "a join is verbatim if the path whose root it keeps is" {
  expect windows(`\\?\C:\a`).join(windows(`c:..\..\b`)).text() == `\\?\C:\b`
  expect windows(`C:\a`).join(windows(`\\?\D:\b`)).text() == `\\?\D:\b`
}

test "a path that's rebased onto a verbatim folder is verbatim" {
  (home, backup) = (posix("/home/ann"), windows(`\\?\UNC\nas\backup\ann`))
  expect posix("/home/ann/a/../b/c").rebase(home, backup).text() == `\\?\UNC\nas\backup\ann\b\c`
  expect home.rebase(home, backup).text() == `\\?\UNC\nas\backup\ann`
}

test "containment sees through the verbatim form" {
  expect windows(`\\?\C:\data\a`).relative_to(windows(`C:\data`)) == windows("a")
  expect windows(`\\host\docs\a`).is_inside(windows(`\\?\UNC\host\docs`))

  // Only the verbatim form keeps the dot, so these are different folders.
  expect windows(`C:\data.\a`).relative_to(windows(`\\?\C:\data.`)) fails :component(_)
  expect windows(`\\?\C:\data.\a`).relative_to(windows(`C:\data.`)) fails :component(_)
}

test "every short verbatim path reads back as itself" {
  for rest in samples.texts_of([`\`, "/", ".", "c", "c:", `UNC\`, "?"], 5) {
    path = parse(:windows, `\\?\` + rest) catch _ { continue }
    expect path.is_verbatim and path.is_absolute() and not path.components.has("..")
    expect parse(:windows, path.text()) == path
  }
}
