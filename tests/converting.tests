import purepath { Dialect, Flaw, Problem, parse }
import ./samples { posix, windows }

test "problems lists each misread component, in order" {
  path = posix("/src/aux.c/ok/what?/../end.")
  expect path.problems(:posix).is_empty()
  expect path.problems(:windows) == [
    Problem { component: "aux.c", dialect: :windows, flaw: :reserved_name },
    Problem { component: "what?", dialect: :windows, flaw: :forbidden_character('?') },
    Problem { component: "end.", dialect: :windows, flaw: :trailing_dot_or_space },
  ]
}

expect windows(`C:\a`).problems(:windows).is_empty()

test "a relative path converts both ways" {
  expect posix("../src/é x.c").convert(:windows) == windows(`..\src\é x.c`)
  expect windows(`..\src/main.c`).convert(:posix) == posix("../src/main.c")
  expect posix(".").convert(:windows) == windows(".")
}

test "what may be a short name converts, and so does a very long name" {
  name = each("GIT~1", "a".repeat(300))
  expect posix(name).convert(:windows) == windows(name)
}

test "a stray byte's escape is converted as the character that it is" {
  name = "caf\u{10fee9}"
  expect posix(name).convert(:windows).components == [name]
}

// Returns the component that stops a path from converting to the other dialect, and its flaw.
fn obstacle(dialect: Dialect, text: Str) -> (Text, Flaw)? {
  _ = parse(dialect, text)
      .convert(if dialect is :posix { :windows } else { :posix }) catch purepath.ConvertError(e) {
    return if e is :component(problem) { (problem.component, problem.flaw) } else { none }
  }

  none
}

test obstacle {
  :posix, `a/b\c/d`        => (`b\c`, :separator)
  :posix, `/a/..\..`       => (`..\..`, :separator)
  :posix, "C:/a"           => ("C:", :forbidden_character(':'))
  :posix, "a/b:c"          => ("b:c", :forbidden_character(':'))
  :posix, "a/Con.h/b?"     => ("Con.h", :reserved_name)
  :posix, "a/.. /b"        => (".. ", :trailing_dot_or_space)
  :windows, `a\NUL`        => ("NUL", :reserved_name)
  :windows, `a.\b`         => ("a.", :trailing_dot_or_space)
  :windows, "a.txt:stream" => ("a.txt:stream", :forbidden_character(':'))
}

test "a root doesn't convert" {
  expect posix("/a").convert(:windows) fails :root(:slash)
  path = windows(each(`\a`, "C:a", `C:\a`, `\\host\docs\a`))
  expect path.convert(:posix) fails :root(path.root)
}

test "a path converts to its own dialect unchanged" {
  expect windows(`C:\aux`).convert(:windows) == windows(`C:\aux`)
}

test "a failure says what's wrong" {
  expect (posix(`a/b\c`).convert(:windows).text() catch e { "{e}" })
    == `on Windows, "b\c" contains a separator`
  expect (windows("a\0").convert(:posix).text() catch e { "{e}" })
    == `on POSIX, "a<U+0000>" contains the control character 0x00`
  expect (posix("a.").convert(:windows).text() catch e { "{e}" })
    == `on Windows, "a." ends with a dot or a space`
  expect (windows(`C:\a`).convert(:posix).text() catch e { "{e}" })
    == `the other dialect has no root that means the same as C:\`
}

test "the target reads a converted path's text as the same components" {
  (source, target) = each((Dialect.posix, Dialect.windows), (Dialect.windows, Dialect.posix))
  for path in samples.awkward_paths(source) {
    converted = path.convert(target) catch _ { continue }
    read_back = parse(target, converted.text())
    expect read_back.root == path.root and read_back.components == path.components
    expect read_back.convert(source) == path
  }
}
