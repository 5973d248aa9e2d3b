// Plans where the entries of an archive from a POSIX machine would go in a Windows folder, and says
// why any of them has to be left out.
import printf
import purepath { PurePath, parse }

fn plan(folder: PurePath, entry: Str) -> Text {
  // An error's text is safe to print, but an entry's name and a path's text are exact.
  name = printf.replace_control_chars(entry)
  target = folder.join_inside(parse(:posix, entry)) catch e { return "skip {name}: {e}" }
  "copy {name} to {printf.replace_control_chars(target.text())}"
}

fn main() {
  folder = parse(:windows, `\\nas\builds\app`)
  entries = [
    "./src/main.c",
    "doc/../README",
    "../app2/run",
    "/etc/passwd",
    "src/aux.c",
    `..\evil`,
    "why?",
  ]
  for entry in entries { Console.print(plan(folder, entry)) }
}
