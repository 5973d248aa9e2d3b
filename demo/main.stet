// Plans where the entries of an archive from a POSIX machine would go in a Windows folder, and says
// why any of them has to be left out.
import printf
import purepath { Entry, PurePath, Renaming, Verdict, parse }

// Returns a line for each name. As in a zip file, a folder's name ends with a slash.
fn report(folder: PurePath, names: [Str]) -> List<Text> {
  var lines = List<Text>(), entries = List<Entry>(), labels = List<Text>()
  for name in names {
    // An error's text is safe to print, but an entry's name and a path's text are exact.
    label = printf.replace_control_chars(name)
    path = parse(:posix, name) catch e {
      lines.push("skip {label}: {e}")
      continue
    }

    entries.push(Entry { path, kind: if name.ends_with("/") { :folder } else { :file } })
    labels.push(label)
  }

  // These are the limits that most Windows programs have.
  for position, verdict in folder.plan(entries, longest_name: 255, longest_path: 259) {
    lines.push(describe(labels[position], verdict))
  }

  lines
}

fn describe(label: Str, verdict: Verdict) -> Text {
  match verdict {
    :accepted(path) | :renamed(Renaming { path, .. }) =>
      "copy {label} to {printf.replace_control_chars(path.text())}"
    :refused(refusal) => "skip {label}: {refusal}"
  }
}

fn main() {
  folder = parse(:windows, `\\nas\builds\app`)
  names = [
    "./src/main.c",
    "doc/../README",
    "../app2/run",
    "/etc/passwd",
    "src/aux.c",
    `..\evil`,
    "why?",
    "SRC/lib/",
    "src/Main.c",
    "readme/index.html",
  ]
  for line in report(folder, names) { Console.print(line) }
}
