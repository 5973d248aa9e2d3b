test flaw_in {
  :windows, "notes.txt" => none
  :windows, ".git"      => none
  :windows, " a b"      => none
  :windows, "résumé"    => none
  :windows, ".."        => none
  :windows, `a\b`       => :separator
  :windows, `..\x`      => :separator
  :windows, "a:b?"      => :forbidden_character(':')
  :windows, `a:\b`      => :separator
  :windows, "nul.?"     => :forbidden_character('?')
  :windows, "é\n"       => :forbidden_character('\n')
  :windows, "a."        => :trailing_dot_or_space
  :windows, "a "        => :trailing_dot_or_space
  :windows, ".. "       => :trailing_dot_or_space
  :windows, "..."       => :trailing_dot_or_space
  :posix, `a\b`         => none
  :posix, "aux"         => none
  :posix, "a:b?. "      => none
  :posix, "a/b"         => :separator
  :posix, "..\0"        => :forbidden_character('\0')
}

test "Windows forbids the controls and seven other characters" {
  refused = List
    .filled_by(256, code => code)
    .filter(code => flaw_in(:windows, "a{Char(u8(code))}b") is some(:forbidden_character(_)))
  expect refused.size == 32 + 7
  expect refused[..32].all(code => code < 32)
  expect refused[32..].map(code => "{Char(u8(code))}").join("") == `"*:<>?|`
}

test "a device's name is reserved in any case, and with any extension" {
  device =
    each("CON", "prn", "Aux", "nul", "COM1", "com9", "LPT1", "lpt³", "COM¹", "conin$", "CONOUT$")
  ending = each("", ".txt", ".tar.gz", " .txt", " ", ".")
  expect flaw_in(:windows, "{device}{ending}") == :reserved_name
}

test "COM and LPT are reserved with just twelve characters after them" {
  port = each("COM", "lpt")
  reserved = List
    .filled_by(256, code => "{Char(u8(code))}")
    .filter(number => flaw_in(:windows, "{port}{number}") == :reserved_name)
  expect reserved.join("") == "123456789²³¹"
}

test "a name that only resembles a device's isn't reserved" {
  name = each("COM", "COM0", "COM10", "LPT", "console", "null", "a.con", ".nul", " nul", "COM⁴")
  expect flaw_in(:windows, name) is none
}

expect "{Flaw.forbidden_character('\n')}" == "contains the control character 0x0a"
expect "{Flaw.forbidden_character('?')}" == "contains the forbidden character '?'"
