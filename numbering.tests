test with_number {
  "xt_mark.h", 2    => "xt_mark (2).h"
  "Makefile", 10    => "Makefile (10)"
  ".profile", 2     => ".profile (2)"
  ".config.json", 2 => ".config (2).json"
  "a.tar.gz", 2     => "a.tar (2).gz"
  "é.é", 3          => "é (3).é"
  "a.", 2           => "a (2)."
  "..a", 2          => ". (2).a"
  "...", 2          => ".. (2)."
  "a (2).h", 2      => "a (2) (2).h"
}
