// Parses, joins, simplifies and converts POSIX and Windows paths, and checks that one stays under a
// folder. It works on text alone, so it gives the same answers on any machine.

pub module
