# purepath

POSIX and Windows paths as plain text, on any machine.
