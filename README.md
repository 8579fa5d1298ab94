# structure_guard
Checks that values placed into generated markup, queries or delimited text stay data.
