# Sets ladder_files to ladder.stet and each of its parts. Source this from the package's folder.

ladder_files="ladder.stet $(grep -l '^part of ladder$' *.stet */*.stet)"
