# The setup that the scripts here share. It has no #! line, so it isn't run as a test itself.
set -e
folder=$(mktemp -d)
trap 'rm -r "$folder"' EXIT

# A script runs $program, and keeps what it prints in $report.
program=$folder/program
report=$folder/report

build() { stet build "$1" -o "$program"; }

# Fails unless the report is just what's on standard input.
expect_report() { diff - "$report"; }
