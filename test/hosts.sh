#!/bin/sh
# Builds the library for Go, and runs the Go tests, the demo and the program in README.md.
set -eu

REPO=$PWD
stet build parade.stet --lib c -o hosts/go/parade/built
cd hosts/go
go vet ./...
go test -race -count=1 ./...

output=$(go run ./demo)
[ "$(echo "$output" | tail -n 2)" = "Marched: Blue riders, Blue float, Clowns, Red dancers, Red band, \
Bakers' float, Brewers' dray, Prince's guard, Prince's float
Withdrawn: School" ]

# The drop-out is warned of once, and then the gap is mended.
[ "$(echo "$output" | grep -e 'too close' -e 'On the route')" = "  > too close: Red band and Brewers' dray
On the route: Blue riders, Blue float, Red dancers, Red band, Clowns, Brewers' dray, \
Prince's guard, Prince's float" ]

# Prints the block of README.md that's in this language.
block() { sed -n "/^\`\`\`$1\$/,/^\`\`\`\$/p" "$REPO/README.md" | grep -v '^```'; }

example=$(mktemp -d)
trap 'rm -rf "$example"' EXIT
cd "$example"
eval "$(block sh | grep '^go mod ')"
block go >main.go
[ "$(go run .)" = "$(block text)" ]
