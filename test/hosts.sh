#!/bin/sh
# Builds the library for Go, and runs the Go tests and the demo.
set -eu

stet build parade.stet --lib c -o hosts/go/parade/built
cd hosts/go
go vet ./...
go test -race -count=1 ./...

output=$(go run ./demo)
[ "$(echo "$output" | tail -n 2)" = "Marched: Blue riders, Blue float, Clowns, Red dancers, Red band, \
Bakers' float, Brewers' dray, Prince's guard, Prince's float
Withdrawn: School" ]

# The drop-out is warned of once, and then the gap is mended.
[ "$(echo "$output" | grep -e 'too close' -e 'On the route')" = "  > too close: Red band and Brewers' dray
On the route: Blue riders, Blue float, Red dancers, Red band, Clowns, Brewers' dray, \
Prince's guard, Prince's float" ]
