#!/bin/sh
# Builds the library for Go, and runs the Go tests.
set -eu

stet build parade.stet --lib c -o hosts/go/parade/built
cd hosts/go
go vet ./...
go test -race -count=1 ./...
