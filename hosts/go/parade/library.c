// Compiles the C that comes with the built library.
#include "built/parade_rt.c"
#include "built/parade_try.c"
