#include <stdlib.h>
#include "built/parade.h"

// The header defines these types as macros too, which cgo takes for a second definition.
#undef parade_IntList
#undef parade_IntSlice
#undef parade_Str
#undef parade_Text
