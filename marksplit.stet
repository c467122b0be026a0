// A mark-split garbage collector. It starts by assuming that the whole heap is free and carves each
// survivor out, so dead objects are never visited.

pub module

import ./gc/stretch

pub type Stretch = stretch.Stretch
