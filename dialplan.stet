// Rewrites dialed numbers to one standard form, for a billing job in C.

import ./core/compiler
