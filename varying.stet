// Values that vary with named choices, so that one calculation covers every scenario.

pub module

part identity

import sorted
import type_parts
