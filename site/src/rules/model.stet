// This module has no code. Its tests play random seasons against a plain model of the brief.
