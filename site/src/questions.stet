// This module has no code. Its tests answer each question after another tab has saved something.
