// This module has no code. Its tests fill in one form in two tabs at once.
