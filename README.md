# pretty

A width-aware pretty printer for Stet. SPEC.md says what it's for.
