# Body Clock Across a Trip

A web page, written in Stet. SPEC.md has the brief.
