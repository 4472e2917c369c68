# First Port on Top

A game in a web page, written in Stet. SPEC.md has the brief.
