# fallback
Splits a sequence into runs, and gives each run to a preferred provider that covers it. SPEC.md has the brief.
