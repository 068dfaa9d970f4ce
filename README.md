# Diaper Requests and Shortfalls

A diaper bank's HTTP service, on Postgres. SPEC.md says what it's for, and NOTES.md has its rules.
