# Fixed-size free tier

An HTTP service that meters a free tier. It counts any number of anonymous callers in a fixed amount
of disk space. SPEC.md is the brief, and NOTES.md has the rules.
