# records
A file system core that makes its tables of file records as they're needed, and releases them when they're empty. SPEC.md is the brief, and NOTES.md has the rules.
