# treetasks

A Stet package that runs a huge tree of dependent calculations on several threads, under a ceiling
on memory. SPEC.md says what it's for, and NOTES.md lists the rules that it keeps.
