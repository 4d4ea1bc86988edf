# oneswitch

A language for one-switch communication boards, and a command that counts the effort behind each
sentence. SPEC.md has the brief, and NOTES.md the rules.
