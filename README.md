# Changeover

An HTTP service that approves component changes in sensor modules, and finds the production batch
where each can begin. It's being built: see SPEC.md and NOTES.md.
