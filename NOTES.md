# Notes

## Open questions about the spec
- **What format are the catalogs in?** The spec doesn't say. They're taken to be gettext's PO files, which Python's own translation functions use.
- **Which are "the team's translation functions"?** Gettext's are known, and the command line can add others.
- **How light is "lightly reworded"?** Two wordings are paired if at least 70% of their characters match, in order.

## Rules that must always hold
1. No translation is ever lost, even when its message is retired or stops having a plural.
2. A translation that was made for other wording is always marked for review, and only a person takes that mark off.
3. Running again on unchanged source leaves every catalog byte for byte as it is.
4. Every message in the source is in every catalog, and every other entry is retired.
5. A mistake in the source or in a catalog stops the run before anything is written.
6. A catalog is never left half written.
