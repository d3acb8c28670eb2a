# Notes

## Open questions
SPEC.md leaves these open. Each has the answer that the program gives today.
- **Who is a draft private from?** From everyone but the fix's writer and the editors.
- **Who accepts a draft?** The fix's writer or an editor. Only an editor publishes.
- **Does the writer's own version change at once?** No. It gets a draft like the others.
- **Can a retired version come back?** No. It stays readable, and can be copied to a new version.
- **Is six a limit?** No, it's taken as the team's size today.

## Rules that must always hold
1. When a passage has two equally good matches, a person decides. The service never picks one.
2. Carrying a fix changes no text outside the matched passage.
3. Carrying a fix twice changes nothing further.
4. A retired version is never edited.
5. Readers see nothing of a fix until an editor publishes a draft that was accepted.
6. Publishing a draft never overwrites a change that was made after the draft was prepared.
7. A version's list of corrections has each fix that was published there, once, and no others.
