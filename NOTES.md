# Notes

## Open questions
None.

## Rules that must always hold
1. When a passage has two equally good matches, a person decides. The service never picks one.
   However two word-for-word copies of a passage are wrapped, they're equally good if neither is
   wrapped as the writer's is and the same lines surround both.
2. Carrying a fix changes no text outside the matched passage.
3. Carrying a fix twice changes nothing further.
4. A retired version is never edited.
5. Readers see nothing of a fix until an editor publishes a draft that was accepted.
6. Publishing a draft never overwrites or undoes a change that was made after the draft was prepared.
   But a stale draft stands again when its page returns to its revision, even by an editor's revert.
7. A version's list of corrections has each fix that was published there, once, and no others.
8. A line that the writer could see in their own page, and left alone, is never taken for a rewording
   of a line that they corrected. Where it has that line's very words, and the text can't tell which
   is meant, a conflict is preferred.
9. Carrying a fix never changes part of a number that differs from the one that the writer corrected,
   whichever of the marks below joins it.
10. Publishing saves each draft's page with just that draft's edits made, and changes no other page.
11. Only an editor changes what readers see.
12. A fix and its drafts are private from everyone but its writer and the editors, and nobody else
    acts on them.
13. When a fix only moves a line, a version that doesn't have the line never gets a draft that adds
    it, unless a person makes that draft.
14. However many changes a draft follows, it makes the same edits to the very lines that it was made
    for, and never to another copy of them. Each edit stays with its landmark, with the same lines
    between them.
15. Nothing in a queue tells a writer of anyone else's fix.
16. A waiting draft never causes a change to its page to be refused.
17. Mending a summary changes no page, no draft, no status and no other fix.
18. A correction keeps its number, its place in the list, its time and its edits.
19. Adding a fix's page again at its path, with `same_as`, never leaves that fix without a page in its
    own version.

## Other rules
- The fix's writer or an editor accepts a draft. Only an editor publishes, and may publish their own
  fix.
- The writer's own version doesn't change at once. It gets a draft like the others.
- A match is scored by the words that it shares with the passage and with the three lines on each
  side. A perfect match beats any other. One that has drifted has to lead by more than one changed
  word, so near ties count as equally good, and go to a person too.
- A place may match both line for line and, ignoring line breaks, word for word. If the better of
  its two scores ties with another place's, nearly ties or beats the chosen one, it's `ambiguous`.
- A passage of under six words is only chosen line for line. But a word-for-word copy of it counts as
  another place, if the words around make up six or more that agree, or as many as don't. Only
  the nearest 20 on each side are compared.
- A match that isn't perfect is `ambiguous` if it or the three lines on each side are wrapped unlike
  the writer's text, and the page has its words in a row somewhere else, with the same ones around
  them. Those are as much of the writer's text as is beside it, up to the first line that's whole.
- A rename is known from the service's own record of renames, or an editor's `same_as`. It's never
  guessed from a page's text. Two pages that exist can't be linked.
- A retired version can't come back. It stays readable, and can be copied to a new version.
- Six versions is the team's size today, and not a limit.
- Anyone may join, and is a reader until the admin gives them a role. An admin can't change an
  admin's role.
- A page is saved as whole lines that end with LF, whether it was sent with LF or CR LF. A byte
  order mark at the start of the text that's sent is dropped. A lone CR doesn't end a line.
- A version's name, and each part of a path, is ASCII letters, digits, dots, dashes and underscores.
- A page that's added is taken to be the one that last had its path in any version, unless `same_as`
  says otherwise or this version has that page already.
- If a fix's page is deleted, and added again with `same_as` at the path that it last had or that the
  fix names, the fix goes on to the added page and those linked to it. A version that has an earlier
  one of the fix's pages keeps using that. For a page that was deleted before the service recorded
  deletions, the fix goes on to whichever page is at the path that it names.
- A copy of a version starts with no corrections. An editor's direct revision isn't listed as one.
- The writer's own page gets exactly their edits, even where it repeats itself, unless it has changed
  since.
- A reworded match isn't marked, since every draft has to be read.
- In a reworded passage, only the words that the writer changed are replaced, and only if the nearest
  word on each side is the same. If the matched lines have that run of words more often than the
  writer's did, or less, it's `text_differs`.
- Words make one number if they're joined by an ASCII dot, comma, colon, hyphen or slash, or by an
  apostrophe (' or ’), with a digit on each side. So do full-width digits in a row.
- One space (ordinary, U+00A0, U+2009 or U+202F) joins too, if it has a digit before it and a word of
  exactly three digits after it. Three full-width digits count as such a word. So "1 000" and
  "80 443" are one number each, and "80 8080" is two. A line break never joins.
- Where the writer changed any part of a number, a draft needs that whole number, with the same
  joiners, and `already_fixed` the whole corrected one. Any other is `text_differs`, with no `insert`.
  A number that the writer didn't change counts as separate words. Each of the version's other
  numbers has to stay whole and in its place, or that's `text_differs` too.
- A change at either end of a passage, or a whole line that's added or removed, is `uncertain` if the
  version's line breaks there at some other point in the writer's text.
- A match is `uncertain` too if the words that run across either of its edges read more like the
  other wording: the corrected one for a draft, or the mistaken one for `already_fixed`. So is one
  whose lines also have the other wording's changed words, between the same neighbors.
- Lines that the writer added are placed only where both of their neighbors are side by side.
  They're `uncertain` if the page has their words in a row anywhere, and the writer's didn't.
- Lines that the writer deleted are `ambiguous`, and not `already_fixed`, while the page has their
  words in a row, or lines like them, unless the writer's page keeps those too.
- Added or deleted lines are also `uncertain` if a line beside their place has their words at that
  end, and the writer's didn't. So they are if it goes on from the writer's words to the first of
  theirs, or leads from the last of theirs into the writer's.
- A fix moves a line when one passage removes it and another adds a line with the same words in the
  same order. Marks and spacing don't count, and capitals and underscores do. A line without words is
  never moved. A passage removes each line that it replaces, even if it changes only marks.
- If any passage that removes a moved line is already fixed, a clear one that adds it is `uncertain`
  instead. Its one candidate is the edit that would have been drafted.
- If a fix adds only lines that it moves, and its draft would add one whose words the page doesn't
  have in a row, all of its clear passages are `uncertain`. So they are if a draft would remove the
  last copy of a moved line whose addition is already fixed.
- A match is uncertain if it's no better than another place in the writer's own page.
- The best match is also uncertain if the text that the fix left alone has its words in a row,
  wherever the lines break. Marks and spacing don't count, and capitals do. In a match of several
  lines, one such line is enough. The passage's own words, before or after the fix, are exempt.
  That text may begin or end on a corrected line, unless the correction changes only marks.
- Where text that was left alone has the passage's own words, marks do count. A match is uncertain if
  one of its lines has that text's marks and not the passage's, or is at least as like a whole line of
  that text as it's like the passage's.
- Where the marks are the same too, line for line, the first line above that differs between the
  passage and the copy decides. The version's line there has to be more like the passage's, and the
  first such line below mustn't be more like the copy's. Otherwise the match is uncertain. Blank
  lines are skipped, and the page's start and end each count as a line.
- Those go by the writer's page as it was when the fix was submitted. A fix that was saved without
  its page is carried without them. A tie or a near tie is `ambiguous` all the same.
- A version gets a draft only if every passage is clear or already fixed. A conflict lists at most ten
  candidates for each.
- A page changes when a draft is published on it, or an editor revises it. The change is that draft's
  edits, or the lines that differ as the service compares them. A rename isn't a change.
- An edit's stretch is the lines that it removes, with the line before and the line after. The page's
  start and end each count as a line.
- An unpublished draft that isn't stale follows a change if the change removes no line of its
  stretches and adds none inside one, the page has each stretch as many times as before, and the
  change adds no line with words that the draft adds too. Lines are compared exactly. Otherwise the
  whole draft goes stale.
- An edit's landmark is the nearest line, among those that it removes or above them, that has words
  and that the page has just once, or else the page's start. It's found anew at each change, in the
  page as it was. Any draft also goes stale unless the change leaves the lines from each landmark down
  to its edit as they were, with nothing added among them.
- Because of rule 14, a draft also goes stale if its section seems to have changed places with a copy.
  That's when the change moves a line that the page has just once, and all the lines from that one
  through a stretch are now in a row somewhere other than where the edit would be.
- Because of rule 13, a draft also goes stale if its fix only moves lines, and it would add one that
  the changed page no longer has anywhere. A draft by hand is exempt.
- A change to a passage that was already fixed doesn't make a draft stale. But a draft that has such a
  passage goes stale if it would take away the changed page's last copy of a line that its fix moves,
  and not put it back. A copy is a whole line with the same words, as it is for a carry. A draft by
  hand is exempt. One with an edit for every passage counts as putting the line back, even reworded.
- A draft that follows keeps its id, its status and the text of its edits, and gets the new page's
  line numbers and revision. Its correction has the line numbers at which it was published.
- A stale draft follows nothing, and stands again if its page returns to its revision. Conflicts and
  `already_fixed` go stale with any change, and everything does when its page is deleted.
- Carrying again replaces a stale draft, even one made by hand, with one that has a new id and has to
  be accepted again.
- Every match goes by today's rules, even for an older fix. A saved result isn't matched again until
  it's stale.
- A version's queue lists the fixes that are `draft`, `accepted`, `conflict` or `stale` there, oldest
  first, but not an `already_fixed` that went stale. A retired version's is empty.
- Carrying again never undoes a rejection. A draft by hand does.
- Readers see a correction's summary and edits, and not who wrote it.
- The fix's writer or an editor may mend its summary, any number of times and whatever its statuses
  are. Nothing else about a fix ever changes. A correction gets the summary that its fix has when it's
  published.
- An editor's mend also reaches the fix's corrections in every supported version, even if the fix has
  that summary already. A writer's reaches none, and a retired version's never changes.
- Limits: a page has 256 KiB and 10,000 lines, and a version 5,000 pages and 32 MiB. There are at most
  1,000 versions, and 20 that are supported. A fix changes at most 50 passages and 500 lines, its
  summary has 1,000 bytes, and a writer has 100,000 fixes.
- A fix's passages are counted as the service compares the lines, which among identical lines may
  give more than a person would count.
- There's no quota in bytes, since the admin chooses the writers. A fix whose conflicts are too large
  to keep may be refused with 413.
