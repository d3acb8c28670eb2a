# Notes

## Rules that must always hold
1. When a passage has two equally good matches, a person decides. The service never picks one.
   However two word-for-word copies of a passage are wrapped, they're equally good if neither is
   wrapped as the writer's is and the same lines surround both.
2. Carrying a fix changes no text outside the matched passage.
3. Carrying a fix twice changes nothing further.
4. A retired version is never edited.
5. Only an editor changes what readers see, and they see nothing of a fix until an editor publishes a
   draft that was accepted.
6. Publishing saves each draft's page with just that draft's edits made, and changes no other page. It
   never overwrites or undoes a change that was made after the draft was prepared. But a stale draft
   stands again when its page returns to its revision, even by an editor's revert.
7. A version's list of corrections has each fix that was published there, once, and no others. A
   correction keeps its number, its place in the list, its time and its edits.
8. A line that the writer could see in their own page, and left alone, is never taken for a rewording
   of a line that they corrected. Where it has that line's very words, and the text can't tell which
   is meant, a conflict is preferred.
9. Carrying a fix never changes part of a number that differs from the one that the writer corrected,
   whichever of the marks below joins it.
10. A fix and its drafts are private from everyone but its writer and the editors, in a queue as
    anywhere else, and nobody else acts on them.
11. When a fix only moves a line, a version that doesn't have the line never gets a draft that adds
    it, unless a person makes that draft.
12. However many changes a draft follows, it makes the same edits to the very lines that it was made
    for, and never to another copy of them. Each edit stays with its landmark, with the same lines
    between them.
13. A waiting draft never causes a change to its page to be refused.
14. Mending a summary changes no page, no draft, no status and no other fix.
15. Adding a fix's page again at its path, with `same_as`, never leaves that fix without a page in its
    own version.

## Other rules
These are the ones that neither SPEC.md nor README.md gives.

### Accounts, versions and pages
- An admin can't change an admin's role.
- A version's name, and each part of a path, is ASCII letters, digits, dots, dashes and underscores.
- A page is saved as whole lines that end with LF, whether it was sent with LF or CR LF. A byte
  order mark at the start of the text that's sent is dropped. A lone CR doesn't end a line.
- A copy of a version starts with no corrections. An editor's direct revision isn't listed as one.
- A correction has the line numbers at which it was published. Its path is its page's present one, or
  once that page is deleted, the one that it was published at.
- A page that's added is taken to be the one that last had its path in any version, unless `same_as`
  says otherwise or this version has that page already.
- A fix also goes on to a page that's added with `same_as` at the path that the fix names, if its own
  was renamed before it was deleted. If its own was deleted before the service recorded deletions, it
  goes on to whichever page is at that path.

### Choosing the best match
- Every match goes by today's rules, even for an older fix.
- A match is scored by the words that it shares with the passage and with the three lines on each
  side. A perfect match beats any other. One that has drifted has to lead by more than one changed
  word, so near ties count as equally good.
- A place may match both line for line and, ignoring line breaks, word for word. If the better of
  its two scores ties with another place's, nearly ties or beats the chosen one, it's `ambiguous`.
- A passage of under six words is only chosen line for line. But a word-for-word copy of it counts as
  another place, if the words around make up six or more that agree, or as many as don't. Only
  the nearest 20 on each side are compared.
- A match that isn't perfect is `ambiguous` if it or the three lines on each side are wrapped unlike
  the writer's text, and the page has its words in a row somewhere else, with the same ones around
  them. Those are as much of the writer's text as is beside it, up to the first line that's whole.
- A match is `uncertain` if it's no better than another place in the writer's own page.
- A match is `uncertain` if it may be text that the writer left alone, in their page as it was when
  the fix was submitted. A fix that was saved without that page is carried without this rule, and a
  tie or a near tie is `ambiguous` all the same. A match may be such text in three ways:
  - That text has the words of the match, or of one of its lines, in a row, and they aren't the
    passage's own before or after the fix. Line breaks, marks and spacing don't count, and capitals
    do. The text may begin or end on a corrected line, unless the correction changes only marks.
  - That text has the passage's own words with other marks, as "C#" does beside "C++". A matched line
    has those marks and not the passage's, or is at least as like a whole line of that text.
  - That text has the same marks too, line for line, and the lines around don't tell the two apart.
    They do if, at the first line above where the two differ, the version's is more like the
    passage's, and at the first such line below, it isn't more like the copy's. Blank lines are
    skipped, and the page's start and end each count as a line.

### Making the fix there
- In a reworded passage, only the words that the writer changed are replaced, and only if the nearest
  word on each side is the same. If the matched lines have that run of words more often than the
  writer's did, or less, it's `text_differs`.
- Words make one number if they're joined by an ASCII dot, comma, colon, hyphen or slash, or by an
  apostrophe (' or ’), with a digit on each side. So do full-width digits in a row.
- One space (ordinary, U+00A0, U+2009 or U+202F) joins too, if it has a digit before it and a word of
  exactly three digits after it. Three full-width digits count as such a word. So "1 000" and
  "80 443" are one number each, and "80 8080" is two.
- Where the writer changed any part of a number, a draft needs that whole number, with the same
  joiners, and `already_fixed` the whole corrected one. Any other is `text_differs`, with no `insert`.
  A number that the writer didn't change counts as separate words. Each of the version's other
  numbers has to stay whole and in its place, or that's `text_differs` too.
- A change at either end of a passage, or a whole line that's added or removed, is `uncertain` if the
  version's line breaks there at some other point in the writer's text.
- A match is `uncertain` too if the words that run across either of its edges read more like the
  other wording: the corrected one for a draft, or the mistaken one for `already_fixed`. So is one
  whose lines also have the other wording's changed words, between the same neighbors.

### Added, deleted and moved lines
- Lines that the writer added are placed only where both of their neighbors are side by side.
  They're `uncertain` if the page has their words in a row anywhere, and the writer's didn't.
- Lines that the writer deleted are `ambiguous`, and not `already_fixed`, while the page has their
  words in a row, or lines like them, unless the writer's page keeps those too.
- Added or deleted lines are also `uncertain` if a line beside their place has their words at that
  end, and the writer's didn't. So they are if it goes on from the writer's words to the first of
  theirs, or leads from the last of theirs into the writer's.
- A fix *re-adds* a line when it removes it, and adds a line with the same words in the same order. It
  *moves* the line only if two different passages do that. Marks and spacing don't count, and capitals
  and underscores do. A line without words is neither. A passage removes each line that it replaces,
  even if it changes only marks.
- If any passage that removes a re-added line is already fixed, a clear one that adds it is
  `uncertain` instead. Its one candidate is the edit that would have been drafted.
- If a fix adds only lines that it re-adds, and its draft would add one whose words the page doesn't
  have in a row, all of its clear passages are `uncertain`, or a waiting draft goes stale.
- All of a fix's clear passages are `uncertain` too if its draft would remove the last copy of a
  re-added line whose addition is already fixed.

### Following
- The change that drafts follow is a published draft's edits, or for a revision, the lines that differ
  as the service compares them. Lines are compared exactly. A rename isn't a change.
- The page's start and end each count as a line of a stretch. A landmark is found anew at each change,
  in the page as it was.
- A draft's section counts as swapped when the change moves a line that the page has just once, and
  all the lines from that one through a stretch are now in a row somewhere other than where the edit
  would be.
- A copy of a moved line is a whole line with the same words. A draft with an edit for every passage
  counts as putting the line back, even reworded.
