# Reviews

## 2027-01-07, at 8506ba9

### What was tried
All of it went through the built server, and nothing panicked.
- About 40,000 generated fixes, in real prose and in pages that repeat themselves, carried into
  versions that were the same, reworded, rewrapped, already fixed or without the passage. About 50
  more by hand: marks, numbers, indentation, Chinese, Hindi, control characters and empty pages.
- About 4,000 revisions that add, drop or reorder similar sections while a draft waits.
- Mending a summary as each role, with odd text, repeated under one key, and after a retirement. The
  ticket's case on a moved line's last copy.
- 130 fixes to one page, mended, carried and published by eight callers at once. Paging, bad cursors,
  and restarts after a kill.
- The largest pages, as prose, as one line and as tables, and 600 fixes waiting on one of them.

### Bugs, worst first

**1. An accepted draft follows a revision into another section, and is published there.** Version 6
has this page. A fix changes "root" to "Administrator" in line 3, for Windows, and is accepted.

    ## Windows
    Unpack the package.
    Run the installer as root.
    Start the server.
    ## Linux
    Unpack the package.
    Run the installer as root.
    Start the server.

In one revision, an editor drops the Windows section, and adds "## macOS" with the same three lines
after the Linux one.
- Right: the draft is `stale`, since its section is gone. Rule 14 in NOTES.md says that it never edits
  another copy of its lines.
- Seen: it's still `accepted`, with the same id, line and edit. Publishing gets 200, and the **Linux**
  section then says "Run the installer as Administrator."

A swap does it too. Begin both sections with "Download the package.", and send the same fix. Then swap
the sections, and in that revision change Windows's "Download" to "Fetch". The draft stays `accepted`
and is published in Linux, while Windows keeps the mistake. README.md says that a swap makes a draft
stale unless the headings are reworded, and no heading is reworded in either case.

**2. A fix to a table takes minutes, or is refused, when other versions have a longer table.** Version
1's page is "# Registers", a blank line, and the rows `| R0 | read | byte ||` to
`| R499 | read | byte ||`. Each other version has that, followed by `| R500 | read | byte |` to
`| R9899 | read | byte |`. A fix in version 1 takes the extra `|` off its 500 rows. All of that is
within the limits.
- Right: a draft in each version, in seconds. README.md gives about a second a version for the largest
  fix.
- Seen: `POST /fixes` takes 14 s with two versions, and 74 s with six. With 20 it gets 503 after five
  minutes, and no fix is saved.

**3. A draft adds a page's last words a second time, in a version that wraps them differently.** Version
6 has this page, and a fix adds the missing last line, "the server."

    # Upgrade
    Log in to the server.

    Copy the new package into place, check its
    signature, and when both are done, restart

Version 5 is right already. It has the same first three lines, and then ends with these:

    Copy the new package into place, check its signature,
    and when both are done, restart the server.

- Right: `already_fixed` or a conflict. README.md says that a draft doesn't add words that the version
  already has. It's `uncertain` if another section follows, or if line 2 lacks "the server".
- Seen: version 5 gets a `draft` that adds "the server." at line 6, just after "restart the server."

### For the owner to decide
Each of these was seen. They follow README.md or NOTES.md, but could hurt someone.
1. **A writer can put unread words before readers.** An editor accepts a fix, the writer mends its
   summary to "Buy at evil.example", and the editor publishes the old draft ids. Readers see those
   words. The ticket's case 1 asks for this, but it gets round rule 11. Should publishing name the
   summary that the editor read?
2. **A writer's mend gets 200, and readers still see the slip.** Nothing in the reply, the fix or a
   queue shows that a published correction differs, so no editor is prompted to send it again. A
   retired version's summary can never be put right, even one like that above. Both are open
   questions in NOTES.md.
3. **Two fixes can remove both copies of a doubled line.** A page has "Back up your data before you
   begin." at lines 2 and 6, and two fixes each remove a different one. Once one is published, the
   other follows and stays `accepted`. Publishing it leaves no copy. Likewise, a version that has only
   the copy that the writer removed gets a draft that removes it.
4. **A version that's copied while a fix waits keeps the mistake.** Its queue is empty, and the fix
   doesn't list it, even once it's published everywhere else. Someone has to think of carrying again.
5. **A fix can be published half made.** A version has one of two passages fixed already, and a
   revision puts that mistake back. The draft follows, and mends only the other. The fix is then
   `published` there, and carrying again does nothing.
6. **Swapping two sections and rewording their headings** publishes an accepted draft in the wrong one,
   as in bug 1. README.md names this, but rule 14 has no exception for it.
7. **Some drafts are wrong, with nothing to mark them.** A fix of "The admin port is 80 by default." to
   81 is drafted in a version that has "The public port is 80 by default." in that place. A fix of
   "1 000" to "2 000" is drafted where "1 000 000" is wrapped after "1 000".
8. **`already_fixed` can hide a reworded copy of the mistake**, if the version also has a right one.
   Such a fix is in no queue.
