# Reviews

## 2027-01-07, at 8506ba9

### What was tried
All of it went through the built server, and nothing panicked.
- About 40,000 generated fixes, in real prose and in pages that repeat themselves, carried into
  versions that were the same, reworded, rewrapped, already fixed or without the passage. About 50
  more by hand: marks, numbers, indentation, Chinese, Hindi, control characters and empty pages.
- About 4,000 revisions that add, drop or reorder similar sections while a draft waits.
- Mending a summary as each role, with odd text, repeated under one key, and after a retirement. The
  ticket's case on a moved line's last copy.
- 130 fixes to one page, mended, carried and published by eight callers at once. Paging, bad cursors,
  and restarts after a kill.
- The largest pages, as prose, as one line and as tables, and 600 fixes waiting on one of them.

### Bugs, worst first

**1. An accepted draft follows a revision into another section, and is published there.** Version 6
has this page. A fix changes "root" to "Administrator" in line 3, for Windows, and is accepted.

    ## Windows
    Unpack the package.
    Run the installer as root.
    Start the server.
    ## Linux
    Unpack the package.
    Run the installer as root.
    Start the server.

In one revision, an editor drops the Windows section, and adds "## macOS" with the same three lines
after the Linux one.
- Right: the draft is `stale`, since its section is gone. Rule 14 in NOTES.md says that it never edits
  another copy of its lines.
- Seen: it's still `accepted`, with the same id, line and edit. Publishing gets 200, and the **Linux**
  section then says "Run the installer as Administrator."

A swap does it too. Begin both sections with "Download the package.", and send the same fix. Then swap
the sections, and in that revision change Windows's "Download" to "Fetch". The draft stays `accepted`
and is published in Linux, while Windows keeps the mistake. README.md says that a swap makes a draft
stale unless the headings are reworded, and no heading is reworded in either case.

**2. A fix to a table takes minutes, or is refused, when other versions have a longer table.** Version
1's page is "# Registers", a blank line, and the rows `| R0 | read | byte ||` to
`| R499 | read | byte ||`. Each other version has that, followed by `| R500 | read | byte |` to
`| R9899 | read | byte |`. A fix in version 1 takes the extra `|` off its 500 rows. All of that is
within the limits.
- Right: a draft in each version, in seconds. README.md gives about a second a version for the largest
  fix.
- Seen: `POST /fixes` takes 14 s with two versions, and 74 s with six. With 20 it gets 503 after five
  minutes, and no fix is saved.

**3. A draft adds a page's last words a second time, in a version that wraps them differently.** Version
6 has this page, and a fix adds the missing last line, "the server."

    # Upgrade
    Log in to the server.

    Copy the new package into place, check its
    signature, and when both are done, restart

Version 5 is right already. It has the same first three lines, and then ends with these:

    Copy the new package into place, check its signature,
    and when both are done, restart the server.

- Right: `already_fixed` or a conflict. README.md says that a draft doesn't add words that the version
  already has. It's `uncertain` if another section follows, or if line 2 lacks "the server".
- Seen: version 5 gets a `draft` that adds "the server." at line 6, just after "restart the server."

### For the owner to decide
Each of these was seen. They follow README.md or NOTES.md, but could hurt someone.
1. **A writer can put unread words before readers.** An editor accepts a fix, the writer mends its
   summary to "Buy at evil.example", and the editor publishes the old draft ids. Readers see those
   words. The ticket's case 1 asks for this, but it gets round rule 11. Should publishing name the
   summary that the editor read?
2. **A writer's mend gets 200, and readers still see the slip.** Nothing in the reply, the fix or a
   queue shows that a published correction differs, so no editor is prompted to send it again. A
   retired version's summary can never be put right, even one like that above. Both are open
   questions in NOTES.md.
3. **Two fixes can remove both copies of a doubled line.** A page has "Back up your data before you
   begin." at lines 2 and 6, and two fixes each remove a different one. Once one is published, the
   other follows and stays `accepted`. Publishing it leaves no copy. Likewise, a version that has only
   the copy that the writer removed gets a draft that removes it.
4. **A version that's copied while a fix waits keeps the mistake.** Its queue is empty, and the fix
   doesn't list it, even once it's published everywhere else. Someone has to think of carrying again.
5. **A fix can be published half made.** A version has one of two passages fixed already, and a
   revision puts that mistake back. The draft follows, and mends only the other. The fix is then
   `published` there, and carrying again does nothing.
6. **Swapping two sections and rewording their headings** publishes an accepted draft in the wrong one,
   as in bug 1. README.md names this, but rule 14 has no exception for it.
7. **Some drafts are wrong, with nothing to mark them.** A fix of "The admin port is 80 by default." to
   81 is drafted in a version that has "The public port is 80 by default." in that place. A fix of
   "1 000" to "2 000" is drafted where "1 000 000" is wrapped after "1 000".
8. **`already_fixed` can hide a reworded copy of the mistake**, if the version also has a right one.
   Such a fix is in no queue.

## 2027-01-07, at 28db839

### What was tried
This looked where the review above didn't, and its bugs are still open. All of it went through the
built server, and nothing panicked.
- Which page is which, after renames, reused paths, deletions and `same_as`. Odd paths and names.
- Markdown with blank lines and code fences: about 3,700 changes while an added paragraph waits, and
  3,000 fixes to a fence. About 4,700 fixes published in turn, and carried again into copies.
- A demotion, a logout, a retirement and page changes while a slow fix is being matched. Eight copies
  of that request at once under one key, and a repeat after a demotion.
- Data from two earlier releases, a journal that's cut short or damaged, a linked data folder, and two
  servers on one folder.
- Copying a version of 5,000 pages, a queue of page-sized drafts, embedded images, grid tables, and
  the largest conflicts.

### Bugs, worst first

**1. An accepted paragraph is published in an unrelated section.** Version 6 has this page. A fix adds
"You can delete this folder at any time." and a blank line at line 5, to end the Cache section. It's
accepted.

    ## Cache

    The cache is kept in /var/cache.

    ## Logs

    Logs are kept for a week.

An editor then moves the Cache section to the end, and puts a new one first: "## Database", a blank
line, and "All of your records go to /srv/db."
- Right: the draft is `stale`, or goes with its section. Rule 14 in NOTES.md keeps a draft with the
  lines that it was made for. Carrying the same fix into that text gives `uncertain`.
- Seen: it's still `accepted`, and publishing gets 200. The **Database** section then says "All of your
  records go to /srv/db." and "You can delete this folder at any time." Cache doesn't get it.

It happens too if that change is another fix that's published, or if the Cache section is dropped.
Unlike bug 1 above, it needs no revision and no sections that are alike.

**2. Linking two pages as README.md says can strand a waiting fix.** Version 5 has setup.md and version
6 has install.md, added separately, with the same text. A fix in version 6 corrects "teh", and is
accepted there. Version 5 is `no_page`. So an editor deletes version 6's install.md, and adds it again
with the same path and text, and `same_as` version 5's setup.md. Then the fix is carried again.
- Right: a draft in both versions. README.md says to delete either page "to have fixes carried between
  them", and that `no_page` means the version has no such page.
- Seen: both versions are `no_page`, though version 6 has install.md at the fix's very revision. The
  accepted draft is gone, both queues are empty, and both pages keep the mistake. Carrying again
  doesn't help. A new fix gets both drafts, and so does this one if version 5's page is the one deleted.

**3. A page that's deleted and added again is taken for a different page, and misses its fixes.**
Version 5 has install.md, and version 6 is a copy. In version 6, an editor renames it to setup.md, adds
an install.md that says "See setup.md.", and later deletes that. A fix to version 6's setup.md gets a
draft in version 5, as it should. Now the editor deletes version 5's install.md, and adds it again
unchanged.
- Right: a new fix to setup.md still gets a draft in version 5. NOTES.md says that an added page is
  "the one that last had its path in any version", and that was version 5's own, a moment ago.
- Seen: version 5 is `no_page`, so the fix isn't in its queue. It's the same if version 6 keeps its
  "See setup.md." page.

**4. A fix to the fence that opens a code block is drafted on the one that closes it.** Version 6 has
this page, and a fix changes line 5 to `` ```sh ``.

    ## Build

    To build the program, run these commands in a shell:

    ```
    ./configure --prefix=/usr
    make
    make check
    make install
    ```

    Then start the server.

Version 5 has the same page, but its block opens with `` ```bash `` and has only `make install`.
- Right: a conflict, since the line to correct differs there. The closing fence is another line, which
  the writer could see and left alone. Rule 8 exempts a line with the passage's own words, but no owner
  would call this match clear.
- Seen: a `draft` that changes line 7, the closing fence, to `` ```sh ``. Once it's published the block
  never ends, and the rest of the page is code. Of 977 generated versions that had `bash` there, 52 got
  such a draft.

### For the owner to decide
Each of these was seen.
1. **An old draft can undo an editor's revert.** Two fixes make the same change, and both are accepted.
   One is published, and the other goes stale. An editor takes the change back, and the second is
   `accepted` again. Publishing it makes the change again, as a second correction. README.md says that
   a stale draft can stand again, but rule 6 says that publishing never undoes a later change.
2. **Carrying again can drop a draft by hand, with nothing in its place.** In a `no_page` version, a
   person drafts the fix on another page. That goes stale, and README.md says to carry again. The
   version is then `no_page`, the edits are gone, and the fix leaves its queue.
3. **Pages that are matched only by their path don't stay matched through a rename.** Two pages were
   added separately, and one is renamed to the other's path. Fixes are then carried between them. After
   one more rename they get `no_page`, though the service has a record of it.
4. **A fix that's too large can get 500, where NOTES.md says 413.** It changes 50 lines of a 240 KB
   page, which 19 other versions have as one long line. After 23 s the reply is 500, "it may have been
   done". With five such versions it's 413. Few manuals would have such a page.
5. **A retry doesn't always get the first reply.** If that was over 1 MiB, as for a page-sized fix in 20
   versions, the retry gets 409 `already_done`, without the fix's id. Nothing is saved twice.
