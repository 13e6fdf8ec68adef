# Cards in the Same Order

Several squads share one backlog of cards. Each squad has a *board*, which shows just the cards that match its filter, and it drags cards around on that board.

The older backlog, the Go package in legacy/, orders cards by integer positions. When a gap runs out, it renumbers the whole list at once. This program tries out a replacement, which gives each card a short text *key* and renumbers only a few keys at a time. It plays one script on both backlogs, and tells you whether any squad ever saw a different order, and how many records each backlog rewrote.

## Replaying a script

You need Go 1.23 or later and a C compiler to build the program. It has to stay beside the folder main.foreign, which is built with it.

This script is examples/sprint.cards:

    # Five cards, with their labels.
    card login   web
    card billing api
    card search  web api
    card banner  web done
    card export  api

    squad front web -done   # sees login and search
    squad back  api
    squad leads             # sees everything

    drag front search top
    drag back  export before billing
    drag leads banner after search

Build the program, and replay the script:

    stet build
    tmp/main replay examples/sprint.cards --boards

It prints each squad's final board with its keys, and then a summary:

    Squad front
      dzz   search
      e     login

    Squad back
      dzz   search
      g     export
      j     billing

    Squad leads
      dzz   search
      dzzn  banner
      e     login
      g     export
      j     billing

    5 cards, 3 squads, 3 drags
    Boards compared: 12
    Mismatches: 0

    Records rewritten           Positions  Keys
      to give the first keys            0     5
      by drags                          3     3
      by renumbering                    0     0
      in all                            3     8
      most in one drag or turn          1     1

    Whole-list renumberings in Go: 0
    Letters in the longest key: 4 at most, 4 at the end

A *mismatch* means that a squad's two boards differed, or that Go refused a line. Each one is printed as soon as it's found, with its script line, and with the squad and the first row that differs, or else Go's reason.

The program exits with 0 if there were no mismatches, 1 if there were any, and 2 if it couldn't run. If Go panics, it exits with 101 and prints no summary.

## Scripts and options

### The lines of a script

A script lists its cards and squads, and then what happens to them. The five kinds of line from `create` to `filter` are called *changes*.

| Line | Meaning |
|-|-|
| `card NAME LABEL...` | This adds a card at the bottom. Cards have to come before any drag, change or `spread`. |
| `squad NAME LABEL... -LABEL...` | The squad sees the cards that have all of its labels, and none of those with a `-`. |
| `drag SQUAD CARD PLACE` | This moves a card on that squad's board. PLACE is `top`, `bottom`, `before CARD` or `after CARD`. |
| `create SQUAD NAME PLACE LABEL...` | This makes a card on that board, with the listed labels and those that the squad's filter requires. |
| `delete CARD` | This removes a card. Its name stays taken. |
| `restore CARD` | This brings a deleted card back to where it was, with the labels that it had. |
| `label CARD LABEL... -LABEL...` | This adds labels, and removes those with a `-`, from left to right. It needs at least one. |
| `filter SQUAD LABEL... -LABEL...` | This replaces the squad's filter. With no labels, the squad sees everything. |
| `spread COUNT` | This renumbers at most COUNT keys. |
| `# ...` | This is a comment. After other words on its line, the `#` has to stand alone. |

A script is refused whole at its first mistake, and the message gives the line. Each line is judged by the cards, labels and filters as they then stand. It's a mistake to reuse a name, to name a card or a squad before it exists, to restore a card that isn't deleted, or to do anything else with one that is. A squad can't drag, drop on or create a card that it can't see.

A label can't begin with `#`, `-` or a dash that looks like `-`. Odd spaces, such as a no-break space, are allowed only in comments. A script with nothing but blank lines and comments is refused too.

### Keys and renumbering

A key is lower-case letters, and there's always another between two: `cn` is between `c` and `d`. So many drops on one spot make the keys there grow. A key is *short* if it has at most 2 + log₃(cards) letters, rounded up, going by the most cards held at once. That's 8 letters for 500 cards. Any other key is *long*.

When a key is long, renumbering spreads out the keys around it. It works in *turns*, each of which may rewrite a limited number of keys. A turn follows each drag, `create` and `restore`, and a `spread` line is an extra one.

An *end drop* is a drag, `create` or `restore` that puts a card first or last in the whole backlog. Its new key is one small step past its neighbor's, as from `w` to `wab`, so that it stays short.

### The options

`replay [SCRIPT]` reads standard input if the script is left out or is `-`.

- `--boards` also prints each squad's final board.
- `--pace N` sets how many keys the turn after a drag, `create` or `restore` may rewrite. It's 8 by default. With 0, only `spread` lines renumber.

`generate` prints a random script, which you can try with `tmp/main generate | tmp/main replay`.

- `--cards`, `--squads` and `--drags` set its size, and `--seed` picks the script.
- `--crowding` is the percentage of a squad's drags that land on its favorite spot.
- `--changes N` mixes N changes among the drags. It's 0 by default.

Comparing the boards takes most of a replay's time. With 10,000 cards, 8 squads and 10,000 drags, it takes about a minute.

### Warnings

**Only the squads' boards are compared.** A difference that no squad can see isn't reported, and a script with no squads passes. To check the whole backlog, add a squad with no labels.

**A misspelled label is just another label.** So `squad s wbe` sees no card, and passes. Use `--boards` to check what each squad sees.

**A script that was cut short can still pass.** Check that the summary's counts are the ones that you expect.

**A slow pace lets keys grow, and no pace promises a longest key.** That matters if you're sizing a column for them. At `--pace 1`, drags onto one spot can make keys grow without limit. With two squads crowding 20,000 drags onto 2,000 cards, the longest key had 446 letters at that pace, and 13 at the default. The table shows what happens among 500 cards, when each of the others in turn is dragged to just after the first, 50,000 times in all.

| `--pace` | 1 | 2 | 3 | 4 | 8 |
|-|-|-|-|-|-|
| Letters in the longest key | 12,502 | 275 | 51 | 28 | 14 |

## What's proved, and what's only tested

### Proved

The proofs cover the backlog with keys, and the replay. They assume nothing about Go's answers. Apart from the two rules on scripts, they start from a script that's been read, and take a filter's answer for a card as given. They don't cover running out of memory, or how long anything takes. `stet prove --list-claims` lists the claims.

**Scripts**
- No label in an accepted script is empty, or begins with `#`, `-` or one of the dashes that NOTES.md lists.
- An empty script is never replayed.

**Keys**
- No two cards share a key, no card is listed twice, and a board lists its cards in the order of their keys.
- The first keys keep the script's order, and there's always room for another key anywhere.

**A drag or a change,** not counting the turn that follows it
- Every other card keeps its order and its key, whether it's hidden or not. `label` and `filter` alter no key at all.
- A dragged or created card lands right beside the one that it was dropped on, which for `top` or `bottom` is the board's first or last card. A card that's created on an empty board goes last in the whole backlog.
- A dragged card stays put, with nothing rewritten, exactly when the board already shows it there. It's never lost or doubled.
- A drag always ends, and never stops the program, if the squad can see the cards that it names.
- Labels and filters change just as the line says, and in no other way.
- Deleting a card makes no key long, and only `restore` brings the card back.
- A restored card has its old labels, and is where it would be had it only been hidden. It gets its old key exactly when that's still between its neighbors' keys. It counts toward the most cards held at once.

**End drops**

These rules cover a script's first 5,000 end drops, or its first 100 if it has fewer than 30 `card` lines. They're proved for up to a trillion `card` lines.

- Each gets a short key, and no turn rewrites a key. That holds among any other lines, but only until a card that lands between two others gets a long key.
- If there have been only end drops so far, the first card to land between two others gets a short key. The second may not.

**A turn,** whatever came before it
- It may rewrite any card's key, but it changes no board.
- It always ends, and never stops the program.
- It rewrites no more keys than it's allowed, and stops early only when every key is short.
- It rewrites nothing if every key is short and no earlier renumbering is unfinished.

**Any replay**
- It prints a line for each mismatch before it calls Go again, so a crash or a hang in Go can't lose one.
- Between any two lines, and at the end, each board has exactly the cards that exist and match its squad's filter, even if a renumbering is unfinished.

**A replay that runs to its end**
- Each line is played once and in order, and each turn gets the limit that was asked for. Both backlogs get each drag, `create`, `delete`, `restore` and `label` just as it was read.
- Every squad's boards are compared, by its filter at that line. That happens at the start, after each drag or change, and after each turn that rewrote a key.
- A mismatch is recorded for exactly the squads whose boards differ, and for each line that Go refuses. None is dropped, and none ends the replay. Comparing two boards finds the first row that differs.
- The summary is printed, and the replay gives the code 1 if there was a mismatch, and 0 if not.
- The keys' counts for drags, new cards and renumbering are exactly the writes that were made, and each write of renumbering changed a key.

### Checked as it runs

The program would stop if a drag or a change named a card that it can't apply to, or if one of Go's counts went down. That such a script is refused beforehand is only tested.

### Only tested

- All of the Go code is only tested. Its order, refusals and counts are compared with a plain table's, on random drags and changes.
- So are the filters, generating scripts, and the rest of reading them. That includes refusing odd spaces, accepting every valid script, and each refusal's line and message.
- Tests check what the printed boards, mismatches and summary say, and that the program exits with the replay's code.
- They check that many small turns finish a renumbering as one large turn does, and that keys stay near the short size in sample runs at the default pace.
- They check that a created card gets the very key that a dragged card would, as does a restored card that needs a new one.
- They check the limits that NOTES.md gives on writes, and on the time that restores take.
