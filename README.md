# Half-Heard Street Finder

This page is a practice directory for a trainee ambulance dispatcher. Over a bad line, "forty Birch
Street near Mill" might be fourteen Church Street near Hill. The page expands each part into its
sound-alikes, keeps only the places where they really meet in the made-up district of Wendmouth, and
suggests the question that tells them apart. It's for practice, and not for real calls.

- In the **Finder**, you type any call and click the caller's answers yourself.
- In **Practice calls**, you question a made-up caller, and send the ambulance.
- The **Directory** lists every block, with its numbers, corners and local names.

## Starting it

The page is written in Stet, and has no server. You need Node 22.15 or later, and Chromium for the
tests.

    stet run --watch    # serves it at http://127.0.0.1:8080
    stet prove          # runs the proofs
    stet test           # runs the tests
    stet release        # writes the site to site/dist

## Working through one call

1. In the Finder, click **Clear**. Type `forty` in House number, `Birch Street` in Street, and
   `Mill` in Near, which is for the cross street.
2. Four cards appear, each with a pin on the map. Yellow marks what differs from your typing.

       A  40 Birch Street near Mill Lane    Aldermoor
       B  40 Birch Street near Mill Road    Dunmarsh
       C  40 Perch Street near Gill Road    Brackwell
       D  14 Church Street near Hill Road   Aldermoor

3. The page suggests asking, "Which town are you in: Aldermoor, Dunmarsh, Brackwell or Corrowick?"
   Corrowick is there because it has a 14 Church Street too. Click **Aldermoor**, which leaves A and
   D.
4. It now suggests, "Is that Birch Street, as in the silver tree, or Church Street, as in Sunday
   service?" Click **Church Street**.
5. One place is left, so read it back to the caller: "That’s one-four Church Street, in Aldermoor,
   near Hill Road. Is that right?"

## Words that the rules use

- A street has a **name** and an **ending**, such as Birch and Street. An ending's **short form** is
  its usual abbreviation, such as "St". Some streets also have a **nickname**, such as "the Parade".
  A **landmark**, such as "the Clock", stands on one corner.
- A **reading** is a number or a street that a field could have meant. Its **doubt** grows with how
  much would have to be misheard.
- A **place** is a door, which has a house number, or a corner, which has none. Each place where the
  readings meet gets a **card**, with a letter.
- A card is **open** until an answer rules it out, and then it's **set aside**.
- A **namesake** is the same address in another town, or the same two streets meeting there.
- A call is **settled** when the page offers one place to be read back.

Examples are written as number / street / near.

## What is proved, and what is only tested

**A rule below that begins "Proved" holds for every input. All the others are only tested.** The
proofs go from what was typed and answered to the places, questions and verdict that the screens are
given. Above all, they show that every card is a real place, that every departure from what was
typed is marked, and that the page never chooses between namesakes by itself.

These gaps apply to every proof.
- The screens are only tested. That covers what the list, the map and the dialog show, all their
  wording, and that they hand the rules the current fields, switches and answers.
- The district's data is only tested, with where things lie on the map. Of that data, it's proved
  only that no town has two streets with the same name and ending, and that no two streets meet
  twice.
- The directory, the routes, the drive times and saving the practice record are only tested.
- The proofs don't rule out a crash or a hang.

## The rules

### The fields

- House numbers run from 1 to 999, in digits or words, with no letters. "And" can only follow
  "hundred", so "four and five" is refused.
- House number and Near each have a "Doesn't know" switch, which empties and locks its field.
  Turning one on turns the other off, Clear turns both off, and switching counts as changing a
  field.
- Street is always needed. A field that's merely blank doesn't count as filled, so the page waits.
- In the Finder, changing a field clears the answers, since it may be a new caller. In a practice
  call it keeps them.
- **Proved:** a number in plain digits is read as itself. Every number that counts as like it is
  tried too, after it. Which numbers are alike, and how doubtful they are, is only tested.

### Spelling

These rules hold in Street and in Near. Only Near takes a landmark.

Two names sound **exactly alike** if the spelling rules in sounds.stet give them the same sounds, as
with Beech and Beach. They're **similar** if a bad line could confuse them, as with Birch and
Church. A **slip** is one letter added, dropped or changed, or two neighbors swapped.

- What's typed **spells** a street if it's that street's name or whole nickname, or sounds exactly
  like it. It then finds all that the usual spelling does.
- Capitals, accents, spacing, punctuation and a leading "the" don't matter, so "fell-street" spells
  Fell Street.
- The ending may be left out, or shortened to its short form or to its first two letters or more, as
  in "Elm Av". It may also sound exactly like the real one or have one slip, however short it is, as
  in "Park Rode" and "Park Roaf". A different ending doesn't spell the street, so Mill Lane isn't
  Mill Road.
- The words are tried as they stand too, so "the Line" still finds Lime Lane.
- Beech Road and Beach Road are still different addresses. The one that was typed is less doubtful.
- The district's similar names find each other both ways. "Park" finds Clark Road, and "Clark" or
  "Klark" finds Park Road.
- A name, a nickname or a landmark with a slip finds all that the right spelling does. "Rige Road"
  finds Bridge Road, since "Ridge Road" does.
- In a name of four letters or fewer, one wrong letter can make another word. So there a slip is
  only forgiven if it's a swap or still sounds like the name: "Fekl" is taken for Fell, and "Fxll"
  isn't.
- The district's own names aren't slips of each other, so "Peach" doesn't find all that "Perch"
  does.
- **Proved:** a street is read if it's like what was typed, or like any usual spelling that this is
  taken for. In Near, so is each street at the corner of any such landmark. Which spellings those
  are, which names are alike and how doubtful, and telling a name from its ending, are only tested.

### Places and their cards

- **Proved:** a door's number lies in a real block of its street. If a cross street was given, it's
  another street of the same town, and the door's own block ends at it. A block further on is too
  far.
- **Proved:** a corner is where its two streets meet. A landmark matches only its own corner.
- **Proved:** each door where the readings meet has just one card. With no number, so does each
  corner, under its least doubtful pair of streets. Each card has its own letter and carries all its
  namesakes, and the least doubtful cards come first.
- A corner is the same place whichever two of its streets name it. Of two equally doubtful pairs,
  its card has the first that was read.
- **Proved:** the places are corners, with no house number, just when the number is unknown. A place
  has no cross street just when Near is unknown.
- With no cross street, the card and the read-back say that none was given, and give the block's
  ends. Nothing says "near".
- **Proved:** knowing less never loses a place. If a door has a card with all three fields filled,
  it still has one when Near is unknown, and its matched corner has one when the number is unknown.

### Highlights

- **Proved:** a card sets its own number, street and cross street beside what was typed for each,
  and a word is marked exactly when the two differ. Capitals and extra spaces don't count, and "40"
  is no departure from "forty". That tidying the spaces drops nothing else is only tested.
- **Proved:** the lighter of the two marks is only for an ending that was left out, or typed in its
  short form or with a full stop. The list of short forms is only tested.
- The lighter mark is a yellow underline. Any other change has the full highlight, such as "Beach"
  for "Beech", "Road" for "Rode" or "Street" for "21st".

### Doors as typed

A **door as typed** is a real door, in any town, that has the typed number on a street that the
typed words spell. One with no card is **named apart**: it's shown with its town and its block's
ends, and has a "?" on the map.

- **Proved:** once the fields count as filled, the doors named apart are just the doors as typed
  that have no card. The questions take in each of them until an answer rules it out.
- A door named apart has no letter, isn't counted as a possible place, and can't be settled or sent
  to.
- When no card is open and such a door isn't ruled out, the next step is to ask for its cross street
  again. In the Finder, each street on offer is a button. It puts that street in Near, which gives
  the door a card, and it keeps the answers.

### Questions and answers

The places **in play** are the open cards, and any of the cards' namesakes and doors named apart
that no answer has ruled out. A question asks for the town, the street, the number or the nearest
landmark. Corners aren't asked for a number, and their street question asks which street is at the
corner.

- **Proved:** a question is offered just when the places in play count as differing on it, and it
  hasn't been answered. It can come back after "None of these", or after a street is named at a
  corner.
- **Proved:** if any question on offer counts as telling the two leading places apart, the first one
  does. Until a caller can't say, there's always a question while two places are open, or one and
  its namesake.
- There's also one when only a door as typed, or a set-aside card's namesake, holds up the last
  place.
- A new call starts on the suggested question. Which of several useful ones that is, is only tested.
- **Proved:** the replies are those that the places in play offer, less any street that reaches
  every corner in play.
- A corner offers the two streets on its card, and a place midway between its town's two landmarks
  offers both. It's **midway** if the farther is at most 1.1 times as far as the nearer.
- When two places count as differing, and which replies a place offers, are only tested. So the
  proofs alone don't rule out a useless question or a stray reply.
- **Proved:** a card is set aside exactly when an answer rules it out, and it holds such an answer.
  An answer rules out just the places that it isn't true of, and "Can't say" rules out none.
- **Proved:** a number rules out no corner, and any street that reaches a corner is true of it. A
  place's nearer landmark is true of it, and so is the other if it's midway.
- **Proved:** "None of these" rules out just the places that had a true answer on offer when it was
  clicked, with a card or without.
- In the Finder, every question has that reply, and it's listed and taken back like any answer. If
  taking back another answer brings its question back, it stands beside the new answer.

### Settling a call

- **Proved:** a call is settled exactly when the answers leave one card, and also rule out every
  other door as typed and every other namesake, even a set-aside card's. A cross street alone never
  settles the town, since it may have been misheard too.
- **Proved:** a truthful caller's call is never settled at the wrong place if the page shows or
  names their own.
- **Proved:** if a truthful caller's own number is typed, with their street's name, full name or
  nickname, the call is never settled at another door, whatever is in Near. That goes for anything
  else that spells the street, but which words do is only tested.

### Long lists

A long list starts **short**, with its later open cards **folded** away behind a button under the
last card. That button, such as "Show 10 more", opens the whole list and then reads "Show fewer".

- **Proved:** a short list has the five least doubtful open cards, in order. It runs on just until
  no card in view has a namesake on a folded card. An opened list has every open card.
- **Proved:** there's a button just when the short list folds something, and it gives the number
  folded. A settled place is in view.
- **Proved:** folding takes away the pins of the folded cards, and no others. So two towns' open
  cards for one address or corner are in view together, with their pins, or are folded together.
- Only open cards make the list run on, so a card can fold if its namesake is set aside or has no
  card. Set-aside cards and doors named apart are never folded.
- A folded card has no Send button, and its block isn't colored red on the map.
- Folding changes only what's in view. Cards keep their letters and order, and the heading, the
  questions, the replies, settling and credit take in every open card.
- As answers set cards aside, folded ones move up, and taking an answer back can fold them again.
  "Show fewer" folds them too, and the button keeps the focus.
- An opened list stays open through answers, given or taken back, and a look at another screen. Any
  change to a field starts it short again, even by swapping the streets or clicking an offered cross
  street. So do Clear, an example and the next practice call.

### The map

- A pin has a head, with its letter, and a stem that leads to its door or corner. The stem runs
  under any name that's written there. A namesake with no card has "=" for a letter.
- **Proved:** each head is given room inside the map, clear of every other head.
- Each letter fits its head, and heads keep off street names where there's room. The names' lengths
  are estimated.
- The zoom buttons are below the map, so with the whole map showing nothing covers a pin, from 360
  pixels wide up, with touch or with a mouse.

### Practice calls

A **send** dispatches the ambulance to a card, and it's **confirmed** if it earns credit. Your
**record** counts the calls, the confirmed ones and the current streak, and it stays in the browser.
Some callers are **visitors**, who don't know the town.

- Everyone gets the same calls, in the same order. Calls 2, 8, 14 and so on have no cross street,
  and calls 5, 11, 17 and so on have no number. The caller says so, and you set the switch.
- It's checked on every call, as it's made up, that the caller's words lead to their place.
- **Proved:** no call skips that check. That a call is always found is only tested.
- **Proved:** a caller never rules out their own place. They answer what was asked, with an offered
  reply if one is true, except that a visitor can't name the town, and a corner's caller can't give
  a number.
- A caller who's midway names the nearer landmark, unless only the other is on offer. One at a
  corner who can't name an offered street names one that they haven't yet.
- **Proved:** the ambulance isn't sent to a place whose namesake is still possible without a yes to
  a dialog. That rests on Stet's experimental model of pages.
- **Proved:** a send is confirmed just when it's to the right place, that place is settled on the
  screen, and the same answers settle it for the caller's own words too. So typing a guess into the
  fields earns nothing. A door is never right for a corner, nor a corner for a door.
- The questions settle a call and earn the credit, in any order. They also do when its streets are
  typed in spellings that sound exactly alike, which is tested on the first 600 calls.
- **Proved:** the record takes only the first call that it hasn't counted, so it counts none twice
  and skips none. It adds to the credit and the streak only when it's told that the call was
  confirmed. That it's told the right call and the right result is only tested.
- So a call counts on its first send from any tab. A later send shows its result, and says that it
  wasn't counted.
- The next call is always the first that hasn't been counted. A reload brings that one up, without
  what was typed and asked.

## Limits

- **A call can be settled at the wrong place if the page never shows or names the caller's own,**
  which is why it's read back. A similar name, a slip or a misheard number names no door apart, so
  that can happen when the cross street is wrong too. A caller at 14 Gill Road, Brackwell, who is
  typed as forty / Gill Road / Well Street, is settled at once at 40 Mill Road, Dunmarsh.
- The spelling rules know regular English and a few odd words, in one accent. They miss others, so
  "the Parrade" counts only as a slip. For doors as typed, a name can't run past twelve letters.
- A name with a slip needs a space before its ending, so "Rige-Road" finds nothing.
- A slip in a short form, such as "Rs" for "Rd", isn't forgiven.
- A shortened ending can find more than the full one. 20 / Ridge Road / Quay St is settled near Fell
  Street, since "Quay St" sounds like the Keep, but with "Quay Street" there's no card.
- A number in spaced digits, such as "1 4", is refused.
- Odd and even sides of a street aren't told apart.
- If two tabs send within a few milliseconds, both may seem to count, though the record keeps just
  one.
- Pin letters are small on a phone until the map is zoomed.
- In a dark high-contrast theme, a filled-in ending may be invisible, so that Mill Lane and Mill
  Road both read "Mill". In a light one it has no mark, and in both, most swatches in the map's key
  are blank.
- Stet's pages are experimental, and this one has only been tried in Chromium. Nobody has heard the
  Listen button read a practice call aloud, since the test browser has no voices.

## Finding your way in the code

The rules are plain functions in site/src/rules, and the state and the screens are in
site/src/views. Start at `inquire` in inquiry.stet, which takes a call through its steps. Then read
harms.stet, which says what must never happen to a caller. In the code, a card is a `Candidate`, and
a `Spot` is any door or corner, with a card or without.

| For | Read |
|-|-|
| The fields and their switches | typing.stet, numbers.stet |
| Spelling | readings.stet, then spellings, written, slips, doubts, sounds and cleaning |
| Places and cards | door_search.stet, corner_search, doors_as_typed, namesakes, places and candidates |
| Questions and settling | in_play.stet, questions, answers, verdict and stages |
| Practice | practice_calls.stet, scoring.stet |

A .tests file is named for the file or the subject that it tests. The helpers that tests share are
in rules/helpers.tests and views/page_helpers.tests.

The page uses Stet's starter look, icons, tabs, dialog, extra/zoomable and extra/data_table. It
leaves out two parts that might have fitted. The combobox would lead a trainee to pick a real name,
when she should type what she heard. extra/diff_view compares files and documents, where an address
needs a few words marked in one line. A long list folds by a plain button, since a `<details>` would
put the button above the later cards, and not under the last.
