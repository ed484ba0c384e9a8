# Half-Heard Street Finder

A practice directory for a trainee ambulance dispatcher. Over a bad line, "forty Birch Street near
Mill" might be fourteen Church Street near Hill. The page expands each part into its sound-alikes,
keeps only the places where they really meet in the made-up district of Wendmouth, and suggests the
question that tells them apart. It's for practice, and not for real calls.

- **Finder.** Type a number, a street and a cross street as they sounded. Nicknames ("the Parade")
  and corner landmarks ("the Clock") work too, and the caller may not know the number or the cross
  street. Ask the suggested question, and click the answer.
- **Practice calls.** A made-up caller is garbled. Type what you heard, question them, and send the
  ambulance. Only a place that your questions had settled counts, and typing a guess into the fields
  doesn't settle it. Your record stays in the browser.
- **Directory.** Every block, with its numbers, corners and local names.

It's written in Stet, whose pages are experimental. It has no server, and has only been tried in
Chromium. Running it needs Node 22.15 or later, and its tests need Chromium too.

    stet run --watch    # serves it at http://127.0.0.1:8080
    stet prove          # proves the claims
    stet test           # runs the tests
    stet release        # writes the site to site/dist

The rules are plain functions in site/src/rules, where inquiry.stet is the place to start. The state
and the screens are in site/src/views.

## How a call goes

**"Doesn't know."** House number and Near each have this switch, which empties and locks its field.
Turning one on turns the other off, Clear turns both off, and switching counts as changing a field.
Street is always needed, and a field that's merely blank still waits.

**With no cross street,** every real door where a number reading meets a street reading has a card,
least doubtful first. The card and the read-back say that no cross street was given, and give the
block's ends. Nothing says "near".

**With no number,** the places are corners, and nothing gives one a house number.
- Each corner where a reading of Street meets a reading of Near has one card, by its least doubtful
  pair. A landmark in Near means its own corner only.
- The same two streets meeting in another town are a namesake, with all the rules of a door's.
- The questions are town, landmark and street. A number answer rules out no corner.
- The street question asks which street is at their corner, and keeps just the corners that a street
  of that name reaches. It offers the pairs' streets that don't reach every corner in play, and comes
  back while there are any, unless the caller can't say.

**A long list starts short,** in the finder and in practice. The five least doubtful open cards are
always in view. The list runs on past them, in order, just until no card in view has its address or
corner on a folded card. Later ones fold away behind a button under the last card, such as "Show 10
more", which shows them all and then reads "Show fewer". With nothing to fold, there's no button.
- Only open cards make the list run on. A pair that's wholly beyond its end folds, and so can a card
  whose namesake has been set aside or has no card.
- A folded card has no pin, no red block and no Send button. Set-aside places and doors named apart
  are never folded, and a namesake with no card keeps its "=" on the map.
- Folding changes only what's in view. Cards keep their letters and their order, and the heading, the
  questions, the replies, settling and credit take in every open card.
- As answers set cards aside, folded ones move up, and taking an answer back can fold them again.
- A list that was opened stays open through answers, take-backs and a look at another screen. Changing
  a field or a switch, Clear, an example and the next practice call each start it short again. So do
  swapping the streets and clicking an offered cross street, since they change a field.

**Two landmarks.** If the farther of a town's landmarks is at most 1.1 times as far from a place as
the nearer, both are offered, and neither answer rules the place out.

**Doors as typed.** A door as typed is a real door, in any town, with the typed number, on a street
whose name or nickname is what was typed, or sounds exactly like it.
- Capitals, accents, spacing, punctuation and a leading "the" don't matter. The street's ending may
  be left out, misspelled, or shortened to its short form or its first two letters or more, but not
  different. A nickname is typed whole.
- **Names that are only similar don't count.** If the number or the street was misheard or mistyped,
  and the cross street is wrong too, the caller's door may never be named, and another can be settled.
- Once all three fields are filled, each door as typed that has no card is named apart, with its town
  and its block's ends, and has a "?" on the map. It has no letter, isn't counted as a possible
  place, and can't be settled or sent to.
- It's in the questions and replies until an answer rules it out, and nothing is settled meanwhile.
  When no card is open, the next step is to ask for its cross street again. In the finder, each
  street on offer is a button, which puts it in Near and keeps the answers.

**Sounding alike** works both ways between the district's own street names, in Street and in Near:
"Park" finds Clark Road, and "Clark" or "Klark" finds Park Road.

**Sounding exactly alike** means that the spelling rules in sounds.stet give the same sounds. A name
that sounds exactly like a street's name or nickname counts as that name typed, for the places found
and for doors as typed. So a practice call that's typed that way, and settled, earns credit.
- Beech Road and Beach Road are still different addresses. A card highlights the spelling, and the one
  that was typed counts as the less doubtful.
- The rules know regular English spelling and a few odd words, in one accent. They miss others, so
  "the Parrade" counts only as a slip. For doors as typed, a name can't run past twelve letters.

**A slip** is one letter added, dropped or changed, or two neighbors swapped. A name with a slip finds
all that the right spelling does, in Street and in Near, and so does a nickname or a landmark. "Rige
Road" finds Bridge Road, since "Ridge Road" does.
- In a name of four letters or fewer, one wrong letter can make another word. So there a slip is only
  forgiven if it's a swap or still sounds like the name: "Fekl" is taken for Fell, and "Fxll" isn't.
- A mistyped name needs a space before its ending, so "Rige-Road" finds nothing.
- The district's own names aren't slips of each other here, so "Peach" doesn't find all that "Perch"
  does.

**A misspelled ending** counts as the real one if it sounds exactly like it or is one slip from it,
however short the ending is. That holds in Street and in Near, and for doors as typed, so "Park Rode"
and "Park Roaf" are Park Road. It gets the full highlight.
- A slip in a short form, such as "Rs" for "Rd", isn't forgiven.
- The words are tried as they stand too, so "the Line" still finds Lime Lane.

**"None of these"** is a reply to every question in the finder. It rules out just the places that
had any true answer on offer when it was clicked, with a card or without, and is listed and taken
back like any answer. If taking back another answer reopens places that differ on the same thing, the
question comes back, and the refusal stands beside its new answer.

**One practice call in three has a part missing,** the number as often as the cross street. The caller
says so, and the trainee sets the switch. A corner's caller can't say a number, and names a street at
their corner, an offered one if they can. A door is wrong for a caller at a corner, and the other way
round.

**On the map,** no pin covers another's letter, and pins keep off street names where there's room. A
pin's stem leads to its door or corner, and runs under any name that's written there. The zoom buttons
are below the map, so with the whole map showing nothing covers a pin, from 360 pixels wide up.

**A practice call counts once,** on its first send from any tab. A later send shows its result, says
that it wasn't counted, and leaves the record and the streak alone. The next call is always the
first that hasn't been counted. A reload brings that one up, without what was typed and asked.

## The rules, and what's proved

The proofs go from what was typed and answered to the places, questions and verdict that the screens
are given. harms.stet says what must never happen to a caller. A *namesake* is the same address or
corner in another town, and a place is *settled* when the page offers it to be read back.

These gaps apply to every rule below.
- **The screens are only tested.** That covers what the list, the map and the dialog show, all their
  wording, and that the screens hand the rules the current fields, switches and answers.
- **The district's data is only tested,** with where things lie on the map. Of that data, it's proved
  only that no town has two streets with the same name and ending, and that no two streets meet twice.
- The proofs don't rule out a crash or a hang.

**Every place is a real door or a real corner.**
- Proved: a door's number lies in a real block of its street. If a cross street was given, that block
  ends at the matched one, which is another street of the same town. A corner is where its two streets
  meet. A landmark in Near matches only its own corner.
- Proved: every street and number that counts as like what was typed is tried, with the typed number
  first. Each door where they meet has just one card. With no number so does each corner, under its
  least doubtful pair of streets. Each card has its own letter, and the least doubtful come first. A
  number in plain digits is read as itself.
- Only tested: which names and numbers count as alike and how doubtful they are, that street names
  find each other both ways, telling a street's name from its ending, and numbers in words.

**A spelling never finds less than the name that it's taken for.**
- Proved: a street is read if it's like what was typed, or like any usual spelling that this is taken
  for. In Near, so is each street at the corner of any such landmark.
- Only tested: which spellings a slip, a sound or an ending is taken for, and that these lead to all
  that the right spelling finds. The tests draw slips in every name, nickname, landmark and ending,
  and try other spellings of each street's sound.

**Knowing less never loses a place, and nothing is made up.**
- Proved: if a door has a card with all three fields filled, it still has one when Near is unknown.
  Its matched corner has one when the number is unknown.
- Proved: the places are corners, with no house number, just when the number is unknown. A place has
  no cross street just when Near is unknown.

**The address that the caller gave is never lost.**
- Proved: if a truthful caller's own number is typed, with their street's name, full name or nickname,
  the call is never settled at another door, whatever is in Near.
- Proved: once the fields count as filled, the doors named apart are just the doors as typed that have
  no card. The questions take in each of them until an answer rules it out.
- Only tested: when the fields count as filled, which other spellings count as typed, and that each
  cross street on offer gives the door a card.

**Each departure from what was typed is highlighted.**
- Proved: a card sets its own number, street and cross street beside what was typed for each, and a
  word is marked exactly when the two differ. Capitals and extra spaces don't count, and numbers are
  compared by value. The lighter mark is only for an ending that was left out, or typed in its short
  form or with a full stop.
- Only tested: that tidying the spaces drops nothing else, and the list of short forms.

**The same address or corner in two towns is shown separately, and never chosen between silently.**
- Proved: each card carries all its namesakes.
- Proved: a place is set aside exactly when an answer rules it out, and its card holds such an answer.
  An answer rules out just the places that it isn't true of. "None of these" rules out just those that
  had a true answer on offer, and "Can't say" rules out none. A number rules out no corner. Any street
  that reaches a corner is true of it, and landmarks go by "Two landmarks" above.
- Proved: a call is settled exactly when the answers leave one place, and also rule out every other
  door as typed and every other namesake, even a set-aside card's. So a truthful caller's call is never
  settled at the wrong place if the page shows or names their own. **If it doesn't, another place can
  be settled,** which is why it's read back to them.
- Proved: in practice, the ambulance isn't sent to a place whose namesake is still possible without a
  yes to a dialog. That rests on Stet's experimental model of pages.

**The question is a useful one.** The places *in play* are the open cards, and any namesakes and doors
named apart that no answer has ruled out.
- Proved: a question is offered just when the places in play count as differing on it, and it hasn't
  been answered. It can come back after "None of these", or after a street is named at a corner.
- Proved: if any question on offer counts as telling the two leading places apart, the first one does.
  Until a caller can't say, there's always a question while two places are open, or one and its
  namesake.
- Proved: the replies are those that the places in play offer, less any street that reaches every
  corner in play.
- Only tested: when two places count as differing, and which replies a place offers. So the proofs
  alone don't rule out a useless question or a stray reply.
- Also only tested: which of several such questions comes first, that a new call starts on it, and
  that there's one when only a door as typed, or a set-aside card's namesake, holds up the last place.

**Every open card is in view, or one click away.**
- Proved: a short list has the five least doubtful open cards, in order, and runs on no further than
  the namesakes on its cards need. An opened one has them all. There's a button just when the short
  list folds something, and "Show more" has the number folded. A settled place is in view. Folding
  takes away the pins of the folded cards, and no others.
- Proved: if an open card is in view, so is each open card for the same address or corner in another
  town, with its pin.
- Only tested: that folding changes no question, reply, settling or credit. Their rules are never told
  whether the list is short, but no claim says so.
- Also only tested: that "Show fewer" folds the list again, that the button keeps the focus, and when
  a list starts short again.

**Every pin's letter can be read.**
- Proved: each pin's head is given room inside the map, clear of every other head.
- Only tested: that a letter fits its head, and that heads keep off street names, whose lengths are
  estimated.
- Also only tested: that nothing else lies on the map, at eight widths from 360 pixels up, with touch
  and with a mouse.

**Practice is fair.**
- Proved: a caller never rules out their own place. They answer what was asked, with an offered reply
  if one is true, except that a visitor can't name the town, and a corner's caller can't give a number.
- Proved: a send is judged confirmed just when it's to the right place, that place is settled on the
  screen, and the same answers settle it for the caller's own words too. A door is never right for a
  corner, nor a corner for a door.
- Proved: the record takes only the first call that it hasn't counted, so it counts none twice and
  skips none. It adds to the credit and the streak only when it's told that the call was confirmed.
- Checked on every call, as it's made up: the caller's words lead to their place. It's proved that no
  call skips that check.
- Only tested: that the record is told the right call and the right result, and that the right call
  comes next, in one tab or two. If two tabs send within a few milliseconds, both may seem to count,
  though the record keeps just one.
- Also only tested: that a call is always found, how many have a part missing, and that the questions
  settle it and earn the credit, in any order. The first 600 calls are also tested with their streets'
  names spelled as they sound.

The directory, the routes, the drive times and saving the record are only tested. Nobody has listened
to Listen, since the test browser has no voices.

## Where the brief was silent

- "Near" means that the door's own block ends at the cross street. A block further on is too far.
- A cross street alone never settles a town, since it may have been misheard too. If the address is
  in another town, its card says so, and the caller has to rule that town out.
- "40" is no departure from "forty". A word that was only filled in, such as "Street" for "St" or
  for nothing, is underlined in yellow, and any other change has a full highlight. That includes an
  ending with anything more in it than a full stop, such as "21st".
- Any spelling that counts as typed, such as "fell-street" or "Elm Av", finds all that the usual one
  does, in Street and in Near.
- House numbers run from 1 to 999, with no letters. Odd and even sides aren't told apart. "And" can
  only follow "hundred", so "four and five" is refused.
- In the finder, changing a field clears the answers, since it may be a new caller. In a practice
  call it keeps them.
- Everyone who practices gets the same calls, in the same order. Calls 2, 8, 14 and so on have no
  cross street, and calls 5, 11, 17 and so on have no number.
- A corner is the same place whichever two of its streets name it. Of two equally doubtful pairs, its
  card has the first that was read. Mill Lane and Mill Road are different names.
- A practice caller who's midway names the nearer landmark, unless only the other is on offer. One at
  a corner who can't name an offered street names one that they haven't yet.

## Limits

- In a dark high-contrast theme, a filled-in ending may be invisible.
- Pin letters are small on a phone until the map is zoomed.
- A shortened ending can find more than the full one. 20 / Ridge Road / Quay St is settled near Fell
  Street, since "Quay St" sounds like the Keep, but with "Quay Street" there's no card.
- A number in spaced digits, such as "1 4", is refused.

## Stet's parts

The page uses the starter's look, icons, tabs, dialog, extra/zoomable and extra/data_table. It leaves
out two that might have fitted. The combobox would lead a trainee to pick a real name, when she
should type what she heard. extra/diff_view compares files and documents, where an address needs a
few words marked in one line. A long list folds by a plain button, since a `<details>` would put the
button above the later cards, and not under the last.
