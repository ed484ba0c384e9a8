# Half-Heard Street Finder

A practice directory for a trainee ambulance dispatcher. Over a bad line, "forty Birch Street near
Mill" might be fourteen Church Street near Hill. The page expands each part into its sound-alikes,
keeps only the places where they really meet in the made-up district of Wendmouth, and suggests the
question that tells them apart. It's for practice, and not for real calls.

- **Finder.** Type a number, a street and a cross street as they sounded. Nicknames ("the Parade")
  and corner landmarks ("the Clock") work too. Ask the suggested question, and click the answer.
- **Practice calls.** A made-up caller is garbled. Type what you heard, question them, and send the
  ambulance. Only a door that your questions had settled counts, and typing a guess into the fields
  doesn't settle it. Your record stays in the browser.
- **Directory.** Every block, with its numbers, corners and local names.

It's written in Stet, whose pages are experimental. It has no server, and has only been tried in
Chromium. Running it needs Node 22.15 or later, and its tests need Chromium too.

    stet run --watch    # serves it at http://127.0.0.1:8080
    stet prove          # proves the claims
    stet test           # runs the tests
    stet release        # writes the site to site/dist

The rules are plain functions in site/src/rules, where inquiry.stet is the place to start. The state
and the screens are in site/src/views.

## Open questions for the owner

1. **Should a lone place be settled with no question, when the address as typed exists too?** A
   caller at 64 Fell Street, Corrowick says "near Ridge Road", which is one block too far. The page
   goes straight to reading back 46 Helm Avenue, Dunmarsh, and never mentions 64 Fell Street. About
   one in eight calls that name a farther corner of their own street is settled at once at another
   door. The highlights and the read-back are the only guards. The page could name the typed
   address and ask about it, as it does for the same address in another town.
2. **Should the finder have a "None of these" reply?** If a caller names a town or a street that
   isn't on offer, the trainee can only click "Can't say", and the wrong places stay open.
3. **Should two tabs share one practice call?** Each has its own copy, so the same call can be sent
   from both. It's then counted twice, and the next call is skipped. A reload brings back an
   unfinished call, but not what had been typed or asked.
4. **Should sounding alike work both ways?** A longer name may be misheard further, so "Park" finds
   Clark Road, but "Clark" doesn't find Park Road.

## The rules, and what's proved

The screens draw an `Inquiry`, which only inquiry.stet can make. The proofs go from what was typed and
answered to that value. harms.stet says what must never happen to a caller.

**Every place is a real door, near its cross street.**
- Proved: a place's number is within a block of one of the district's streets, and the block ends at
  the matched cross street, which is another street of the same town. If that was given as a
  landmark, the block ends at the landmark's own corner.
- Proved: every street of the district that counts as like what was typed is read, and so is every
  such number, with the typed number first. Each door where those readings meet has just one card,
  with its own letter, and the least doubtful come first. A number in plain digits is read as itself.
- Only tested: which names and numbers count as alike and how doubtful they are, telling a street's
  name from its ending, numbers in words, and the district's data. Of that data, it's proved only
  that no town has two streets with the same name and ending.

**Each departure from what was typed is highlighted.**
- Proved: a card's words pair the typed number's value, and all that was typed for each street apart
  from its spacing, with that card's own number, street and cross street. A word is marked exactly
  when the two differ, apart from capitals. The lighter mark is only given to an ending that was
  left out, or typed in its short form or with a full stop.
- Only tested: that tidying the spaces drops nothing else, the list of short forms, and the drawing.

**Identical addresses in different towns are shown separately, and never chosen between silently.**
- Proved: each card carries every identical address in the district. A place is set aside exactly
  when an answer that was given rules it out, and its card holds such an answer. An answer rules out
  just the doors that disagree with it, and "can't say" rules out none.
- Proved: a call is settled exactly when the answers leave one place, and rule out every other door
  that a card names as the same address in another town, even a card that's been set aside. So a
  truthful caller's call is never settled at the wrong door if any card shows or names their own.
  If none does, another place can be settled, which is why it's read back to them.
- Proved, of every handler: a practice call's ambulance isn't sent to an address that's still
  possible in another town without a yes to a dialog. That rests on Stet's experimental model of pages.
- Only tested: which of a town's landmarks is nearest to a door, what the dialog says, that the
  screens pass on the current fields and answers, and that the cards and the map show all this.

**The question is a useful one.**
- Proved: the questions on offer are just those that haven't been asked and on which the remaining
  doors differ, and the first separates the two leading doors whenever any of them can. Until a
  caller can't say, there always is one while two places are open, or one and its namesake. The
  replies on offer are just those that the remaining doors would give.
- Only tested: which of several such questions comes first, its wording, that a new call starts on
  it, and that there's one while a set-aside card's namesake is all that holds up the last place.

**Practice is fair.**
- Proved: a caller answers what was asked, and never rules out their own door. Only the right door is
  judged confirmed, and only once it's settled on the screen and the answers rule out every other
  door that the caller's line fits. Only a confirmed call adds to the credit or the streak.
- Checked on every call, as it's made up: its line leads to the caller's door. It's proved that no
  call skips that check.
- Only tested: that a call is always found, and that the questions then settle it and earn the
  credit, in any order.

The proofs are about calls that return. The directory, the routes, the drive times and saving the
record are only tested. Nobody has listened to Listen, since the test browser has no voices.

## Where the brief was silent

- "Near" means that the door's own block ends at the cross street. A block further on is too far.
- A cross street alone never settles a town, since it may have been misheard too. If the address is
  in another town, its card says so, and the caller has to rule that town out.
- "40" is no departure from "forty". A word that was only filled in, such as "Street" for "St" or
  for nothing, is underlined in yellow, and any other change has a full highlight. That includes an
  ending with anything more in it than a full stop, such as "21st".
- House numbers run from 1 to 999, with no letters. Odd and even sides aren't told apart. "And" can
  only follow "hundred", so "four and five" is refused.
- In the finder, changing a field clears the answers, since it may be a new caller. In a practice
  call it keeps them.
- Everyone who practices in one tab gets the same calls, in the same order.

## Stet's parts

The page uses the starter's look, icons, tabs, dialog, extra/zoomable and extra/data_table. It leaves
out two that might have fitted. The combobox would lead a trainee to pick a real name, when she
should type what she heard. extra/diff_view compares files and documents, where an address needs a
few words marked in one line.
