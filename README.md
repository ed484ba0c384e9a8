# Half-Heard Street Finder

A practice directory for a trainee ambulance dispatcher. Over a bad line, "forty Birch Street near
Mill" might be fourteen Church Street near Hill. The page expands each part into its sound-alikes,
keeps only the places where they really meet in the made-up district of Wendmouth, and suggests the
question that tells them apart. It's for practice, and not for real calls.

- **Finder.** Type a number, a street and a cross street as they sounded. Nicknames ("the Parade")
  and corner landmarks ("the Clock") work too. Ask the suggested question, and click the answer.
- **Practice calls.** A made-up caller is garbled. Type what you heard, question them, and send the
  ambulance. Only a door that your questions had settled counts. Your record stays in the browser.
- **Directory.** Every block, with its numbers, corners and local names.

It's written in Stet, whose pages are experimental. It has no server, and has only been tried in
Chromium. Running it needs Node 22.15 or later, and its tests need Chromium too.

    stet run --watch    # serves it at http://127.0.0.1:8080
    stet prove          # proves the claims
    stet test           # runs the tests
    stet release        # writes the site to site/dist

The rules are plain functions in site/src/rules, where inquiry.stet is the place to start. The state
and the screens are in site/src/views.

## The rules, and what's proved

**Every place is a real door, near its cross street.** It's proved that, whatever is typed, a
place's number is within a block of one of the district's streets, and that the block ends at the
matched cross street, which is a different street of the same town. It's also proved that no door
where the readings meet is left out. Which names and numbers count as sound-alikes is a judgment
that's only tested, and so is the district's own data.

**Each departure from what was typed is highlighted.** It's proved that a word is marked exactly when
it differs from the typed word that it's paired with, apart from capitals. The pairing and the
drawing are only tested.

**Identical addresses in different towns are shown separately, and never chosen between silently.**
It's proved that every place has its own entry, that only a caller's answer sets one aside, and that
every identical address in another town is found. It's proved that a call is settled only when the
answers leave one place and rule out each of those other addresses. That the cards, the map and the
warning before a dispatch show all this is only tested.

**The question is a useful one.** It's proved that the suggested question hasn't been asked, and
separates the two leading doors whenever a new question can.

**Practice is fair.** It's proved that a caller's answer never rules out their own door, and that
only the right door, once settled, is judged confirmed. Each call is checked, as it's made up, to
lead to the caller's door. That the suggested questions then settle it is tested on 150 calls.

The proofs are about calls that return. The routes, the drive times and the saved record are only
tested. Nobody has listened to Listen, since the test browser has no voices.

## Where the brief was silent

- "Near" means that the door's own block ends at the cross street. A block further on is too far.
- A cross street alone never settles a town, since it may have been misheard too. If the address is
  in another town, its card says so, and the caller has to rule that town out.
- "40" is no departure from "forty". A word that was only filled in, such as "Street" for "St" or
  for nothing, is underlined in yellow, and any other change has a full highlight.
- House numbers run from 1 to 999, with no letters. Odd and even sides aren't told apart.
- In the finder, changing a field clears the answers, since it may be a new caller. In a practice
  call it keeps them.
- Everyone gets the same practice calls, in the same order.

## Stet's parts

The page uses the starter's look, icons, tabs, dialog, extra/zoomable and extra/data_table. It leaves
out two that might have fitted. The combobox would lead a trainee to pick a real name, when she
should type what she heard. extra/diff_view compares files and documents, where an address needs a
few words marked in one line.
