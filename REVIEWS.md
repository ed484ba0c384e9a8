# Reviews

## 2027-01-09, at 41c7320

Fields are given as number / street / near, with ? for "Doesn't know".

**Tried in Chromium:** the folding ticket's six cases, double clicks, the keyboard, taking back an
earlier answer, odd and 60-character text, corners, two tabs sending at once, full storage, and
windows from 360 to 1366 pixels wide. Listen wasn't tried.

**Tried on the rules:** every door, heard with each number slip and each alike street name, with each
of its cross streets and with none. True answers settled all 53,559 calls at the right door. Practice
calls 1 to 3,099 each need a question, and earn credit in every order of asking.

### Bugs

Both are small. Neither settles a call at a wrong place or loses a record.

1. **On a phone, the zoom buttons hide pins in the south of Dunmarsh.**
   - Input: on a touch screen of 390 by 800, type 80 / Bridge Road / Quay Street, and scroll to the map.
   - Right: pin A can be read. README.md says "Every pin's letter can be read".
   - Seen: the call is settled, and its only pin is under "Zoom in", with a sliver of its edge showing
     and no letter. With 90 / Beach Road / Quay, pin A shows faintly through "Show all". The same
     doors' pins were clear at 768 pixels wide and more.
2. **In Near, a name with a space missing or added loses the landmark that it sounds like.**
   - Input: 20 / Ridge Road / TheQuay.
   - Right: the card that "Quay" gives, which is 20 Ridge Road, Corrowick, at the Keep. README.md says
     that spacing and a leading "the" don't matter, and that any such spelling "finds all that the
     usual one does, in Street and in Near".
   - Seen: no card. The door is named apart, and the page asks for the cross street again. "theManor"
     and "Ta nner" lose the Anchor in the same way.

### For the owner to decide

1. **One misheard number, with a cross street a block too far, can settle a call in the wrong town.**
   A caller at 14 Gill Road, Brackwell, says "near Well Street", which is the next corner but one.
   Typed as forty / Gill Road / Well Street, it's settled with no question at 40 Mill Road, Dunmarsh,
   and their own door is never named. Only the highlights and the read-back can catch it. README.md
   names this gap, under "Sound-alikes don't count". Should a lone place that departs from what was
   typed need a question first?
2. **Folding can part two towns' identical addresses.** With 15 / Perch Street / ?, card E is 15 Church
   Street, Aldermoor, and Corrowick's is F, which is folded. E says "listed as F", but the map marks
   only Aldermoor's, where a namesake with no card would have an "=". The ticket asks for this, and
   SPEC.md says that such addresses are "always shown separately".
3. **"Quay St" in Near is also read as "the Keep", and "Quay Street" isn't.** So 20 / Ridge Road /
   Quay St is settled at once "near Fell Street", where the full spelling asks for the cross street
   again. Should shortening an ending be able to change the result?

## 2027-01-09, a second look, at 0e7b3e6

The code hasn't changed since the review above, so this one looks where that one didn't.

**Tried in Chromium, on the released site:** the directory's search, dark mode, high contrast, a held
Enter on Send, Back and reload, storage that's blocked or wiped during a call, the dialog and the
debrief on a phone, swiping over the map, and typing speed, which was about 25 ms a key with 28 cards.
Listen was tried with a stand-in for the voice. It passes on the right words, and starts and stops the
static, but still nobody has heard it.

**Tried on the rules:** every corner, heard with each alike pair of street names. True answers settled
all 1,114 calls at the right corner, in every order of asking. Practice calls 1 to 999 earn credit when
the answers are typed in as corrections. Every door and corner has a route, and none is nearest to
another town's landmark. Practice calls were also typed in other spellings, which found bug 1.

### Bugs

1. **A practice call that's typed as it sounds, and settled, can be called luck and end the streak.**
   - Input: practice call 597 says "eighty-two Beach Road near Well". Type eighty-two / Beech Road /
     Well, ask both suggested questions, and send to the place that's read back, 28 Beach Road. To get
     to that call, set `record` in local storage to `{"calls":596,"confirmed":596,"streak":596}`.
   - Right: credit, or a further question to ask. "Beech" and "Beach" sound the same, the field's hint
     is "Spell it as it sounded", and the page said "One place is left" and offered no question.
   - Seen: "Right door, by luck", with "Type it as it sounds, and ask until one is left", which is what
     was done. The streak goes from 596 to 0, and the call can't be taken again. "Beach Road" gets a
     third question, and credit. README.md's rule for judging allows this, but calls it fair.
   - It's rare. With one other spelling tried for most names, 10 of the first 1,000 calls did it, such
     as 252 with "Purch Street" and 939 with "Clarke Road".
2. **In a dark high-contrast theme, a filled-in ending can't be seen.**
   - Input: turn on forced colors and the dark scheme, here by Chromium's emulation. Type 14 / Mill / ?.
   - Right: A reads "14 Mill Lane" and B "14 Mill Road", with the endings marked. SPEC.md says that
     each departure from what was typed is highlighted.
   - Seen: both read "14 Mill", since the ending is black on black. On the opening screen, A and B both
     read "40 Birch Street near Mill". In a light high-contrast theme the ending shows, with no mark.
     In both, four of the five swatches in the map's key are blank.
3. **An ending that's spelled as it sounds, or has one slip in it, loses the whole street.**
   - Input: 15 / Park Rode / ?, 13 / Cable Weigh / ?, or forty / Birch Stret / Mill. In Near, forty /
     Birch Street / Mill Lain.
   - Right: the cards that "Park Road", "Cable Way", "Birch Street" and "Mill Lane" give, with the
     ending highlighted. README.md says to type each part as it sounded. The page already forgives
     "Parke Road", "Brich Street", and even the wrong ending in "Park Close".
   - Seen: no card, and "No street or nickname here sounds like that", or the like under Near. The
     first three say "No such place", and have the caller say it again.

### For the owner to decide

1. **A slip of the fingers drops a name's sound-alikes, and can settle a call in the wrong town.** A
   caller at 57 Bridge Road, Dunmarsh, near Berry Lane, is heard as "Ridge Road". Typed as 57 / Ridge
   Road / Berry Lane, it gives two cards and the town question. With "Rige Road", it's settled with no
   question at 57 Ridge Road, Corrowick, near Ferry Road. Unlike the gap that README.md names under
   "Sound-alikes don't count", the number and the cross street are both right. Should a mistyped name
   find all that the right spelling does?
2. **That named gap also takes in names that no ear could tell apart.** A caller at 47 Beech Road,
   Brackwell, says "near Well Street", a corner too far. Typed with "Beech", the page names their door
   and asks for the town. With "Beach", it's settled with no question at 47 Beach Road, Dunmarsh, and
   the street has no highlight. Should 47 Beech Road and 47 Beach Road count as the same address in two
   towns?
