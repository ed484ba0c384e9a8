# Reviews

## 2027-01-09, at 41c7320

Fields are given as number / street / near, with ? for "Doesn't know".

**Tried in Chromium:** the folding ticket's six cases, double clicks, the keyboard, taking back an
earlier answer, odd and 60-character text, corners, two tabs sending at once, full storage, and
windows from 360 to 1366 pixels wide. Listen wasn't tried.

**Tried on the rules:** every door, heard with each number slip and each alike street name, with each
of its cross streets and with none. True answers settled all 53,559 calls at the right door. Practice
calls 1 to 3,099 each need a question, and earn credit in every order of asking.

### Bugs

Both are small. Neither settles a call at a wrong place or loses a record.

1. **On a phone, the zoom buttons hide pins in the south of Dunmarsh.**
   - Input: on a touch screen of 390 by 800, type 80 / Bridge Road / Quay Street, and scroll to the map.
   - Right: pin A can be read. README.md says "Every pin's letter can be read".
   - Seen: the call is settled, and its only pin is under "Zoom in", with a sliver of its edge showing
     and no letter. With 90 / Beach Road / Quay, pin A shows faintly through "Show all". The same
     doors' pins were clear at 768 pixels wide and more.
2. **In Near, a name with a space missing or added loses the landmark that it sounds like.**
   - Input: 20 / Ridge Road / TheQuay.
   - Right: the card that "Quay" gives, which is 20 Ridge Road, Corrowick, at the Keep. README.md says
     that spacing and a leading "the" don't matter, and that any such spelling "finds all that the
     usual one does, in Street and in Near".
   - Seen: no card. The door is named apart, and the page asks for the cross street again. "theManor"
     and "Ta nner" lose the Anchor in the same way.

### For the owner to decide

1. **One misheard number, with a cross street a block too far, can settle a call in the wrong town.**
   A caller at 14 Gill Road, Brackwell, says "near Well Street", which is the next corner but one.
   Typed as forty / Gill Road / Well Street, it's settled with no question at 40 Mill Road, Dunmarsh,
   and their own door is never named. Only the highlights and the read-back can catch it. README.md
   names this gap, under "Sound-alikes don't count". Should a lone place that departs from what was
   typed need a question first?
2. **Folding can part two towns' identical addresses.** With 15 / Perch Street / ?, card E is 15 Church
   Street, Aldermoor, and Corrowick's is F, which is folded. E says "listed as F", but the map marks
   only Aldermoor's, where a namesake with no card would have an "=". The ticket asks for this, and
   SPEC.md says that such addresses are "always shown separately".
3. **"Quay St" in Near is also read as "the Keep", and "Quay Street" isn't.** So 20 / Ridge Road /
   Quay St is settled at once "near Fell Street", where the full spelling asks for the cross street
   again. Should shortening an ending be able to change the result?
