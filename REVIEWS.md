# Reviews

## 9 January 2027, at b6dd983

One small bug, and some gaps for the owner to decide. I found no break of SPEC.md's three rules, no
panic and no lost list or find.

Unless a case says otherwise, it's 8:00 PM UTC on 8 January 2027, at latitude 45 and longitude 0,
with the page's first settings. "The ticket's sky" is the catalog and the settings of TICKET.md.

### What I tried

- The built page in Chromium, by mouse and by touch: pressing, getting lost and clouds in turn, double
  taps, bad numbers in Setup, a second tab, a phone that sleeps for a day, and summer nights.
- Catalogs pasted twice, with `NaN`, quotes and markup, and with 350,000 stars and 13,000 targets. The
  longest pause was 9 s. A list of 110 targets at 0.3° to magnitude 13 is planned in 2 s.
- 4,000 random evenings of 80 steps, on small skies with doubled stars, tied magnitudes, and targets
  on a star or at the pole, while the finder, the horizon and the clock changed. None panicked.
- The plan's rows against Hop through the night, for all 120 made-up targets, in over a dozen
  telescopes. They only disagreed as in gap 2.

### Bug

1. **A short summer night begins too early and ends too late** (small).
   - Input: latitude 54.5, longitude 0, at noon UTC on 21 June 2027. Read Tonight's dusk and dawn.
   - Right: about 11:48 PM and 12:17 AM. README.md says "Night is while the Sun is 12° down, or the
     darkest hours if it never gets so low", and here it gets to 12.06° down.
   - Seen: "Dusk 10:40 PM" and "Dawn 1:25 AM", when the Sun is only about 10° down, and no "It never
     gets fully dark tonight". At latitude 53.8 it says 10:41 PM and 1:24 AM, for 11:12 PM and
     12:53 AM. If the owner prefers the longer night, it's README.md that's wrong.

### For the owner to decide

README.md names most of these. I saw each, and the worst come first.

1. **A finder can cost her a target once she has begun.** Take the ticket's sky, add `West,326,20,2`
   and `Sinker,325.7,20,9,galaxy`, and list Sinker and Goal. Start with Sinker at 8:50 PM, and wait a
   minute. The Guide says "Sinker will set before you can reach it. On to Goal." Yet Tonight plans
   Sinker for that very minute, and Hop begins it. With the finder off, she keeps the hunt.
2. **The plan can say "in a minute" for over an hour.** In the made-up sky, with 0.7° to magnitude 11,
   list Acorn Nebula alone. It's planned for 2:12 AM. At 2:12 it's for 2:13, and so on until 3:23,
   which takes 72 presses of "Skip ahead". At 3:00, Hop says "No chain of stars leads to Acorn Nebula
   just now". In other narrow fields, a target slipped for a few minutes and then left the plan.
3. **By day, the Guide can point near the Sun.** At noon, with the ticket's settings and a catalog of
   `Diphda,00:43:35,-17:59:12,2` and `Goal,00:44:00,-18:10:00,9,galaxy`, it says "Face south, and look
   27 degrees up. Aim the telescope at Diphda". The Sun is then about 5° from there. On that screen,
   only the header's small "Rehearsal" says not to.
4. **A second tap can save a find.** In the ticket's sky, a double tap of "I see it" at hop 2 marks
   Goal found, and ends the hunt. So do two taps on "I have view 3, pair", 0.6 s apart, in a window of
   390 by 844 that's scrolled down by 280: the second lands on "Found it". Within 0.4 s it's ignored.
5. **Backing up supposes that she has already moved.** In the made-up sky, start, and answer "I see
   it". Told to move toward 5 o'clock, she presses "Clouds" without moving. It says "Back up toward 11
   o'clock, three quarters of a field", which takes her off the view that she's to go back to.
6. **After a jump, being lost twice starts her again.** In the ticket's sky, press the third pattern
   and then "I'm lost" twice. She's sent to aim at Lead by eye. Had she stepped there, she'd only be
   told to look through the finder.
7. **A catalog that's too large gives way to the one before.** One of 8.5 MB gets "Your changes
   couldn't be saved on this device". After a reload, the earlier catalog is in use, with no notice.
8. **One line in degrees silences the warning of hours.** `Rigel,5.242,-8.2,0.1`,
   `Betelgeuse,5.919,7.4,0.5` and `M42,83.82,-5.39,4,nebula` get no warning, so both stars are over 70°
   from their places.

## 9 January 2027, a second review, at 56041b0

Three bugs, the last of them small, and six more gaps for the owner. I found no hop that lacks its
shared star, and no panic. The code is as it was above, so those findings still stand. Cases have the
same time, place and settings as there, and the made-up sky unless they give a catalog.

### What I tried

All of it was on the built page in Chromium. Touch was emulated, and not tried on a real phone.

- Typing and pasting names into the list. Catalogs as other programs write them: decimal commas, other
  types and headings, two tables in one, and files with other encodings and line endings.
- The southern sky, both poles, the date line, the nights when clocks change, "Use my location", and
  a German browser's numbers.
- Scrolling by touch, a phone on its side, held keys, and keys after the focus is lost or in a dialog.
- Changing the list, the catalog and the clock during a hunt. The screen's wake lock is taken and let
  go when it should be. At its dimmest, every screen and dialog is red.
- 7,500 random steps at eight latitudes, with both mounts and any mirroring and turn, reading the
  drawings back. The arrow, the ringed star, the sentences and the voice always agreed. The chain's
  map didn't always, as in gap 5.
- All 120 targets, with narrow fields, few first stars and high horizons. The longest load was 11 s,
  and the longest move of the slider 1 s.

### Bugs

1. **Scrolling Tonight on a phone can start a rehearsal, so her directions are wrong and her finds
   aren't saved.**
   - Input: in a touch window of 390 by 844, scroll Tonight until "Rehearse at" shows. Put a finger on
     the slider's track, 60% along and well clear of its knob, and swipe straight up to reach the plan.
     Hop to Thistle Swarm, and find it.
   - Right: the page only scrolls. README.md says that at night the clock is real until "you move the
     slider", and the slider lies across the way to the plan. It's still 8:00 PM, the Guide says "Face
     east, and look 15 degrees up", and the find is saved.
   - Seen: the page scrolls, and the clock also jumps to 1:28 AM. The header that says "Rehearsal" is
     by then out of sight. Fern Cluster, which is up until 10:32 PM, says "Has set". The Guide, under
     that header, says "Face south, and look 47 degrees up" of the same star. It ends with "You found
     Thistle Swarm", and after "Back to now" the find is gone. If a hunt was under way, the Guide says
     "Ready when you are" until she presses "Back to now".
2. **Typing a target's exact name can list another target.**
   - Input: use this catalog, and clear the list. Type or paste `M1` in "Add targets", and press Enter.

         name,ra,dec,mag,type
         Mirach,17.43,35.62,2.1
         M110,10.09,41.69,8.1,galaxy
         M1,83.63,22.01,8.4,nebula

   - Right: M1 is listed. The field says "Type a name", and that's its whole name. Any Messier list
     that's in order of right ascension has M110 before M1, and M32 before M3.
   - Seen: M110 is highlighted, and is listed and saved in place of M1. So is M32 for `M3`. With M1
     and M10 in that order, entering `M1` twice lists both. Pasting `M1,` with a comma does list M1.
3. **Tonight has tomorrow's date when dusk is after midnight** (small).
   - Input: latitude 48.4, longitude -4.5, in the time zone of Paris, at noon UTC on 11 June 2027, and
     then on 12 June.
   - Right: "The night of June 11", and then "June 12". Other nights go by the date of their evening.
   - Seen: "June 11", and then "June 13", whose dusk is at 12:00 AM. No night is June 12's.

### For the owner to decide

1. **She can lose "Found it" while she's looking at the target.** With a 10° field, use `West,322,20,2`,
   `Mid,325,20,7` and `Goal,329,20,9,galaxy`, and `North,100,72,2` and `Steady,100,75,9,galaxy`. List
   both targets, start at 8:35 PM, answer "I see it", and look until 8:41. West sets, and the Guide says
   "No chain of stars leads to Goal just now. On to Steady." Goal is up until 9:07, but she has no way
   left to record it.
2. **Putting the slider back doesn't end a rehearsal.** In the ticket's sky, move it on a minute and
   back by the arrow keys. The header says "Rehearsal 8:00 PM", which is the true time. "You found Goal"
   doesn't say that it's unsaved, and "Back to now" drops the find with no warning or Undo.
3. **Some catalog lines are misread, and not listed as left out.**
   - Under `name,ra,dec,mag,type`, the slip `M42,83,82,-5.39,4,nebula` has a cell too many. It's taken
     as a target at declination 82.
   - A star whose type is `Double star`, `Variable star`, `B8Ia` or `-` becomes a target, so it's never
     drawn as a star or hopped by. Only the dialog's count shows it.
   - After a catalog in hours, the dialog keeps that unit even for a column named `RAdeg`. So
     `M31,10.68,41.27,3.4,galaxy` is put at 160°, and says "Up until dawn" for "Sets 1:43 AM".
4. **The notice of dusk covers the answers on a small phone.** In a window of 360 by 740 or 375 by 667,
   have the page open at 5:45 PM, and start after dusk. "It's dark now, so the rehearsal is over" lies
   over the lower part of all three answers until she closes it. At 6:10 a tap on the middle of "I see
   it" still does nothing.
5. **Overhead, the chain's map is turned from the directions.** At 11:00 PM, with 7° to magnitude 6 and
   a first star of 5, list Anchor Cluster alone, start, and answer "I see it". The words and the arrow
   say 4 o'clock, and the map shows that hop toward 1 o'clock. The view does turn there on an
   alt-azimuth mount, but the page doesn't say so, and SPEC.md asks for the same rotation always.
6. **Some ordinary files can't be opened, and the reason isn't given.** A catalog with a `°` that's saved
   as Latin-1, or one in UTF-16, "isn't plain text". One whose lines end in a bare carriage return has
   "0 stars and 0 targets" and no line left out, though the same text works when it's pasted.
