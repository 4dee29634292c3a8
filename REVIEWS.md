# Reviews

## 9 January 2027, at b6dd983

One small bug, and some gaps for the owner to decide. I found no break of SPEC.md's three rules, no
panic and no lost list or find.

Unless a case says otherwise, it's 8:00 PM UTC on 8 January 2027, at latitude 45 and longitude 0,
with the page's first settings. "The ticket's sky" is the catalog and the settings of TICKET.md.

### What I tried

- The built page in Chromium, by mouse and by touch: pressing, getting lost and clouds in turn, double
  taps, bad numbers in Setup, a second tab, a phone that sleeps for a day, and summer nights.
- Catalogs pasted twice, with `NaN`, quotes and markup, and with 350,000 stars and 13,000 targets. The
  longest pause was 9 s. A list of 110 targets at 0.3° to magnitude 13 is planned in 2 s.
- 4,000 random evenings of 80 steps, on small skies with doubled stars, tied magnitudes, and targets
  on a star or at the pole, while the finder, the horizon and the clock changed. None panicked.
- The plan's rows against Hop through the night, for all 120 made-up targets, in over a dozen
  telescopes. They only disagreed as in gap 2.

### Bug

1. **A short summer night begins too early and ends too late** (small).
   - Input: latitude 54.5, longitude 0, at noon UTC on 21 June 2027. Read Tonight's dusk and dawn.
   - Right: about 11:48 PM and 12:17 AM. README.md says "Night is while the Sun is 12° down, or the
     darkest hours if it never gets so low", and here it gets to 12.06° down.
   - Seen: "Dusk 10:40 PM" and "Dawn 1:25 AM", when the Sun is only about 10° down, and no "It never
     gets fully dark tonight". At latitude 53.8 it says 10:41 PM and 1:24 AM, for 11:12 PM and
     12:53 AM. If the owner prefers the longer night, it's README.md that's wrong.

### For the owner to decide

README.md names most of these. I saw each, and the worst come first.

1. **A finder can cost her a target once she has begun.** Take the ticket's sky, add `West,326,20,2`
   and `Sinker,325.7,20,9,galaxy`, and list Sinker and Goal. Start with Sinker at 8:50 PM, and wait a
   minute. The Guide says "Sinker will set before you can reach it. On to Goal." Yet Tonight plans
   Sinker for that very minute, and Hop begins it. With the finder off, she keeps the hunt.
2. **The plan can say "in a minute" for over an hour.** In the made-up sky, with 0.7° to magnitude 11,
   list Acorn Nebula alone. It's planned for 2:12 AM. At 2:12 it's for 2:13, and so on until 3:23,
   which takes 72 presses of "Skip ahead". At 3:00, Hop says "No chain of stars leads to Acorn Nebula
   just now". In other narrow fields, a target slipped for a few minutes and then left the plan.
3. **By day, the Guide can point near the Sun.** At noon, with the ticket's settings and a catalog of
   `Diphda,00:43:35,-17:59:12,2` and `Goal,00:44:00,-18:10:00,9,galaxy`, it says "Face south, and look
   27 degrees up. Aim the telescope at Diphda". The Sun is then about 5° from there. On that screen,
   only the header's small "Rehearsal" says not to.
4. **A second tap can save a find.** In the ticket's sky, a double tap of "I see it" at hop 2 marks
   Goal found, and ends the hunt. So do two taps on "I have view 3, pair", 0.6 s apart, in a window of
   390 by 844 that's scrolled down by 280: the second lands on "Found it". Within 0.4 s it's ignored.
5. **Backing up supposes that she has already moved.** In the made-up sky, start, and answer "I see
   it". Told to move toward 5 o'clock, she presses "Clouds" without moving. It says "Back up toward 11
   o'clock, three quarters of a field", which takes her off the view that she's to go back to.
6. **After a jump, being lost twice starts her again.** In the ticket's sky, press the third pattern
   and then "I'm lost" twice. She's sent to aim at Lead by eye. Had she stepped there, she'd only be
   told to look through the finder.
7. **A catalog that's too large gives way to the one before.** One of 8.5 MB gets "Your changes
   couldn't be saved on this device". After a reload, the earlier catalog is in use, with no notice.
8. **One line in degrees silences the warning of hours.** `Rigel,5.242,-8.2,0.1`,
   `Betelgeuse,5.919,7.4,0.5` and `M42,83.82,-5.39,4,nebula` get no warning, so both stars are over 70°
   from their places.
