# Reviews

## 8 January 2027, at a69af2c

**What was tried.** About 190 short statements were read, on ends, plans, moves and sentences that
only look like jobs, and the main cases below were typed into the page in Chromium. These showed no
fault: 8,000 jumbles of words (no panic); every answer to every prompt in 378 statements (none gave
totals wholly outside the earlier range); two tabs, undo, a reload, full storage and the turn of a
month; Who fits at 320 px, and with 200 statements; and a statement of 19 jobs, 18 of them vague. No
proved rule was seen to fail. All the bugs are in how sentences are understood.

In the cases, it's March 2027, and a slash starts a new paragraph. **ICU** is "I have worked in the
ICU since January 2026.", which is 15 months. **Five** is the claim "I have five years of ICU
experience." The employer wants 24 months of intensive care.

### Bugs, worst first

1. **A dated sentence that tells of no job of the nurse's counts as sure practice.** Each of these
   should give 15 months, Five Not supported and the requirement Not met. Each gives 8 yr 4 mo to
   9 yr 3 mo, **Supported** and **Met**, with no hint.
   - ICU / "I have been a member of the Critical Care Nurses Association since 2018." / Five
   - ICU / "I have wanted to work in critical care since 2018." / Five
   - ICU / "My sister has worked in an ICU in London since 2018." / Five

   Likewise, ICU followed by "The hospital has served Manila since 1969." gives over 57 years of
   nursing, and supports "I have five years of nursing experience."

2. **What she did after a job, told in the same sentence, counts as more of that job.** "I worked in
   the ICU from January 2020 to December 2021, and have been a full-time mother since January 2022."
   / Five. The job has a stated end, so that's 24 months and Not supported. The page gives 7 yr 3 mo
   of intensive care and **Supported**, with no hint. So it does with "a housewife" or "have lived
   in Dubai", and "…and have lived in Manila since 2010" gives over 16 years.

3. **A contract counts in full, though she gives the month in which she left it.** "I was on a
   contract in the ICU from January 2020 to December 2024. I resigned in February 2021." / Five.
   That's 14 months, Not supported and Not met. The page gives 5 yr, **Supported** and **Met**.
   With "…, but left early, in February 2021", a contract counts in full too, though README.md says
   that leaving early with no date leaves no month sure. A hint says that the date "isn't counted
   yet", but asks when it started or what she was doing.

4. **A dated change of ward or profession is dropped.** "I have worked in the ICU since January
   2018. In January 2020 I shifted to the ER." / Five. That's 25 months of intensive care and Not
   supported, as it is with "I switched to dialysis in January 2020". The page gives 9 yr 3 mo and
   **Supported**, with no hint. So it does with "In January 2020 I became a clinical instructor",
   "…I was promoted to ER head nurse" and "I was terminated in January 2020".

5. **Planned leave or a planned move is ignored if it may begin this month or earlier.** ICU / "I
   will be on maternity leave from March 2027 to August 2027." It should be met in June 2028, as it
   is with "I am on…". The page says **December 2027**, and a hint says that the leave has no dates.
   With "from April", it rightly says May 2028. ICU / "I will transfer to the ER in summer 2027."
   should name no month, since she has 20 ICU months at the most. It also says **December 2027**.

6. **The month that's named runs past a stated end.** Both of these stop in June 2027, with 18
   months, so no month should be named. The ticket says that a job stops at a stated end, and
   README.md names "I will resign in June 2027". Both say **December 2027**, and the first was also
   seen as "Ready in December 2027" in Who fits.
   - "I am on a contract in the ICU from January 2026 to December 2027. I will resign in June 2027."
   - ICU, followed by "My current contract runs from January 2026 to June 2027."

7. **The end of something else is taken for her job's end.** ICU, followed by "My passport is valid
   until June 2027." (or "My ACLS…"), should be met in December 2027, and no month is named. Nor is
   one for ICU / "My husband's contract in Dubai ends in June 2027." It can add months too: "I
   joined the ICU in January 2018. My passport is valid until June 2030." / Five gives the job no
   end, so it should ask for one. The page gives 9 yr 3 mo and **Supported**.

8. **Leave that's yet to come is taken off last year.** ICU, followed by "I will take six months of
   leave in 2027." Today's total can't be under 12 months, since all of 2026 was worked. The page
   gives 9 mo as both its lowest and its highest.

9. **A future end that she gives isn't used, so no month is named.** "I started in the ICU in
   January 2026. My contract ends in December 2027." is the ticket's case 4 in other words: 15
   months, met in December 2027. The page gives 0 mo, and asks when the job ended. ICU / "I have
   been on leave since February 2027. I will return in June 2027." gets no month and no hint, where
   "I am returning in June 2027" gets May 2028.

### For the owner to decide

README.md names these limits or assumptions. Each was tried, and can mislead an employer.

- **Should a month be named when the statement hints at an end that the page can't use?** ICU still
  says December 2027 when it's followed by any of these:
  - "My contract ends in June.", "My last day will be in June 2027." or "I resigned last month."
  - "…, on an 18-month contract", in the job's own sentence.
  - "I am on maternity leave until June 2027."
- **Should a move outlast the contract that it's a part of?** "I am on a contract in the ER from
  January 2026 to June 2027." / "I have been assigned to the ICU since July 2026." says June 2028.
- **Should pay and wards that the page misses leave a claim Supported?** Four years "for an
  allowance only" support "four years of paid ICU experience". Four years in the ER support "I have
  four years of experience. All of it was in the ICU."
- **Should any dated sentence about family come off a job?** ICU / "My mother has been a nurse since
  1995, and she inspired me." has a lowest total of 0 and no month. A hint does say why.

## 8 January 2027, again, at 696b839

**What was tried.** This looked where the review above didn't: at ways of writing dates, hours and
amounts, at pasted résumés, and at the editor and its forms. About 280 short statements were read,
and every case below was then seen in Chromium, in a release build. These showed no fault:
splitting, joining and pasting around emoji; double clicks; each reason under Explain; the text that
a prompt's answer writes, but for bug 2; editing and removing an employer's rows; the print layout;
deleting the last statement; and a menu of 80 statements. Storage that's cut short is set aside and
not overwritten, though the page doesn't say so. With 40 vague jobs, a key takes 0.7 s. The tests of
the proved rules pass as JavaScript too. The nine bugs above are still open, and aren't repeated.

In the cases, it's March 2027. A slash starts a new paragraph, and ⏎ is a line break. **Job** is "I
worked in the ICU from January 2020 to December 2024", which is 60 months. **Four** is the claim "I
have four years of ICU experience." The employer wants 48 months of intensive care.

### Bugs, worst first

1. **Pasting a résumé cuts its entries apart, after any line that ends in a point.** A paste should
   be read as the same lines are when they're typed, with each entry's lines together.
   - Paste "ER Nurse ⏎ Asian Hospital, Inc. ⏎ January 2020 - December 2024 ⏎ ICU Nurse ⏎ Manila
     Doctors, Inc. ⏎ January 2025 - June 2025" / Four. That's 6 months of intensive care. The page
     gives the ER job's dates to the ICU: 5 yr, **Supported** and **Met**. The only hint is on the
     last dates.
   - Paste "ICU Nurse, January 2020 - December 2024 ⏎ • Monitored ventilated patients. ⏎ • Unpaid
     volunteer post." / "I have four years of paid ICU experience." It's **Supported**, with no
     hint. Typed with Shift+Enter, it's rightly Not supported, and copying that statement and
     pasting it into a new one makes it Supported.

2. **"The end of June 2024", "late June 2024", "early…" and "mid-…" are misread, and the prompt then
   spoils the sentence.** Each names one month.
   - "I worked in the ICU from January 2020 to the end of June 2024." / Four. That's 54 months,
     Supported and Met. The page gives 11 to 13 months, **Not supported**, **Not met** and a false
     gap of 3 years 5 months, with no hint. It asks which month of 2020 "the end" was, and December
     rewrites her text as "from January 2020 to **December 2020 of June 2024**".
   - "I have worked in the ICU since late January 2020." is 87 months. The page gives **1 mo**, with
     no hint or prompt. So it does with "mid-January".
   - "I worked in the ICU from January 2020 until the end of March 2020." is 3 months. The page
     gives 10 to 12, and "I have nine months of ICU experience" is **Supported**.

3. **Hours that may be, or are, under 35 a week count as surely full-time.** Take Job, with each
   ending below, / "I have four years of full-time ICU experience." Each is **Supported**, and a
   requirement of 48 full-time months is **Met**, with no hint.
   - ", between 20 and 40 hours a week", ", up to 40 hours a week" or ", two or three 12-hour shifts
     a week". These should be Not yet supported, as "20 to 40 hours a week" is.
   - ", less than 35 hours a week" or ", less than full-time". These should be Not supported.
   - ", two days a week. I am available for full-time work." That's no word on the job's hours.

   It errs the other way too. ", 3 x 12 hours a week" is shown as 12 hours and ", 5 x 8-hour shifts
   a week" as 8, so both have a highest full-time total of 0, where they should have 60 sure months.

4. **A job with no ward takes, for all of its months, a ward that's only mentioned.** None of these
   has four sure years on the ward. Each is **Supported**, with no hint.
   - "Staff Nurse, January 2020 - December 2024 ⏎ • Responded to emergency situations" / "I have
     four years of ER experience."
   - "I worked as a company nurse from January 2020 to December 2024. I coordinated with the ICU." /
     Four. So it is for a school nurse, with "My dream is the ICU."
   - "I have worked at Makati Medical Center since January 2018. I recently joined the ICU." / Four
     gives 9 yr 3 mo and **Met**, as does "Last month I joined the ICU."

5. **Some common ways of writing a range give wrong totals that look sure.**
   - "ICU Staff Nurse, 15-01-2020 - 25-03-2021" / Four. That's 15 months, as it is with slashes. The
     page reads 2020 to 2025: 4 yr 2 mo to 6 yr, **Supported** and **Met**. A hint asks only about
     "2021".
   - "ICU Staff Nurse, 15-Jan-2020 to 25-Mar-2024" is 51 months. The page gives two jobs of a month
     each, and **Not met**, with no hint. So it does with "Jan 2020 -- Mar 2024" and "From: Jan 2020
     To: Mar 2024".
   - Job, then "I was on leave from January 2021 to March of the following year." / Four. That's 15
     months off, which leaves 45. The page ends the leave in March 2021: 4 yr 9 mo, **Supported**
     and **Met**, with no hint. If it can't read that end, it should ask for it.

6. **Work for a part of each year counts for the whole of it.** "I worked in the ICU every summer
   from 2018 to 2023." / Four. That's 36 months at the most, even by README.md's long summer, and
   with "for three months each year" it's 18. Both give 4 yr 2 mo to 6 yr, **Supported** and
   **Met**, with no hint and no gap between the summers.

7. **Something that she did on the side wipes out a nursing job.** Job, with ", while running a small
   online business" or ", and helped at our family store", / Four. That's 60 months. The page calls
   it all "Work outside nursing": 0 mo, **Not supported** and **Not met**, with no hint.

8. **A claim about other work is supported by ICU months.** After Job alone, these are all
   **Supported**. They should be Not checked or Not supported.
   - "My wound care experience is four years." and "Wound care experience: 4 years". README.md says
     that wound care isn't checked, and "I have four years of wound care experience" isn't.
   - "I have four years of non-ICU experience." and "…of nursing experience outside the ICU."

9. **Some plain claims get no status at all.** After Job, "I bring a decade of ICU experience." should
   be Not supported, since README.md says that experience which a nurse brings is a claim. Nothing
   is listed under Claims. Nor is it for "I have ten solid years of ICU experience" or "I have ten
   and a half (10.5) years of ICU experience".

10. **A sum of money is taken for a year.** Job, with ", earning 2000 riyals a month", should give 60
    months. The page adds an ICU job in the year 2000, gives 5 yr 1 mo to 6 yr, and marks 19 more
    years as unexplained. A hint asks which months of "2000" she worked.

### For the owner to decide

- **Should the employer's form save a ward that was typed but not picked?** Type "Intensive care"
  under Wards, and click Save. It's saved as all nursing with no warning, so an ER nurse is Met.
- **Should "ICU" find Intensive care in that form?** It offers only Neonatal ICU and Pediatric ICU,
  and Enter picks the first.
- **Should the month of registration take "2010-11"?** It takes "2018-07", but refuses "2010-11" and
  "2005-07", and says to give a month and a year.
