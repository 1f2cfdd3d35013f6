# Reviews

## 8 January 2027, at a69af2c

**What was tried.** About 190 short statements were read, on ends, plans, moves and sentences that
only look like jobs, and the main cases below were typed into the page in Chromium. These showed no
fault: 8,000 jumbles of words (no panic); every answer to every prompt in 378 statements (none gave
totals wholly outside the earlier range); two tabs, undo, a reload, full storage and the turn of a
month; Who fits at 320 px, and with 200 statements; and a statement of 19 jobs, 18 of them vague. No
proved rule was seen to fail. All the bugs are in how sentences are understood.

In the cases, it's March 2027, and a slash starts a new paragraph. **ICU** is "I have worked in the
ICU since January 2026.", which is 15 months. **Five** is the claim "I have five years of ICU
experience." The employer wants 24 months of intensive care.

### Bugs, worst first

1. **A dated sentence that tells of no job of the nurse's counts as sure practice.** Each of these
   should give 15 months, Five Not supported and the requirement Not met. Each gives 8 yr 4 mo to
   9 yr 3 mo, **Supported** and **Met**, with no hint.
   - ICU / "I have been a member of the Critical Care Nurses Association since 2018." / Five
   - ICU / "I have wanted to work in critical care since 2018." / Five
   - ICU / "My sister has worked in an ICU in London since 2018." / Five

   Likewise, ICU followed by "The hospital has served Manila since 1969." gives over 57 years of
   nursing, and supports "I have five years of nursing experience."

2. **What she did after a job, told in the same sentence, counts as more of that job.** "I worked in
   the ICU from January 2020 to December 2021, and have been a full-time mother since January 2022."
   / Five. The job has a stated end, so that's 24 months and Not supported. The page gives 7 yr 3 mo
   of intensive care and **Supported**, with no hint. So it does with "a housewife" or "have lived
   in Dubai", and "…and have lived in Manila since 2010" gives over 16 years.

3. **A contract counts in full, though she gives the month in which she left it.** "I was on a
   contract in the ICU from January 2020 to December 2024. I resigned in February 2021." / Five.
   That's 14 months, Not supported and Not met. The page gives 5 yr, **Supported** and **Met**.
   With "…, but left early, in February 2021", a contract counts in full too, though README.md says
   that leaving early with no date leaves no month sure. A hint says that the date "isn't counted
   yet", but asks when it started or what she was doing.

4. **A dated change of ward or profession is dropped.** "I have worked in the ICU since January
   2018. In January 2020 I shifted to the ER." / Five. That's 25 months of intensive care and Not
   supported, as it is with "I switched to dialysis in January 2020". The page gives 9 yr 3 mo and
   **Supported**, with no hint. So it does with "In January 2020 I became a clinical instructor",
   "…I was promoted to ER head nurse" and "I was terminated in January 2020".

5. **Planned leave or a planned move is ignored if it may begin this month or earlier.** ICU / "I
   will be on maternity leave from March 2027 to August 2027." It should be met in June 2028, as it
   is with "I am on…". The page says **December 2027**, and a hint says that the leave has no dates.
   With "from April", it rightly says May 2028. ICU / "I will transfer to the ER in summer 2027."
   should name no month, since she has 20 ICU months at the most. It also says **December 2027**.

6. **The month that's named runs past a stated end.** Both of these stop in June 2027, with 18
   months, so no month should be named. The ticket says that a job stops at a stated end, and
   README.md names "I will resign in June 2027". Both say **December 2027**, and the first was also
   seen as "Ready in December 2027" in Who fits.
   - "I am on a contract in the ICU from January 2026 to December 2027. I will resign in June 2027."
   - ICU, followed by "My current contract runs from January 2026 to June 2027."

7. **The end of something else is taken for her job's end.** ICU, followed by "My passport is valid
   until June 2027." (or "My ACLS…"), should be met in December 2027, and no month is named. Nor is
   one for ICU / "My husband's contract in Dubai ends in June 2027." It can add months too: "I
   joined the ICU in January 2018. My passport is valid until June 2030." / Five gives the job no
   end, so it should ask for one. The page gives 9 yr 3 mo and **Supported**.

8. **Leave that's yet to come is taken off last year.** ICU, followed by "I will take six months of
   leave in 2027." Today's total can't be under 12 months, since all of 2026 was worked. The page
   gives 9 mo as both its lowest and its highest.

9. **A future end that she gives isn't used, so no month is named.** "I started in the ICU in
   January 2026. My contract ends in December 2027." is the ticket's case 4 in other words: 15
   months, met in December 2027. The page gives 0 mo, and asks when the job ended. ICU / "I have
   been on leave since February 2027. I will return in June 2027." gets no month and no hint, where
   "I am returning in June 2027" gets May 2028.

### For the owner to decide

README.md names these limits or assumptions. Each was tried, and can mislead an employer.

- **Should a month be named when the statement hints at an end that the page can't use?** ICU still
  says December 2027 when it's followed by any of these:
  - "My contract ends in June.", "My last day will be in June 2027." or "I resigned last month."
  - "…, on an 18-month contract", in the job's own sentence.
  - "I am on maternity leave until June 2027."
- **Should a move outlast the contract that it's a part of?** "I am on a contract in the ER from
  January 2026 to June 2027." / "I have been assigned to the ICU since July 2026." says June 2028.
- **Should pay and wards that the page misses leave a claim Supported?** Four years "for an
  allowance only" support "four years of paid ICU experience". Four years in the ER support "I have
  four years of experience. All of it was in the ICU."
- **Should any dated sentence about family come off a job?** ICU / "My mother has been a nurse since
  1995, and she inspired me." has a lowest total of 0 and no month. A hint does say why.
