# Career Story Without Gaps

This page helps a nurse to write a career statement for an employer abroad. It reads the dates,
wards and weekly hours out of ordinary sentences, draws a timeline beside each paragraph, and marks
gaps and overlaps. It tests claims such as "over four years in intensive care" against the jobs that
are described. It also checks a nurse against an employer's requirements, and says when she'll meet
those that she's short of.

It keeps the three rules of its brief, SPEC.md:

1. **A month worked in two jobs counts only once toward experience.**
2. **A claim is marked supported only if the lowest possible total meets it.**
3. **Study or leave explains a gap without adding any months of practice.**

All three are proved, for the periods and claims that the page has read. **The reading itself is
only tested, so a misread sentence can make a false claim Supported, or a requirement Met.** See
[Known faults](#known-faults) for examples.

## Running it

The page runs in the browser and has no server. It's written in Stet, whose pages are experimental,
and it has been tried only in Chromium.

    stet run --watch                 # serves the page, and prints its address
    stet prove --thorough            # proves the rules
    stet test --thorough --scripts   # runs the tests
    stet release                     # writes the site to site/dist

## Checking a statement

The first visit shows an example. Choose **New statement**, and type or paste your own, or try this:

    I worked in the ICU from January 2018 to December 2021.

    I was on maternity leave from March to August 2020.

    From July 2021 to 2023 I worked in the ER.

    I have three years of ICU experience. I have two years in the ER. I have six years of experience.

| Claim | Practice | Lowest total | Highest total | Verdict |
|-|-|-|-|-|
| Three years | Intensive care | 3 yr 6 mo | 3 yr 6 mo | Supported |
| Two years | Emergency | 1 yr 7 mo | 2 yr 6 mo | Not yet supported |
| Six years | All nursing | 4 yr 7 mo | 5 yr 6 mo | Not supported |

The leave takes six months off the ICU job, and the six months in both jobs count once. "2023" could
be any month of that year, so the page asks which it was. Answer December, and the second claim is
Supported.

- Check the timeline beside each paragraph, which shows what the page understood. A hint under the
  paragraph asks for what's missing.
- **Dates to pin down** asks first for the vague date that most affects an unsettled claim or
  requirement, and writes your answer into the sentence.
- **Explain**, on a gap, adds a sentence that has the gap's dates.
- Under **Requirements**, pick the statement's employer and give the month of registration.
  **Employers** adds, edits and deletes employers, and **Who fits** ranks all your statements
  against one.
- You can copy the statement as plain text, or print it with its checks and results. Statements and
  employers are saved in this browser alone, so copy any that you need to keep.

## Terms

- A **period** is one dated thing that the nurse did: a job, study, leave or personal time.
  **Practice** is time in a nursing job.
- A **vague date**, such as "2020" or "the summer of 2020", could be any of several months. A
  **sure** month counts however the vague dates turn out, and a **possible** month may count.
- The **lowest total** is the experience that she can safely claim, and the **highest total** is the
  most that her words could mean. A **run** is some months in a row, and a **continuous total** is
  the length of the longest run.
- A **claim** is an amount of experience that the statement says she has. It's **Supported** if the
  lowest total meets it, **Not supported** if even the highest falls short, and otherwise **Not yet
  supported**. One that the page can't test is **Not checked**.
- A **condition** narrows a claim, as "paid" or "abroad" does. An **option** is a condition that the
  page can test.
- **Leave** is time when she wasn't working, and a **spell** is one stretch of it. **Personal time**
  is time spent on family, illness, travel or a job search, which she may have worked through.
- A **move** is time on another ward, which she was sent to during a job.
- A job is **shared** if it was on several wards and the words don't say how long on each. It's then
  sure for those wards together, and for none of them alone.
- A **current job** is one that's told as still going on, or whose stated end is yet to come.
- A month is **unexplained** if no period can cover it, and a **possible gap** if that depends on a
  vague date.

## What is proved

These rules are proved whenever the calculations return an answer. The proofs are about the
counting. They begin with the periods and claims that were read from each paragraph, and stop at the
values that the page draws.

### Totals

- **A month worked in two jobs counts once,** and no month after the current one counts at all.
- **The real total lies between the lowest and the highest,** however the vague dates turn out.
  Unless it's continuous, the lowest is at least the number of sure months, less any undated leave,
  and the highest at most the number of possible ones.
- A total within the last N months, or after registration, has just those months. One after
  registration has a lowest of 0 while that month is blank.
- **A continuous total is no more than the same total without that option.** However the dates turn
  out, some run is as long as its lowest, and none is longer than its highest, unless too few months
  count in all. That undated leave, or leave in several spells, breaks a run is only tested.
- **Study and leave add no months of practice,** and nor do personal time and work outside nursing.
- A job adds to a lowest total exactly when it's known to be nursing and had no break of unknown
  length. For full-time work, it has to be known to be full-time too, and for paid work, to have no
  unpaid part. For wards, it has to name one, and none outside them, so a job adds nothing to a ward
  that it shares or only covered.
- A job adds to a highest total exactly when it may have been nursing. For full-time work, it can't
  be known to be part-time, and for paid work, it can't be wholly unpaid. For wards, it has to name
  one of them or have covered it.
- The exception to both is a move that takes its end from its job. It adds only to wards' totals.

### Moves, personal time and undated leave

- **The months of a move, after its first, never count toward the lowest total for the ward that was
  left.** That's a job's ward, wherever the job began no later than the move and was still going on.
- **No move takes a month off all nursing, or off a highest total.**
- A move that's given its job's end may last to that end, and reaches no further.
- **Personal time that may have been inside a job comes off the lowest total,** by the rule below
  for leave, unless it was read as beside work. It never comes off the highest.
- Undated leave comes off every lowest count of months. Finding it and adding it up are only tested.

### Dated leave

- **Leave comes off every total** if it was read as inside a job, if its dates lie within a job's
  sure months, or if they have no room between the jobs. So does leave whose dates span three months
  or more, if up to today those were all surely in jobs. Other leave may really have fallen between
  jobs, sharing no sure month with one but its first or last.
- **Leave that may have been inside a job comes off the lowest total.** It stays on only if, however
  the dates turn out, it shares no month with a job but the one in which they meet.
- Leave that was found to have only a starting month, inside a job in any paragraph, may end in any
  month that's left of that job, up to today. It's stretched no further, and is counted that way. So
  is personal time "from" a month. Every period but those, and a move with no end, is counted just
  as it was read.

### Claims

- Each claim that was read gets one status. It's tested against the statement's own history, or if
  it's about one job, against that job alone with all the same leave taken off.
- **A claim is supported only if its lowest total meets it.** Apart from the next rule, that's
  enough for one that's checked, and it's unsupported exactly when even the highest falls short.
  Those are the totals that go with its status.
- Wards that are joined by "and" also need a month each. The claim isn't supported while one has a
  lowest total of 0, and is unsupported if one has a highest of 0. With "each", every ward that was
  read from the claim has to meet the amount.
- **A claim in which the page found a condition that it can't test is never supported.** It's marked
  as not checked.

### Requirements

- Each gets one result. For experience, it's Met exactly when its lowest total reaches the amount,
  and Not met exactly when its highest falls short. Those are the totals that go with its result,
  and a claim about the whole career with the same wards and options has the same ones.
- **Experience is Met only if it's met however the vague dates turn out, and Not met only if it's
  met in none of those ways.** None after registration is Met while that month is blank.
- **If a gap limit is Met, no real gap is longer.** It's never Met with nothing dated, or with a job
  that was read as on and off or left early. **If it's Not met, its longest unexplained run is a
  real gap that's too long.**
- Who fits puts the nurses who meet all the requirements first, and those with any Not met last.
  That goes by today's results alone.

### The months ahead

- **A month that's named is from 1 to 24 months after the current one.** A requirement that's Met
  gets none, and nor does a gap limit, or a nurse in Who fits who meets them all.
- The page forecasts a nurse's history for each of those months. It names the first whose forecast
  has the requirement Met, or for "Ready in", all of them. If she has current work, a note names no
  month only when no forecast has it Met.
- **That the forecasts are right is only tested, and so is the month itself.** That includes which
  jobs go on, that each stops at its stated end, and that leave and moves ahead come off. One step
  is proved: carrying a job on to a month keeps its wards, hours and pay, and skips any that wasn't
  read as still going on.

### Gaps and overlaps

- **A month is unexplained exactly when no period can cover it,** from the earliest period up to
  today. So study or leave explains a gap.
- A month up to today is a possible gap exactly when some period may cover it, none surely does, and
  one may have ended before it. **So every real gap is marked,** in one way or the other.
- A month up to today is "in two jobs" exactly when two that may be nursing surely cover it.
- The overlaps list every such month for each two jobs. Both periods may cover an overlap's months,
  and surely do if it's called sure. Leave that's listed there really comes off.

### Pinning a date down

- Each month of a vague date is a possible answer, and keeps just the readings that agree with it.
- **Making dates more exact never turns a supported claim unsupported,** though it may go back to
  "Not yet supported". The page writes your answer into its sentence and reads that again, and it's
  only tested that this changes nothing but the date.
- Months that were sure stay in the lowest count of months, less any undated leave, unless that
  count is waiting for the month of registration.
- An unsupported claim never turns supported, and the highest total gains no impossible months,
  unless an answer shows that leave which came off may have fallen between two jobs.
- With every date exact, and no doubt about which jobs count, a career's two totals are the same,
  unless a move, personal time or undated leave comes off the lowest, or it waits for the month of
  registration. For a continuous total, that's only tested.

### Deleting

- A statement or an employer is deleted only after a yes. That proof trusts Stet's model of how a
  page runs.
- Deleting a statement removes no other, and doesn't free its id for a new one.
- Deleting an employer removes no other, and changes no statement but to leave its own with none
  picked.

## What is only tested

All of the reading is only tested, including the following.

- The page goes by English keywords to tell which words are dates, wards, hours, titles, moves,
  study, personal time, leave, breaks, pay, claims or conditions, and which options a claim has.
- Words that tell of no nursing work of her own never raise a lowest total, and a pasted entry gives
  the same totals and verdicts as a typed one. Both have limits, which are given below.
- The words decide whether some leave was inside a job or has only a starting month, how many spells
  it came in, and where each may have fallen. It takes off no more than its length.
- Undated leave and resignations go with the right job, a move shares its job's pay, and a part of a
  claim takes on that claim's conditions.
- Telling of a move with no end leaves all nursing just as it was.

So are these facts about the counting and the page.

- The rules are given the right statement, employer, month of registration and current month.
- Both totals can really happen, where each job has a start and a later end. Otherwise the range may
  be wider than it has to be, as when one vague date ends a job and starts the next.
- A continuous total's range is no wider than it has to be, for a job with one spell of leave or for
  jobs with two dates each. With undated leave in its own paragraph, the lowest takes it to have cut
  every run, so it may be lower than any that could really happen.
- A gap limit is Met or Not met whenever it can be, and an overlap is listed even when its months
  aren't sure.
- Who fits lists every statement, orders each group by name, and leaves out no "Ready in".
- The page picks the right date to pin down, says how far it moves a total, and writes the answer
  into its sentence. That an answer doesn't widen the range is tested on a few sentences only, and
  leave in a job's vague start or end is an exception.
- Editing, saving, the form's refusals and all that's worded or drawn are only tested too.

One test makes up careers, tells them vaguely and answers each prompt. At every step it compares the
totals, the verdict, the requirements' results and the gaps with a count by hand. Another does so
for the month in which the requirements will be met.

## Employers' requirements

An employer has a name and a list of requirements. Employers are shared by all statements, each of
which picks one or none. Deleting one asks first, and keeps its statements.

**An experience requirement** asks for 1 to 600 months, in all nursing or in some wards. Its wards
are only added together, and needn't have a month each. It's **Met** if the lowest total reaches the
amount, **Not met** if the highest falls short, and otherwise **Not yet met**. A month counts only
if one job meets all of the requirement's options.

| Option | What counts |
|-|-|
| Full-time | Jobs of 35 hours a week or more count. Two part-time jobs don't make a full-time one. Without this option, part-time work counts in full. |
| Within the last N months | The current month and the N − 1 before it count. N is from the amount to 600. |
| Paid | Jobs count unless they're called volunteer or unpaid. One in which the nurse was also hired or paid adds only to the highest total. |
| After registration | The statement's month of registration and later months count. While it's blank the lowest total is 0, and the highest ignores this option. |
| Continuous | The longest run of months counts, across jobs. Any other month breaks it, including leave. Leave without exact dates may have fallen anywhere that its words allow. |

The month of registration comes only from its field, and not from words such as "I was licensed in
June 2021". It can't be after the current month, and one that's refused leaves the saved one in use.

**A gap requirement** allows no gap of over N months, from 0 to 600. It's Not met if a run of
unexplained months is longer. It's Met if no run of unexplained and possible-gap months is longer,
provided that there's a dated period and that no job, even one outside nursing, was worked on and
off or left early undated. Otherwise it's Not yet met. The time since the last job is a gap, but the
time before the first period isn't.

**Who fits** lists every saved statement against one employer. First come those that meet all its
requirements, next those with none Not met, and then the rest, each group by name. Choosing a
statement there opens it, and doesn't pick that employer for it.

### When it will be met

Where an experience requirement isn't Met, its note ends with the first month in which it will be,
if the current work goes on. In Who fits, a nurse who doesn't meet all the requirements gets "Ready
in" the first month in which she'll meet them all at once, gap limits included. Both look up to 24
months past the current one, and otherwise say nothing. Gap requirements and claims get no month.

These forecasts assume the following.

- **A job that's told as still going on carries on,** as with "since" or "to the present", with the
  same wards, hours and pay. One with a stated end stops there, even if that's in the future. That
  includes "my contract ends in June 2027" and "I will resign in June 2027", which stop the current
  jobs in their paragraph, or with none there, all of them. *Limit:* an end in other words is
  missed, as in "my last day will be in June 2027". So is one with no year, and one that's only a
  length, as in "since 2026, on a two-year contract". A move "since" a month, in a paragraph of its
  own, carries on past the end of the contract that it left.
- **A job that hasn't begun adds nothing,** since it isn't current work.
- **Dated time away that hasn't begun comes off,** as in "I will be on leave from June to August
  2027". A move that hasn't begun takes months from its old ward, and adds none to the new. *Limit:*
  a wish, as with "I hope to" or "I plan to", changes nothing. Leave with only an end is taken to
  have begun.
- **It has to be Met, and not just possible.** So the month is for the lowest total, and pinning a
  date down may bring it forward. There's none after registration while that month is blank, and
  none from a job that adds only to the highest totals.
- **Time away that may not be over carries on too.** That's leave "since" a month, and leave or a
  move that has only a starting month. So give its end. No other leave is taken unless it's dated.
- **The past stays in the past.** A job "since 2027" has begun by today, and undated leave in a
  job's paragraph has been taken. Opened in the month that it named, the page no longer knows that,
  so it may ask for those dates before it says Met. Undated leave in its own paragraph comes off
  every lowest total, as it does today.
- **"The last N months" move with the month,** so older work drops out as new work comes in. A
  requirement that's Met today may not be by then, and "Ready in" allows for that.

## How it reads a statement

Each of these rules goes by keywords, so most have a limit.

### Pasted text

**A pasted résumé's lines stay together up to the next blank line,** as when they're typed. A résumé
is known by a bullet, by a job's dates on a line with no subject, or by "I worked there" and its
dates under a post. Prose above it, or with no résumé, is divided after each line that ends in a
point. *Limit:* an entry with none of those is divided as prose is, and prose straight under an
entry stays with that entry.

### Dates and lengths

**Part of a month counts as a month.** So a job's first and last months count, and so does the
current one. An employer who counts days may get up to two months less for a job. A job that ends
this month counts as still going on, so leave that starts this month takes one month off it.

**A vague date is read generously.** "Summer" is March to August, and "early 2020" is January to
April. "Around 2020" is 2019 to 2021, "the late 2010s" is 2016 to 2019, and 03/04/2020 is March or
April. "From March to early 2019" begins in March 2019, since March 2018, though likelier, would add
a year on a guess. *Limit:* dates such as "last year" and "last month" aren't read.

**"Early", "mid", "late", "the start of" or "the end of", before a month's name, means just that
month.** Before a season, it means that whole season. *Limit:* "the end of my contract", "late last
year" and "the end of 06/2024" aren't read as a job's end, so a hint asks for it.

**Every part of an amount counts,** as in "4½ years" or "6 years, 3 months". A job or leave of "two
or three years" may be either, and a claim of that needs all three. *Limit:* of "six to eight
weeks", only the eight is read.

**With a date, days and weeks of leave or study work as months do.** They're rounded each way, at 30
days to a month, so 105 days is 3 to 4 months. *Limit:* they aren't read as the length of a job or
of personal time, or as a claim, and "working days" aren't read at all.

**A job takes only its own length.** "After five years as a staff nurse, I joined the ICU in 2019"
still needs an end, and "six months between 2018 and 2022" lasts six months. "Throughout 2019 or
2020" lasts one year. *Limit:* that's any twelve months in a row in those years, and there's no
prompt for it.

### What counts as practice

**Dates are practice only if their words are about the nurse's own work.** The subject has to be
"I", or her job, as in "my contract", or missing, as in a résumé. After "I", there has to be a word
for work, or one such as "was" with a ward or a hospital. A wish or a membership doesn't count,
though a member of a team or the staff does. The rest add nothing, explain no gap and get a hint.
With no date, a wish, a membership or another person's work says nothing of her job. *Limit:* her
own work in other words is left out too, a wish that the page doesn't know ("I have yearned to
work") still counts, and so does any line of a résumé that names a ward or a hospital. In a
statement that never says "I" or "my", a name or "she" is taken for the nurse, and once it does,
they're someone else.

The same goes for dates after a job's stated end, in its sentence, so "and have been a housewife
since 2022" adds nothing. Those also count as more work if they have no verb, as in "and again" or
"and at St. Luke's". *Limit:* "and as a preceptor" is left out, and "and in Canada" is taken for
more work.

**Clinical rotations, on-the-job training (OJT) and related learning experience (RLE) are study,**
whatever ward or hospital is named. Supervising those students is work, and so is having "rotated
between" wards.

**Caring for a relative, looking for a job and being a patient are personal time,** whatever ward or
hospital is named. That takes in "looking for a nursing job", "I sent my CV to hospitals" and being
"in the ICU with pneumonia". A job that's denied is leave, as in "I could not find work", "I was
away from the ward" and dates after "except". *Limit:* a relative is a word for kin after "my" or
"our", or such as "an aunt", so a friend, or one who's only given by name, is taken for a patient.
Any other time at a hospital is taken for nursing, as with an illness that the page doesn't know.

**A pharmacist, a midwife, a clerk or the like works outside nursing,** whatever ward is named. The
title has to be the writer's own, as after "as" or "I was", or in a résumé's heading, so a
colleague's changes nothing. A nurse-midwife is a nurse. Where the job's own clause has no nursing
title, one in an undated sentence beside it counts too, unless it has a word such as "also",
"before" or "later". *Limit:* a title that isn't in vocabulary.txt is missed, and so is one in
another paragraph. A second role that's told without "also" is taken for the job's.

### How a job ends

**A dated resignation ends the current job that was told last before it,** in any paragraph, if that
had begun by then. That's "I resigned", "retired" or "was laid off", "my contract ended", or "I
left" or "quit" alone or with a job, a ward or a hospital. One that names a ward ends no job on
another, and one that repeats the end of the job just before it ends no more. A resignation during a
move ends that move's job too. *Limit:* outside the job's paragraph, "I left St. Luke's" can't be
told from "I left Cebu", so it ends nothing and gets a hint.

**A job that was worked "on and off", or left early with no date, adds only to the highest totals,**
and a hint asks for its dates. Leaving early is "I left early", "I did not finish it" or leaving
after less than its length. *Limit:* the words have to be in the job's paragraph, and in other words
a contract is taken as served. The job still explains all the months that it spans.

### Wards

**A job takes a ward only if it's given as where the nurse worked, or by her patients.** That's "in
the ICU" with a word for work or one such as "was", "assigned to the ICU", "an ICU nurse", a
résumé's heading, or "ICU patients". Other wards that are named with the job are treated as follows.

- A ward is **ruled out** if it was only studied, applied to or denied, or is where patients were
  taken. So is one in the heading of a résumé's next entry. It adds nothing. *Limit:* a heading
  begins at its post, so a line above that goes with the entry before, unless a blank line parts
  them.
- A ward is **covered** if it's named with a word such as "sometimes", "covered" or "floated". It
  gets only a highest total, and the job's own ward keeps its months. *Limit:* the word has to be in
  the same phrase, and "I also worked in the ER" is taken for a second job with no dates, which
  changes nothing.
- A ward is **about patients** if it comes just before a word such as "patients" or "failure", or
  after a word for patients or their care, unless it's given as a place of work, as by "in the ER".
  It's the job's ward only if the job names no other. *Limit:* "patients stabilized in the ER" still
  shares the job.
- A ward is **joined partway** if she joined or started in it after the job's dates were told, or
  was in it "recently", "last month" or "after" something. It shares the job with other wards.
  *Limit:* a job that has a ward with its dates keeps it through a later "I recently joined the
  ICU".
- Any other ward is **only mentioned**, as in "I coordinated with the ICU" or "emergency
  situations". For a job with no ward it adds to that ward's highest total alone, and a hint asks
  for the ward. *Limit:* her own ward in other words is taken for a mention, and a mention in the
  same sentence as her own ward may still share the job.

**The neonatal ICU, the pediatric ICU and coronary care aren't intensive care.** Each has its own
total.

**Any name before "ward", "unit" or "department" is a ward,** and so is a step-down unit, even with
"ICU" in its name. These count under "Other wards", and share a job with any ward beside them. A
claim that names one is not checked. *Limit:* an unknown name by itself, such as "neuro", is missed,
and an office such as "the fraud unit" may be taken for a ward.

**A move to another ward interrupts an earlier job,** in any paragraph. That's a ward after
"assigned", "moved", "transferred", "redeployed" or the like, with no "also" before it. If a job on
another ward may have been going on, the move's months after its first leave that ward's lowest
total, and a hint says so. With no end, even "in 2021", it runs to that job's end. A lone "moved" or
"transferred" in the job's own paragraph ends the job there, and an undated move shares it. Leave of
unknown length during the move is leave from the job too.

*Limit:* the months come off even if a second job was on the old ward, and they're still shown as in
two jobs. A move in a job's last month or vague end needs an end of its own, and so does one whose
return is told in another paragraph. An undated move is missed outside its job's paragraph, and "I
was assigned to the ER for a year" is only a claim. Where a vague date ends one job and starts the
next, as in "I moved to the ER in 2021" in the job's own paragraph, the months of that date aren't
sure for all nursing until it's pinned down.

### Hours and pay

**A job that's given both full-time and part-time hours adds only to the highest full-time total.**
The hours of study, of other people, or of what the nurse "also" did aren't the job's. *Limit:* that
takes in its months before a dated change, and a change in another paragraph is missed.

**A job that's called volunteer, voluntary or unpaid isn't paid work,** and its timeline says so. So
is one "without pay". It's partly unpaid, with a hint, if the nurse was also hired or paid in it, or
if the words may be about a part of it, as "at first" is. Unpaid leave or overtime, other people's
volunteering and what the nurse "also" volunteered for change nothing. A move within a job has that
job's pay, and one that may outlast an unpaid job is partly unpaid. *Limit:* the words have to be in
the job's paragraph. **A job that's unpaid in any other words, such as "for an allowance only", is
taken as paid.** A partly unpaid job has no sure paid month, even if the month of hiring is given,
until its two parts are told as two jobs.

### Leave and personal time

**Leave during a job comes off the totals, even if there was a second job.** Study beside a job
takes nothing off. Leave that may run past a job's end, and could have begun as it ended, comes off
only the lowest total, unless a word such as "during" or "with" puts it inside. The same goes for
leave before a job's start. But it has to have room there, so it can't follow a job that's still
going on, or be too long for the time before the next, or lie in a year that two jobs fill. Leave
that's pinned to the two months where jobs meet is between them and comes off neither, so that
answer can raise both totals by two.

**Leave in a job's paragraph falls inside that job,** unless words such as "after that", "then" or
"I resigned" put it before or after. With several jobs, it goes with the one in its sentence, or
else the one told last. A stated length comes off both totals, with days and weeks rounded each way,
to a month at the least. With no date or length, the job adds only to the highest totals, and a hint
asks for the dates. *Limit:* "after that" is always taken to mean after the job. Where leave meets
other leave or another vague period, the range may be wider than it has to be.

**Undated leave in a paragraph with no job takes its length off every lowest total.** With no
length, the job that was told last before it adds only to the highest totals, and either way a hint
says so. Words such as "after that" put it outside the jobs. *Limit:* they do so even after a job
that's still going on. Leave that's told in two paragraphs comes off twice, and with no length and
no job before it, it comes off nothing.

**Leave that the nurse is on now is undated leave from her current job,** in its own paragraph or
the job's. That's leave with "currently" or "now", or with only an end that hasn't passed, as in
"until June 2027". With no length, the current job that was told last before it adds only to the
highest totals, so it's given no month, and a hint asks for the dates. A job that's over keeps its
months. *Limit:* a second current job is left as it is, and so is one in a later paragraph.

**Leave that's given just one month, inside a job, lasts from that month to anywhere up to the job's
end,** whichever paragraph it's in. The job's earlier months stay sure, its later ones add only to
the highest totals, and a hint asks when the leave ended. A month in a job's vague start is inside
it, unless it comes straight after another job. One in its vague end follows it, unless a word such
as "during" puts it inside. Where that leaves it possibly between jobs, it lasts just that month. An
answer that puts it inside the job lets it run on, so a supported claim can go back to "Not yet
supported". A length of something else, as in "after two years" or "36 weeks pregnant", doesn't end
the leave, and nor does one that was "extended". *Limit:* leave in a year or a season is taken to
lie within it, and leave "in April 2023" between jobs to last one month. Its end or its length has
to be in the leave's paragraph.

**Each mention of leave is one spell,** so six undated months may cut a run once. With "in total",
"in all" or the like, they may have been taken a month at a time. *Limit:* "I took six months of
sick leave" is one spell even if it was several, which can overstate a continuous total.

**Dated personal time that may have been inside a job comes off the lowest totals,** with a hint.
"From March 2020", with no end, it may last to that job's end. Nothing comes off for study or a job
search, or with words such as "while working", "kept working" or "also". *Limit:* any dated sentence
about family or illness may be taken for personal time, and "in 2020" it may be the whole year.
Undated personal time takes nothing off.

### Finding the claims

**Experience that a nurse has, brings or offers is a claim,** even beside words about study or
plans, as in "a BSN graduate with six years of ICU experience". So is an amount of nursing that no
period takes as its length, as in "I passed the NCLEX in 2024 and have been an ICU nurse for six
years". With "here" or "there" and no job in its paragraph, or with "since passing the board exam",
that's listed as not checked. *Limit:* beside study or plans, it needs a word such as "experience"
or "work", and beside a date, a word such as "for" or "have" just before it. Beside the date of a
job or a move, as in "I moved to Dubai in 2015 and have worked in the ICU for six years", it's that
job's length. Claims in hours aren't read.

**An amount that opens its sentence is read as if it came at the end,** as in "For six years I have
been an ICU nurse" or "For three months I was on leave". So is one that opens a later clause.
*Limit:* it needs "for" or words such as "the past" before it, or else "I" just after it, so "After
six years…" is no claim. With a date in its sentence, it's that job's length, or is missed, as it
would be at the end. Like any claim, it gives no job its ward.

**A bare number with a ward, which carries on a claim, is a claim of its own in the same unit,** as
in "three years in ICU and two in ER". That's the first unit of the amount just before it. *Limit:*
it's missed if it has no ward, as in "two in wound care", if it's in another sentence, or once
something else has been counted, as in "and two children".

**A claim runs on to its ward and its hours,** past "assigned to", a list of adjectives, or a comma
before words such as "specifically in" or "full-time". A line break ends no sentence that plainly
goes on. Two wards with no word between them, as in "pediatric oncology", are not checked. *Limit:*
a ward in the next sentence is missed, and the claim is then tested against all nursing.

### What a claim needs

**"Four years" and "about four years" need 48 months, and "over four years" needs 49.** "Nearly"
allows a month less for each year, from one month to three.

**A claim that names a known ward is tested against every job on that ward,** whatever hospital it
names. One about something that the page doesn't add up, such as "five years in wound care" or "as a
head nurse", is not checked.

**A claim's wards are added together,** even with "both", but those that are joined by "and" also
need a month each, and the note names any that has none. A list with "or" in it doesn't, and nor
does "ICU/ER". With "each", every ward has to meet the amount. *Limit:* a job that's shared between
the wards is sure of no month in either, so alone it leaves an "and" claim "Not yet supported". With
"each", a ward that the page doesn't know leaves the claim not checked.

**A claim takes the options that it plainly states,** and they count as a requirement's do. Besides
"full-time", these are "in the last five years" or "within the past year"; "paid" or "salaried";
"post-registration", "since I was licensed" or "four years as a registered nurse"; and "continuous",
"consecutive", "in a row" or "without a break". The claim's note lists them. Before the amount, as
in "I have been a registered nurse for ten years", that title is no condition, and the claim is
tested against all nursing. *Limit:* a hedge, as in "mostly paid", leaves it not checked. So do
"post-qualification" and "for the past four years", whose years are its only amount.

**A claim with any other condition is not checked.** It's quoted whole, and its note names that
condition. That's a date, or a keyword for when, continuity, pay, registration, setting or country,
in the claim, in a phrase that carries it on, or in the opening of its sentence. A hospital's name
isn't a condition, and nor is the pay or place that's given with a job's own dates. *Limit:* a
condition in other words, or in another sentence, is missed.

**"Including two years in the ICU" takes on the conditions and the "full-time" of the claim before
it.** So do "of which", "two of them" and "This includes", and each later claim in the same list.
*Limit:* it doesn't take that claim's ward, and a part that's only put in brackets takes nothing.

## Known faults

In these examples it's March 2027, and a slash starts a new paragraph. **ICU** stands for "I have
worked in the ICU since January 2026", which is 15 months and reaches 24 in December 2027. **Job**
stands for "I worked in the ICU from January 2020 to December 2024", which is 60 months.

### Faults that overstate experience

- **A sentence about no job of the nurse's can count as practice.** "We have served Manila at this
  hospital since 1969" gives over 57 years. So does "The hospital dates from 1969 to the present".
- **Some resignations are missed.** After ICU, "I had to resign in October 2026" and "I resigned as
  of October 2026" end no job, and get no hint.
- **A past contract counts in full, though she says when she left it.** "I was on a contract in the
  ICU from January 2020 to December 2024. I resigned in February 2021" gives 60 months, and not 14.
  So does "…, but left early, in February 2021". The hint on that date asks the wrong question.
- **Some dated changes of ward or profession are dropped.** "I have worked in the ICU since January
  2018. In January 2020 I shifted to the ER" gives over nine years of intensive care, with no hint.
  So do "I became a clinical instructor", "I was promoted to ER head nurse" and "I was terminated".
- **Hours that may be under 35 a week can count as surely full-time.** That happens when Job ends in
  "between 20 and 40 hours a week", "up to 40 hours a week", "two or three 12-hour shifts a week",
  "less than 35 hours a week" or "less than full-time". It also happens with "two days a week. I am
  available for full-time work".
- **Work for a part of each year counts for all of it.** "I worked in the ICU every summer from 2018
  to 2023" gives 4 yr 2 mo to 6 yr, with no gaps. So does "for three months each year".
- **Some ranges are misread.** "ICU Staff Nurse, 15-01-2020 - 25-03-2021" is read as 2020 to 2025.
  Leave "from January 2021 to March of the following year" is taken to end in March 2021.
- **A claim about other work can be supported by ICU months.** Job supports "My wound care
  experience is four years" and "Wound care experience: 4 years". It also supports "I have four
  years of non-ICU experience" and "…of nursing experience outside the ICU".
- **A sum of money can be taken for a year.** Job, with ", on 2000 riyals a month", adds an ICU job
  in the year 2000, and a long gap after it.

### Faults that name too early a month

- **A plan is ignored if it may begin this month or earlier.** ICU / "I will be on maternity leave
  from March 2027 to August 2027" still gets December 2027, and not June 2028. So does ICU / "I will
  transfer to the ER in summer 2027", which should get no month.
- **The month can be past a stated end.** "I am on a contract in the ICU from January 2026 to
  December 2027. I will resign in June 2027" gets December 2027. So does ICU, followed by "My
  current contract runs from January 2026 to June 2027".

### Faults that understate experience, or name no month

- **The first of two jobs in a sentence can be lost.** "From 2010 to 2011 I was in the ICU, and in
  the ER from 2012 to 2013" loses its first job, with a hint.
- **Something that she did on the side can wipe out a job.** Job, with ", while running a small
  online business" or ", and helped at our family store", is all "Work outside nursing".
- **Some ranges shrink to a month or two.** "ICU Staff Nurse, 15-Jan-2020 to 25-Mar-2024" does, and
  so do "Jan 2020 -- Mar 2024" and "From: Jan 2020 To: Mar 2024".
- **Some full-time hours are read as part-time.** "3 x 12 hours a week" is read as 12 hours, and "5
  x 8-hour shifts a week" as 8.
- **Leave that's yet to come can be taken off the past.** ICU, followed by "I will take six months
  of leave in 2027", gives 9 months, though all of 2026 was worked.
- **The end of something else can be taken for the job's.** ICU gets no month when it's followed by
  "My passport is valid until June 2027", or by "My husband's contract in Dubai ends in June 2027".
- **Some future ends aren't used.** "I started in the ICU in January 2026. My contract ends in
  December 2027" gives 0 months, and asks when the job ended. ICU / "I have been on leave since
  February 2027. I will return in June 2027" gets no month and no hint.

### Open questions about the forms

- **Should the employer's form save a ward that was typed but not picked?** Type "Intensive care"
  under Wards, and click Save. It's saved as all nursing, with no warning, so an ER nurse is Met.
- **Should "ICU" find Intensive care in that form?** It offers only Neonatal ICU and Pediatric ICU,
  and Enter picks the first.
- **Should the month of registration take "2010-11"?** It takes "2018-07", but refuses "2010-11" and
  "2005-07", and says to give a month and a year.

## The code

The code is in site/src. rules/ does the counting, and truth.stet there defines what a total means.
reading/ turns a paragraph into periods and claims, and review/ applies the rules to a whole
statement. desk.stet and findings.stet hold the state, and views/ draws it.

`read_paragraph`, in reading/paragraph.stet, reads each paragraph by itself, in six stages.

1. **It cuts the text into sentences** of pieces, such as a date, a ward or an amount (tokens.stet,
   pieces.stet).
2. **It takes out the claims about the whole career** (assertions.stet), so that none is read as a
   job that supports it. In the rest, it marks what isn't about her own work (asides.stet).
3. **It finds the periods.** It cuts the sentences into clauses with a date each (clauses.stet),
   gathers those into a *draft* for each period (drafts.stet), and gives each its pay (pay.stet).
   Each draft that can be counted becomes a *stint* (periods.stet, stints.stet), and wards.stet
   decides which wards are its own.
4. **It puts leave inside the paragraph's jobs** (leave.stet), now that they have their months.
5. **It completes the claims** (claims.stet), now that it knows which amounts were only lengths.
6. **It adds the hints** on what's still missing (hints.stet).

review/story.stet then sets the paragraphs against each other.

7. **Resignations end their jobs** (resigning.stet), which decides which jobs are still current.
8. **Undated leave comes off the jobs in other paragraphs** (undated_leave.stet).
9. **Moves share their jobs' pay** (pay_of_moves.stet).
10. **Leave and moves with no end run to their job's end** (reading/open_leave.stet and
    reading/moves.stet), and the stints are joined into one history. The proofs begin here.

From that history, checks.stet tests the claims, assessments.stet tests the requirements, and
review/hints.stet picks the hints to show. outlook.stet makes the forecasts, as far as the plans
that reading/plans.stet finds allow.

To teach the reader a ward's name or a phrase, add it to reading/vocabulary.txt. The other words are
listed in these files of reading/.

| Words for | File |
|-|-|
| A job, and the nurse herself | job_nouns.stet, pronouns.stet |
| Being at work | doings.stet |
| Other subjects, wishes and memberships | asides.stet |
| A ward that's only mentioned | mentions.stet |
| Patients, relatives and illnesses | patients.stet, family.stet, activity.stet |
| Conditions, options and pay | conditions.stet, options.stet, pay_words.stet |

The page uses Stet's look, icons, sortable list, data table, undo, menus, dialogs, toasts, tooltips
and MultiSelect. It leaves out code_view's field, which is made for code and whose marks have no
kinds; shortcuts, which leaves Ctrl+Z to each field, where here it has to span paragraphs; and
panes, which fill a fixed space, where this page scrolls as a whole.
