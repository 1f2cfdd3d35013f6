// Which jobs count as paid.
import ../rules/entry { Scope }
import ./helpers { counted, er_job, nursing_months }

const dates = "from January 2018 to December 2019"

fn paid(text: Str) -> (Int, Int) { counted(text, Scope { is_paid: true }) }

fn paid_in_icu(text: Str) -> (Int, Int) {
  counted(text, Scope { wards: [:intensive_care], is_paid: true })
}

test "a month counts only if one job is both paid and full-time" {
  text = "I was a volunteer nurse in the ER from January 2018 to December 2018, 40 hours a week."
    + "\n\nI worked in the ER from July 2018 to December 2019, 16 hours a week."
  expect nursing_months(text) == (24, 24) and paid(text) == (18, 18)
  expect counted(text, Scope { is_full_time: true }) == (12, 12)
  expect counted(text, Scope { is_full_time: true, is_paid: true }) == (0, 0)
}

test "a job that's called volunteer or unpaid doesn't count" {
  for text in [
    "I volunteered in the ER {dates}.",
    "I was a volunteer in the ER {dates}.",
    "I was an unpaid nurse in the ER {dates}.",
    "I worked in the ER {dates}, without pay.",
    "I worked in the ER {dates} on a voluntary basis.",
    "I worked in the ER {dates}, where I was a volunteer.",
    "I was hired as a volunteer nurse in the ER {dates}.",
    "I was employed as an unpaid nurse in the ER {dates}.",
    "{dates}, I also volunteered in the ER.",
    "Volunteer Nurse, ER\nJanuary 2018 - December 2019",
    "My first job was as a volunteer nurse. {er_job}",
    "{er_job} It was unpaid.",
    "{er_job} I wasn't paid.",
    "{er_job} I received no salary.",
    "{er_job} I worked for free.",
    "{er_job} They did not pay me.",
    "{er_job} I was a volunteer, and paid a training fee.",
    "{er_job} I was a volunteer, and was never hired.",
    "{er_job} I was a volunteer. I have two years of paid experience.",
    "I volunteered in the ER from January to December 2018, and in the ICU from January to December 2019.",
  ] {
    expect (text, paid(text), nursing_months(text)) == (text, (0, 0), (24, 24))
  }
}

test "one in which she was also hired or paid adds only to the highest total" {
  for text in [
    "{er_job} I started as a volunteer and was later hired.",
    "{er_job} I was hired after six months as a volunteer.",
    "{er_job} I was a volunteer, and then became a staff nurse.",
    "{er_job} At first I was unpaid.",
    "{er_job} The first six months were unpaid.",
    "{er_job} For the first six months I was a volunteer.",
    "{er_job} Until June 2018 I was a volunteer.",
    "{er_job} From January to June 2018 I was unpaid.",
    "I worked in the ER {dates}, first as a volunteer and then as a staff nurse.",
    "I volunteered in the ER {dates}. I was hired in January 2019.",
    "I volunteered in the ER {dates}. I was later taken on as staff.",
    "I volunteered in the ER {dates}. In January 2019 I became a paid staff nurse.",
    "I volunteered in the ER {dates}. I was paid for the last six months.",
  ] {
    expect (text, paid(text)) == (text, (0, 24))
  }
}

test "unpaid leave doesn't make its job unpaid" {
  for leave in [
    "I took two months of unpaid leave.",
    "I took two months of unpaid maternity leave.",
    "I took two months of leave without pay.",
    "I took two months of leave, which was unpaid.",
    "I took two months of leave. It was unpaid.",
    "I was on unpaid leave from March to April 2019.",
  ] {
    expect (leave, paid("{er_job} {leave}")) == (leave, (22, 22))
  }

  expect paid("I volunteered in the ER {dates}. I took two months of paid leave.") == (0, 0)
}

test "nor does other volunteering, or other people's" {
  for remark in [
    "I supervised volunteers.",
    "I trained volunteer nurses.",
    "My sister was a volunteer there.",
    "I worked with a volunteer.",
    "I cared for patients who could not pay.",
    "I cared for voluntary patients.",
    "I was not paid well.",
    "My salary was not paid on time.",
    "I am a Red Cross volunteer.",
    "I volunteer at my church.",
    "I was not a volunteer.",
    "I often worked unpaid overtime.",
    "I volunteered for night shifts.",
    "I also volunteered at my church.",
    "On weekends I volunteered at a shelter.",
    "Before that I was a volunteer.",
    "I hope to volunteer abroad.",
    "I resigned voluntarily.",
    "I was hired after an unpaid internship.",
    "I volunteered in the ICU from March to June 2019.",
    "I volunteered in the ICU from January to December 2020.",
  ] {
    expect (remark, paid("{er_job} {remark}")) == (remark, (24, 24))
  }
}

test "a job that follows a volunteer's is paid" {
  volunteer = "I volunteered in the ER from January to December 2017"
  for text in [
    "{volunteer}. {er_job}",
    "{volunteer}, and worked in the ER {dates}.",
    "{volunteer}. I was hired in the ER in January 2018, and left in December 2019.",
    "{er_job} {volunteer}.",
  ] {
    expect (text, paid(text)) == (text, (24, 24))
  }
}

test "a volunteer who's moved to another ward is still one" {
  job = "I volunteered in the ER {dates}.{each(" ", "\n\n")}"
  for move in [
    "In January 2019 I moved to the ICU.",
    "Throughout 2019 I was assigned to the ICU.",
  ] {
    expect (move, paid(job + move), paid_in_icu(job + move)) == (move, (0, 0), (0, 0))
  }

  expect paid_in_icu("{job}From January 2019 to June 2020 I was assigned to the ICU.") == (0, 18)
  hired = "{job}In January 2019 I moved to the ICU as a paid nurse."
  expect paid_in_icu(hired) == (12, 12) and paid(hired).1 >= 12
}
