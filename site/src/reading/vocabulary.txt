# Each line names a ward or a cue, and then lists phrases of up to four words that stand for it.
# Write them as tokens.stet does: in lower case, with no hyphens, points or "'s".

intensive_care: icu, icus, intensive care, critical care, micu, sicu, cvicu, itu, cardiac icu
intensive_care: cardiac intensive care, medical surgical icu, medical surgical intensive care
neonatal_icu: nicu, neonatal icu, neonatal intensive care, neonatal critical care
neonatal_icu: newborn intensive care
pediatric_icu: picu, pediatric icu, pediatric intensive care, pediatric critical care
pediatric_icu: paediatric icu, paediatric intensive care, paediatric critical care
emergency: emergency, emergency room, emergency department, er, e r, ED, a & e, trauma unit
operating_room: operating room, operating theatre, operating theater, theatre, OR, o r
operating_room: perioperative, scrub
recovery: recovery room, pacu, post anesthesia, post anaesthesia
medical_surgical: medical surgical, medical / surgical, medical and surgical, med surg, medsurg
medical_surgical: med / surg, medical ward, surgical ward, general ward, medical wards
medical_surgical: surgical wards, medical unit, surgical unit, internal medicine
pediatrics: pediatric, pediatrics, paediatric, paediatrics, pedia, children ward
maternity: maternity, obstetric, obstetrics, ob, ob gyn, ob gyne, delivery room, postnatal
maternity: labor and delivery, labour and delivery, labor room, labour ward, postpartum
dialysis: dialysis, hemodialysis, haemodialysis, renal, nephrology
oncology: oncology, cancer ward, cancer unit, cancer care, chemotherapy unit
cardiac: cardiology, cardiac care, cardiac ward, cardiac unit, coronary care, ccu, telemetry
cardiac: cath lab
mental_health: mental health, psychiatric, psychiatry
elderly_care: elderly care, aged care, geriatric, geriatrics, nursing home, care home
elderly_care: long term care
orthopedics: orthopedic, orthopedics, orthopaedic, orthopaedics, ortho
outpatient: outpatient, out patient, opd, ambulatory care
community: community health, public health, rural health, barangay health, home care, home health
other: other wards, other units, other departments, various wards, different wards

# These are wards of their own, even where "ICU" is part of the name.
step_down: step down, stepdown, high dependency, hdu, intermediate care, progressive care

# A post that's surely nursing. Years in a `special_role` aren't tracked.
role: staff nurse, ward nurse, bedside nurse, nursing job
special_role: charge nurse, head nurse, senior nurse, nurse supervisor, nurse manager, duty nurse
special_role: volunteer nurse, school nurse, company nurse, clinic nurse, relief nurse, agency nurse

# A nurse keeps these titles between jobs too.
title: nurse, registered nurse, rn, practiced nursing, practised nursing

# A job of some kind.
work: work, worked, working, works, job, employed, served, serving, volunteered, volunteering
work: assigned, deployed, redeployed, seconded, contract, shifts, rotated, moonlighted
workplace: hospital, hospitals, clinic, medical center, medical centre, medical city, infirmary
workplace: health center, health centre, ward, wards, patients, bedside

# A ward that's named with one of these was only covered now and then.
occasional: sometimes, occasionally, occasional, rarely, at times, on occasion, from time to time
occasional: now and then, once in a while, as needed, when needed, whenever needed, if needed
cover: cover, covered, covering, relieved, relieving, relief, pulled, helped out, helping out
cover: helped in, filled in, filling in
floating: float, floated, floating, floater

other_work: call center, call centre, contact center, bpo, customer service, sales, retail
other_work: restaurant, store, shop, business, farm, medical coding
other_work: outside nursing, outside of nursing, non nursing, non clinical

# These titles are work outside nursing, unless they're a colleague's.
profession: cashier, receptionist, secretary, clerk, teacher, tutor, instructor, lecturer
profession: virtual assistant, medical coder, transcriptionist, medical representative, caregiver
profession: carer, nursing assistant, nursing aide, nurse aide, nursing attendant, care assistant
profession: healthcare assistant, ward assistant, orderly, porter, technician, phlebotomist
profession: pharmacist, pharmacy assistant, midwife, technologist, medtech, med tech, radtech
profession: rad tech, therapist, physiotherapist, radiographer, sonographer, perfusionist
profession: dietitian, dietician, nutritionist, social worker, psychologist, counselor, counsellor
profession: paramedic, emt, doctor, physician, surgeon, dentist, optometrist, pathologist
profession: radiologist, anesthesiologist, audiologist, laboratory scientist, medical assistant
profession: dental assistant, encoder, accountant, cleaner, janitor, security guard
profession: speech and language therapist

study: study, studied, studying, studies, student, student nurse, nursing school, intern
study: internship, trainee, practicum, observer, observership, took up nursing

# A student's time on a ward, which is study even if the nurse "worked" or "was assigned" there.
placement: clinical rotation, clinical rotations, student rotation, student rotations, clinicals
placement: clinical placement, clinical placements, ojt, ojts, on the job training, rle, rles
placement: related learning experience, related learning experiences

# These mean study only if nothing says that it was a job.
course: course, training, trained, degree, bsn, msn, bachelor, master, masters, diploma, classes
course: review, reviewed, reviewing, prepared for, preparing for, nclex, ielts, oet, exam, exams
course: my rotation, my rotations, bs nursing, doctor of
school: university, college, school, academy
school: hospital college, hospital colleges, hospital school, medical center college

# Time when the nurse wasn't working.
leave: leave, maternity leave, paternity leave, study leave, emergency leave, sick leave
leave: career break, a break, month break, year break, sabbatical, hiatus, furlough, furloughed
leave: time off, off work, out of work, away from work, unemployed, between jobs, unable to work
leave: maternity leaves, sick leaves, two leaves, leaves of absence, career breaks

# Without dates or a length, these aren't leave, as in "I didn't work weekends".
not_working: not work, not worked, not working, not employed, never worked, stopped working
not_working: stopped work

personal: my mother, my father, my parents, my family, my son, my daughter, my child, my children
personal: my baby, my newborn, my husband, my wife, my grandmother, my grandfather, my lola, my lolo
personal: my sick, my ill, my elderly, my first child, at home
personal: stayed home
personal: was confined, visa, recovering from, recovered from, illness, was ill, was sick
personal: dialysis patient, cancer patient
personal: was a patient, was admitted, hospitalized, traveled, travelled
personal: traveling, travelling

# A job that's named after one of these is one that the nurse didn't have yet.
seeking: looking for, looked for, searching for, searched for, seeking, job hunting, job search
seeking: applying for, applying to, applied for jobs, applied to hospitals, waiting for, waited for
seeking: waiting to, waited to, applying at, applied at, applied for work, applied to several

# These say which end of a period a lone date is. A move ends one job and starts the next.
start: joined, joining, started, starting, began, hired, enrolled, entered, rejoined, commenced
appointment: became, promoted, appointed
comeback: returned, returning, resumed, came back, went back
move: moved, moving, transferred, transferring, switched, reassigned
end: left, leaving, resigned, resigning, quit, ended, ending, retired, laid off
finish: graduated, graduating, finished, completed

# With one of these, a job wasn't worked for all of its months.
on_and_off: on and off, off and on, on & off, intermittently, intermittent work, sporadically
unfinished: not finish, not complete, never finished, never completed, cut short, terminated early
unfinished: broke my contract, broke the contract

# A date beside one of these is an event or a hope, and not a period.
milestone: born, married, passed, passing, licensed, license, licence, certified, certificate
milestone: certification, awarded, award, named, received, obtained, earned, qualified, registered
plan: will, i'll, plan to, hope to, intend to, want to, would like

# These only look like the phrases above.
false_friend: to leave, not leave, without a break, without leave, no leave, case studies
false_friend: emergency response, emergency drugs, student nurses, training hospital
false_friend: training new, trained new, training junior, trained junior
false_friend: leave requests, leave schedule, leave schedules, leave cover, would leave
false_friend: without any leave, without career breaks, no career breaks, no career break
false_friend: without a career break, without any career break, step down as, step down from my
