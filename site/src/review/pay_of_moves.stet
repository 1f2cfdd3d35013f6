// A move is a part of the job that it interrupts, in whichever paragraph, so they share their pay.
import ../reading/stints { Stint }
import ../rules/entry { Pay }
import ./story { Passage }

pub fn share_pay_with_moves(edit passages: List<Passage>) {
  told = passages.flat_map(passage => passage.reading.stints)
  for edit passage in passages {
    for edit stint in passage.reading.stints { stint.entry.pay = pay_among(told, stint) }
  }
}

fn pay_among(stints: [Stint], own: Stint) -> Pay {
  others = stints.filter(it => it != own)
  pay = own.entry.pay
  if others.any(move => move.gives_pay and move.entry.pay != pay and is_part_of(move, own)) {
    return :partly_unpaid
  }

  left = others.filter(job => own.entry.may_interrupt(job.entry))
  if own.gives_pay or left.all(job => job.entry.pay == :paid) { return pay }
  if left.all(job => job.entry.pay == :unpaid and is_part_of(own, job)) {
    :unpaid
  } else {
    :partly_unpaid
  }
}

fn is_part_of(move: Stint, job: Stint) -> Bool {
  move.entry.interrupts(job.entry)
    and (move.is_open or move.entry.period.end.last <= job.entry.period.end.last)
}
