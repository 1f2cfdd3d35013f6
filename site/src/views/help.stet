import widgets/dialog { Dialog }

const examples: List<Text> = [
  "From March 2018 to mid-2020 I worked in the ICU, 40 hours a week.",
  "I joined the ER in 2015, moved to dialysis in May 2016 and left in 2017.",
  "In 2021 I spent six months in the operating room.",
  "I was on leave from March to June 2022.",
  "I have over two years of full-time experience in intensive care.",
]

pub view Help(on.close) {
  <Dialog aria-label="How it counts" on.close={on.close()}>
    <div class="help" tabindex="-1" autofocus>
      <h2>"How it counts"</h2>
      <ul>
        <li>
          <strong>"A month counts once, "</strong>
          "however many jobs it had. The first and last months of a job both count, and future " "months never do."
        </li>
        <li>
          <strong>"A vague date gives a range. "</strong>
          "“2015 to 2018” may be as few as 26 months or as many as 48."
        </li>
        <li>
          <strong>"A claim is supported only if the lowest total meets it. "</strong>
          "“Over four years” needs 49 months, “four years” 48, and “nearly four years” 45. "
          "With “the ICU and the ER”, each ward needs a month."
        </li>
        <li>
          <strong>"Study and leave explain a gap, and add no practice. "</strong>
          "Leave that was taken during a job comes off that job, so give its dates or its length. "
          "With only a starting month, it may have lasted for the rest of the job. "
          "If it has no dates, or vague ones that may put it inside a job, it comes off the lowest "
          "total."
        </li>
        <li>
          <strong>"Time away from a ward comes off its lowest total, "</strong>
          "whether you were moved to another ward or stayed at home. Write “also” if you kept "
          "working there."
        </li>
        <li>
          <strong>"A claim or a requirement can ask for "</strong>
          "paid, continuous or post-registration work, or work in the last few years. A job is "
          "paid unless you call it volunteer or unpaid, and any leave breaks a continuous run."
        </li>
        <li>
          <strong>"A claim with any other condition isn't checked, "</strong>
          "as when it says “recent”, “unpaid” or “abroad”."
        </li>
        <li>
          <strong>"An employer's requirement is met "</strong>
          "only if it would be however the vague dates turn out. A month in which it will be met "
          "takes your current jobs to go on, up to any end that you've given."
        </li>
        <li>
          <strong>"Part-time months count in full, "</strong>
          "unless the claim says “full-time”, which takes 35 hours a week."
        </li>
      </ul>
      <h3>"Sentences that it understands"</h3>
      <ul class="examples">
        for example in examples { <li>{example}</li> }
      </ul>
      <p class="note">
        "The page goes by English keywords and can misread a sentence, so check the timeline "
        "beside each paragraph. What you write stays in this browser."
      </p>
      <button on.click={on.close()}>"Close"</button>
    </div>
  </Dialog>
}
