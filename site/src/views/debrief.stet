// The verdict on a finished chart, and the reasons for it.
import icons { Icon }
import ../rules/trial { Review }
import ../words/verdict_words { explanation, headline, outlook, tone }

pub view Debrief(review: Review, is_return: Bool, on.next) {
  <div class="debrief tone-{tone(review.verdict)}">
    <span class="seal">
      <Icon name={if review.verdict.is_right() { icons.check } else { icons.triangle_alert }}/>
    </span>
    <div id="verdict">
      <h2>{headline(review.verdict)}</h2>
      <p class="reasons">{explanation(review).join(" ")}</p>
      for sentence in outlook(review, is_return) {
        <p class="outlook"><Icon name={icons.repeat}/>{sentence}</p>
      }
    </div>
    <button class="primary" autofocus aria-describedby="verdict" on.click={on.next()}>
      "Next chart"
      <Icon name={icons.arrow_right}/>
    </button>
  </div>
}
