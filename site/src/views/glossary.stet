import ../rules/times { slot_minutes }
import ../state/scope
import ../words

pub view Glossary() {
  <dl class="glossary">
    <div class="use-focus">
      <dt class="key">"Focus time"</dt>
      <dd>
        "Working time in a stretch of {words.duration(scope.focus_length * slot_minutes)} or more, "
        "with no meeting or lunch in it."
      </dd>
    </div>
    <div class="use-scrap">
      <dt class="key">"Scraps"</dt>
      <dd>
        "Free working time in any shorter stretch. A meeting makes those that would be focus time without it."
      </dd>
    </div>
    <div>
      <dt>"A broken stretch"</dt>
      <dd>"One that would be focus time without the meeting, and has none left with it."</dd>
    </div>
    <div>
      <dt>"Losing out"</dt>
      <dd>"Having less focus time, or fewer clear afternoons, over the four weeks."</dd>
    </div>
    <div>
      <dt>"Weekly figures"</dt>
      <dd>
        "Averages over four weeks. Each meeting is charged as if it alone were removed, so the rows don't add up."
      </dd>
    </div>
  </dl>
}
