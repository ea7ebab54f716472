import ../words

// A change in focus time. It's given for the four weeks, and shown for one.
pub view Gain(minutes: Int) {
  <strong class="gain" class.use-focus={minutes > 0} class.use-scrap={minutes < 0}>
    {words.weekly_gain(minutes)}
  </strong>
}
