import ../rules/split { Split }

// A bar in three colours, for figures that are given in words beside it.
pub view SplitBar(split: Split, ...span) {
  <span class="split-bar" aria-hidden="true" ...>
    if split.meetings > 0 {
      <span class="use-meeting" style.flex-grow={split.meetings}></span>
    }
    if split.scraps > 0 {
      <span class="use-scrap" style.flex-grow={split.scraps}></span>
    }
    if split.focus > 0 {
      <span class="use-focus" style.flex-grow={split.focus}></span>
    }
  </span>
}
