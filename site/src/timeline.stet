// A list of things that were done, each with when and by whom.
import ../../share/wording

// Its children are `TimelineItem`s, with the newest first.
pub view Timeline(heading: Str, children: view()) {
  <h2>{heading}</h2>
  <ol class="log">children()</ol>
}

pub view TimelineItem(at: Moment, by: Str, children: view()) {
  <li>children()<small>{wording.signature(at, by)}</small></li>
}
