// The notebook's page during the argument, where each date gets its reason in writing.
import ./calendar { Spot }
import ./hearing { Hearing, reason }
import ./names { full_name }
import ./playback

pub view Reasons(showing: Hearing) {
  live cut_off = showing.calendar.cut_off_dates()

  <h2>"The argument"</h2>
  <p class="premise">
    "If no possible date comes after this one, we'd see it coming. Each step rules out all such dates at once."
  </p>
  if not @cut_off.is_empty() {
    <h3>"Not possible to begin with"</h3>
    <ul class="cut-off">
      for date in @cut_off key date.index() {
        <Reason date={date} text="No open way through the term passes it."/>
      }
    </ul>
  }
  for finding in showing.findings() {
    <h3>"Step {finding.step}"</h3>
    <ul class="step-{finding.step}" class.ruled-out={finding.is_struck}>
      for elimination in finding.eliminations key elimination.date.index() {
        <Reason date={elimination.date} text={reason(elimination)}/>
      }
    </ul>
  }
  if showing.beat == :verdict and not showing.argument.survivors.is_empty() {
    <h3>"Still a surprise"</h3>
    <ul class="survivors">
      for date in showing.argument.survivors key date.index() {
        <Reason date={date} text={showing.excuse(date)}/>
      }
    </ul>
  }
}

// Pointing at a reason traces the routes onward from its date.
view Reason(date: Spot, text: Str) {
  <li
    tabindex="0"
    on.pointerenter={playback.single_out(date)}
    on.pointerleave={playback.single_out(none)}
    on.focus={playback.single_out(date)}
    on.blur={playback.single_out(none)}
  >
    <b>"{full_name(date)}:"</b>
    " {text}"
  </li>
}
